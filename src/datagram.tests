import codec
import ./unit { packet, record }

test "a datagram is read as README.md lays it out" {
  bytes = try codec.from_hex(
    "4c31" + "07000000" + "0102030405060708" + "2a000000" + "02abcd" + "0301025800" + "090000"
  )
  parsed = try parse(bytes)
  expect parsed.boot == BootId { unit: 7, nonce: 0x0807060504030201 }
  expect parsed.first_sequence == 42 and parsed.announced == "abcd"
  expect parsed.records.map(each => each.message()) == [0x103, 9]
  expect parsed.records[0].arguments() == [0x58, 0]
  expect parsed.records[1].arguments()?.size == 0
}

test "a broken header is refused" {
  whole = packet(1, 2, 3, [0xab], [])
  expect parse(whole[..each(0..whole.size)]) is none
  expect parse(concat(["L2", whole[2..]])) is none
  expect parse(packet(1, 2, 3, List.filled(33, u8(1)), [])) is none
  expect parse(packet(1, 2, 3, List.filled(32, u8(1)), [])) is not none
}

test "a record that's cut off is kept as torn, after the whole ones" {
  last = record(2, [1, 2, 3])
  kept = last[..each(1..last.size)]
  parsed = try parse(packet(1, 2, 3, [], concat([record(1), kept])))
  expect parsed.announced is none
  expect parsed.records.map(each => each.is_torn()) == [false, true]
  expect parsed.records[1].bytes == kept
}

test "the records that a unit packs are read back" (sent: List<(u16, List<u8>)>) {
  records = sent.map(((message, arguments)) => record(message, arguments.first_items(255)))
  parsed = try parse(packet(1, 2, 3, [], records.flat_map(each => each)))
  expect parsed.records.map(each => each.bytes) == records
  expect parsed.records.all(each => not each.is_torn())
}
