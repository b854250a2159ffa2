import ./unit { packet, record, repeated }

fn packed(build: [u8], records: [u8]) -> Packed {
  pack(packet(1, 1, 0, build, records), Moment.epoch()) else panic("the header is whole")
}

fn long_records() -> Packed {
  packed([], repeated(250, record(1, List.filled(255, u8(255)))))
}

test "a full inbox counts what it drops, and has room again once a batch is taken" {
  var inbox = new(each<Int?>(none, 32 << 20))
  sent = long_records()
  while inbox.counts().dropped == 0 { inbox.add(sent) }
  expect inbox.parsed_size <= max_parsed_size
  expect inbox.counts().unsaved + 250 == inbox.counts().datagrams * 250

  expect inbox.take_batch()?.size == 4
  inbox.add(sent)
  expect inbox.counts().dropped == 250
}

fn how_many_fit(sent: Packed, megabytes: Int) -> Int {
  var inbox = new(megabytes << 20)
  while inbox.counts().dropped == 0 { inbox.add(sent) }
  inbox.waiting.size
}

test "from a limit of 128 MB the whole 64 MiB is there, and below it a quarter of the limit" {
  expect how_many_fit(long_records(), each(128, 4096)) == (64 << 20) / (256 + 250 * (64 + 258))
  expect how_many_fit(long_records(), 127) == (127 << 20) / 4 / (256 + 19 + 250 * 258)
}

test "short records fill the 64 MiB before they fill a quarter of any limit" {
  expect how_many_fit(packed([], repeated(21_000, record(2))), each(32, 127, 128)) == 47
}

test "a datagram is the same after it has waited" (part: List<u8>, times: u8, received: Moment) {
  bytes = packet(7, 99, 5, [0xaa], repeated(times, part))
  arrival = (pack(bytes, received) else panic("the header is whole")).unpack()
  expect datagram.parse(bytes) == arrival.sent and arrival.received == received
}

test "a datagram with no records counts as one, whether it waits or is dropped" {
  sent = packed([0xaa], [])
  var inbox = Arrivals { max_packed_size: none, parsed_size: max_parsed_size - sent.parsed_size }
  for _ in 0..3 { inbox.add(sent) }
  expect inbox.counts() == Counts { datagrams: 3, unsaved: 1, dropped: 2 }
}
