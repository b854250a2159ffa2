import random
import runtime
import ./dictionary { Dictionary }
import ./state { State }
import ./unit { packet, record }

fn packed(build: [u8], records: [List<u8>]) -> Packed {
  pack(packet(1, 1, 0, build, records.join([])), Moment.epoch()) else panic("the header is whole")
}

fn long_records() -> Packed {
  packed([], List.filled(250, record(1, List.filled(255, u8(255)))))
}

test "a full inbox counts what it drops, and has room again once a batch is taken" {
  var inbox = new_inbox(each<Int?>(none, 32 << 20))
  sent = long_records()
  while inbox.counts().dropped == 0 { inbox.add(sent) }
  expect inbox.weight <= max_inbox_weight
  expect inbox.counts().unsaved + 250 == inbox.counts().datagrams * 250

  expect inbox.take_batch()?.size == 4
  inbox.add(sent)
  expect inbox.counts().dropped == 250
}

fn how_many_fit(sent: Packed, megabytes: Int) -> Int {
  var inbox = new_inbox(megabytes << 20)
  while inbox.counts().dropped == 0 { inbox.add(sent) }
  inbox.waiting.size
}

test "from a limit of 128 MB the whole 64 MiB is there, and below it a quarter of the limit" {
  expect how_many_fit(long_records(), each(128, 4096)) == (64 << 20) / (256 + 250 * (64 + 258))
  expect how_many_fit(long_records(), 127) == (127 << 20) / 4 / (256 + 19 + 250 * 258)
}

test "short records fill the 64 MiB before they fill a quarter of any limit" {
  expect how_many_fit(packed([], List.filled(21_000, record(2))), each(32, 127, 128)) == 47
}

test "a datagram is the same after it has waited" (part: List<u8>, times: u8, received: Moment) {
  bytes = packet(7, 99, 5, [0xaa], List.filled(Int(times), part).join([]))
  arrival = (pack(bytes, received) else panic("the header is whole")).unpack()
  expect datagram.parse(bytes) == arrival.sent and arrival.received == received
}

test "a datagram with no records counts as one, whether it waits or is dropped" {
  sent = packed([0xaa], [])
  var inbox = Arrivals { max_size: none, weight: max_inbox_weight - sent.weight }
  for _ in 0..3 { inbox.add(sent) }
  expect inbox.counts() == Counts { datagrams: 3, unsaved: 1, dropped: 2 }
}

test "dictionaries give way to datagrams only if they pile up while memory is short"
    with Inbox = new_inbox(none), Library = library.new() {
  loan = library.borrow("aa")
  _ = loan.dictionary(() => Frozen.of(Dictionary { build: "aa", types: Map(), messages: Map() }))
  is_short = each(false, true)
  count = each(10, 10_000)
  runtime.simulate_memory_shortage(is_short)
  for _ in 0..count { take_in(packet(7, 99, 0, [], record(1))) }
  expect (Library.find("aa") is none) == (is_short and count == 10_000)
  expect Inbox.counts() == Counts { datagrams: count, unsaved: count }
}

// They overlap, clash, are torn or empty, announce either build, and pass the highest u32.
fn draw_arrival(edit rng: random.Rng) -> Arrival {
  records = List.filled_by(rng.below(8), _ => record(if rng.below(20) == 0 { 2 } else { 1 }))
  payload = records.join([]) + List.filled(rng.below(2), u8(1))
  build = List.filled(rng.below(2), u8(rng.below(2)))
  sequence = u32(rng.below(2) * 0xffff_fffc + rng.below(4))
  bytes = packet(u32(rng.below(3)), 1, sequence, build, payload)
  (pack(bytes, Moment.from_ms(rng.below(5))) else panic("the header is whole")).unpack()
}

test "however a batch is halved, its parts count and store what it would have" (seed: u64) {
  var rng = random.new(seed)
  var whole = state.after_hearing([])
  var halved = state.after_hearing([])
  var counted = 0
  batch = List.filled_by(1 + rng.below(6), _ => draw_arrival(edit rng))
  expect whole.add_batch(batch) == 0

  var parts: List<List<Arrival>> = [batch]
  while parts.pop() is some(part) {
    records = part.sum(counted_records)
    if records > 1 and rng.below(4) > 0 {
      expect halves(part).all(half => half.sum(counted_records) < records)
      parts.append(halves(part).reversed())
    } else {
      expect halved.add_batch(part) == 0
      counted += records
    }
  }

  expect counted == batch.sum(counted_records) and halved.boot_count == whole.boot_count
  for number in 1..=whole.boot_count {
    expect halved.page((number, 0, 0), 100, _ => true) == whole.page((number, 0, 0), 100, _ => true)
  }
}
