import random
import runtime
import ./dictionary { Dictionary }
import ./state { State }
import ./unit { packet, record }

test "dictionaries give way to datagrams only if they pile up while memory is short"
    with Inbox = inbox.new(none), Library = library.new() {
  loan = library.borrow("aa")
  _ = loan.dictionary(() => Frozen.of(Dictionary { build: "aa", types: Map(), messages: Map() }))
  is_short = each(false, true)
  count = each(10, 10_000)
  runtime.simulate_memory_shortage(is_short)
  for _ in 0..count { take_in(packet(7, 99, 0, [], record(1))) }
  expect (Library.find("aa") is none) == (is_short and count == 10_000)
  expect Inbox.counts() == inbox.Counts { datagrams: count, unsaved: count }
}

// They overlap, clash, are torn or empty, announce either build, and pass the highest u32.
fn draw_arrival(edit rng: random.Rng) -> Arrival {
  records = List.filled_by(rng.below(8), _ => record(if rng.below(20) == 0 { 2 } else { 1 }))
  payload = records.join([]) + List.filled(rng.below(2), u8(1))
  build = List.filled(rng.below(2), u8(rng.below(2)))
  sequence = u32(rng.below(2) * 0xffff_fffc + rng.below(4))
  bytes = packet(u32(rng.below(3)), 1, sequence, build, payload)
  sent = datagram.parse(bytes) else panic("the header is whole")
  Arrival { sent, received: Moment.from_ms(rng.below(5)) }
}

test "however a batch is halved, its parts count and store what it would have" (seed: u64) {
  var rng = random.new(seed)
  var whole = state.after_hearing([])
  var halved = state.after_hearing([])
  var counted = 0
  batch = List.filled_by(1 + rng.below(6), _ => draw_arrival(edit rng))
  expect whole.add_batch(batch) == 0

  var parts: List<List<Arrival>> = [batch]
  while parts.pop() is some(part) {
    records = part.sum(counted_records)
    if records > 1 and rng.below(4) > 0 {
      expect halves(part).all(half => half.sum(counted_records) < records)
      parts.append(halves(part).reversed())
    } else {
      expect halved.add_batch(part) == 0
      counted += records
    }
  }

  expect counted == batch.sum(counted_records) and halved.boot_count == whole.boot_count
  for number in 1..=whole.boot_count {
    expect halved.page((number, 0, 0), 100, _ => true) == whole.page((number, 0, 0), 100, _ => true)
  }
}
