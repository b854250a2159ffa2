import random
import ./chronicle { Direction }
import ./span { Span }
import ./unit { packet, record }

fn arrival(bytes: [u8], received: Moment = Moment.epoch()) -> Arrival {
  Arrival { sent: datagram.parse(bytes) else panic("the header is whole"), received }
}

fn State.hear(edit self, bytes: [u8]) -> Int { @add_batch([arrival(bytes)]) }

pub fn after_hearing(packets: [List<u8>]) -> State {
  var state = State {}
  for bytes in packets { expect state.hear(bytes) == 0 }
  state
}

test "an announcement covers its own boot, and no other boot or unit" {
  state = after_hearing([
    packet(1, 10, 0, [], record(1)),
    packet(1, 11, 0, [], record(1)),
    packet(2, 10, 0, [], record(1)),
    packet(1, 10, 1, [0xaa], []),
  ])
  expect state.boots.all().values().map(row => row.build)
    == [:known("aa"), :unannounced, :unannounced]
}

test "a record that arrives again is stored once, and gaps are counted" {
  state = after_hearing([
    packet(1, 10, 4, [], record(4) + record(5)),
    packet(1, 10, 0, [], record(0)),
    packet(1, 10, 5, [], record(5) + record(6)),
    packet(1, 10, 9, [0xaa], []),
  ])
  row = try state.boots.get(1)
  expect row.records == 4 and row.lost_records() == 5 and row.build == :known("aa")
  expect state.records.all().keys() == [(1, 0, 0), (1, 4, 0), (1, 5, 0), (1, 6, 0)]
}

test "two builds, or two records with one number, dispute a boot for good" {
  first = packet(1, 10, 0, [0xaa], record(1))
  second = each(packet(1, 10, 1, [0xbb], record(1)), packet(1, 10, 0, [], record(2)))
  row = try after_hearing([first, second, first]).boots.get(1)
  expect row.build is :disputed and row.records == 2
}

test "a torn copy of a record is kept beside it, and disputes nothing" {
  whole = packet(1, 10, 0, [0xaa], record(1, [5, 6]))
  torn = whole[..whole.size - 1]
  row = try after_hearing(each<List<List<u8>>>([whole, torn], [torn, whole])).boots.get(1)
  expect row.build == :known("aa") and row.records == 2 and row.lost_records() == 0
}

test "only so many different records are kept under one number" {
  var state = State {}
  left_out = List.filled_by(18, i => packet(1, 10, 0, [], record(u16(i)))).map(it => state.hear(it))
  expect left_out.sum() == 2 and state.boots.get(1)?.records == 16
}

test "torn copies can't crowd out a whole record, or hide that two boots share an id" {
  whole = packet(1, 10, 0, [0xaa], record(1, List.filled(20, u8(5))))
  var state = after_hearing(List.filled_by(16, i => copy whole[..whole.size - 1 - i]))
  expect state.hear(whole[..whole.size - 17]) == 1
  expect state.hear(whole) == 0 and state.hear(whole) == 0
  expect state.boots.get(1)?.records == 17 and state.boots.get(1)?.build == :known("aa")

  expect state.hear(packet(1, 10, 0, [], record(2))) == 1
  expect state.boots.get(1)?.records == 17 and state.boots.get(1)?.build == :disputed
}

test "pages of any size have each of a boot's records once, even if they end between versions" {
  state = after_hearing(
    List.filled_by(
      9,
      i => packet(1, u64(i % 3), u32(i % 2), [], record(u16(i)) + record(0) + record(u16(i))),
    )
  )
  (number, first, size) = (each(1..=3), each(0..=4), each(1..=9))
  var listed = List<RecordKey>(), start: RecordKey? = (number, first, 0)
  while start is some(key) {
    page = try state.page(key, size, _ => true)
    expect page.records.size <= size
    listed += page.records.map(it => it.0)
    start = page.next
  }

  expect listed == state.records.all().keys().filter(key => key.0 == number and key.1 >= first)
}

// ## The chronicle

// Its datagrams repeat and clash, many share a millisecond, and the clock goes both ways.
fn make_busy_state(edit rng: random.Rng) -> State {
  var state = State {}
  for _ in 0..rng.below(8) {
    _ = state.add_batch(List.filled_by(rng.below(5), _ => {
      records = List.filled_by(rng.below(4), _ => record(u16(rng.below(2)))).flat_map(it => it)
      bytes = packet(1, u64(rng.below(3)), u32(rng.below(6)), [], records)
      arrival(bytes, Moment.epoch() + 300us * rng.below(20))
    }))
  }

  state
}

fn State.walk(self, within: Span, direction: Direction, size: Int) -> List<(Int, RecordKey)> {
  var found = List<(Int, RecordKey)>(), rest: Span? = within
  while rest is some(left) {
    stretch = @chronicle.stretch(left, direction, size)
    found += stretch.entries.map(it => (it.time, it.key))
    rest = stretch.rest
  }

  found
}

fn State.in_time_order(self) -> List<(Int, RecordKey)> {
  @records.all().to_list().map(((key, stored)) => (Int(stored.received.ms()), key)).sorted()
}

test "stretches of any size have each of a span's records once, in order from either end" (
  seed: u64,
) {
  var rng = random.new(seed)
  state = make_busy_state(edit rng)
  (since, until, size) = (rng.below(4), rng.below(9), 1 + rng.below(6))
  expected = state.in_time_order().filter(it => since <= it.0 < until)
  expect state.walk(Span { since, until }, :oldest_first, size) == expected
  expect state.walk(Span { since, until }, :newest_first, size) == expected.reversed()
}

test "records from before the chronicle are entered once each, in steps of any size" (seed: u64) {
  var rng = random.new(seed)
  var state = State { ..make_busy_state(edit rng), chronicle: chronicle.new() }
  while state.first_unentered is not none { state.enter_old_records(1 + rng.below(5)) }
  _ = state.hear(packet(2, 1, 0, [], record(1)))
  state.enter_old_records(5)
  expect state.walk(span.always, :oldest_first, 3) == state.in_time_order()
}

test "a datagram that comes again adds nothing to the chronicle" {
  bytes = packet(1, 10, 0, [0xaa], record(1))
  expect after_hearing([bytes, bytes]).chronicle.save_count == 1
}

// ## These break each rule on purpose, which the server never does.

fn is_allowed(make_edit: fn(edit State)) -> Bool {
  var before = after_hearing([packet(1, 10, 0, [0xaa], record(1))])
  _ = before.add_dictionary(Dictionary { build: "aa", types: Map(), messages: Map() })
  var after = copy before, tx = saved_state.fake_tx("", Moment.epoch())
  make_edit(edit after)
  saved_state.run_rules(before, after, edit tx)
  tx.broken_rule is none
}

test "what's stored can't be changed or removed" {
  expect not is_allowed(state => state.dictionaries.remove("aa"))
  expect not is_allowed(state => state.records.remove((1, 0, 0)))
  expect not is_allowed(state => {
    _ = state.records.update((1, 0, 0), it => it.record.bytes.push(0))
  })
}

// The claims about a boot's build and about repeats take the index's word for this.
test "two boots can't have one id" {
  state = after_hearing([packet(1, 10, 0, [], [])])
  twin = try state.boots.get(1)
  expect state.boots.has_conflict(2, twin)
  for id in [BootId { unit: 2, nonce: 10 }, BootId { unit: 1, nonce: 10 + (1 << 63) }] {
    expect not state.boots.has_conflict(2, Boot { ..twin, id })
  }
}

test "a boot's build can be disputed, but not swapped or forgotten" {
  expect is_allowed(state => { _ = state.boots.update(1, it => it.build = :disputed) })
  expect not is_allowed(state => { _ = state.boots.update(1, it => it.build = :known("bb")) })
  expect not is_allowed(state => { _ = state.boots.update(1, it => it.build = :unannounced) })
  expect not is_allowed(state => state.boots.remove(1))
}
