import random
import ./unit { packet, record }

fn arrival_of(bytes: [u8], received: Moment) -> Arrival {
  Arrival { sent: datagram.parse(bytes) else panic("the header is whole"), received }
}

// Returns the remedies for two datagrams, for one of two records, and for one of a single record.
fn remedies(cause: error.Cause, is_shutting_down: Bool) -> List<Remedy> {
  single = arrival_of(packet(7, 1, 0, [], record(1)), Moment.epoch())
  pair = arrival_of(packet(8, 1, 0, [], record(1) + record(1)), Moment.epoch())
  batches: List<Batch> = [[single, pair], [pair], [single]]
  batches.map(batch => remedy(error.failed("it failed", cause, :store), batch, is_shutting_down))
}

test "lack of memory halves a batch down to one record, which waits even at a shutdown" {
  expect remedies(:no_memory, each(false, true)) == [:halve_batch, :halve_datagram, :wait]
}

test "a bad read drops only a single datagram, unless it's slow and the server is shutting down" {
  expect remedies(:damaged, each(false, true)) == [:halve_batch, :drop, :drop]
  expect remedies(:slow, is_shutting_down: false) == [:halve_batch, :drop, :drop]
  expect remedies(:slow, is_shutting_down: true) == [:drop, :drop, :drop]
}

// They overlap, clash, are torn or empty, announce either build, and pass the highest u32.
fn draw_arrival(edit rng: random.Rng) -> Arrival {
  records = List.filled_by(rng.below(8), _ => record(if rng.below(20) == 0 { 2 } else { 1 }))
  payload = records.join([]) + List.filled(rng.below(2), u8(1))
  build = List.filled(rng.below(2), u8(rng.below(2)))
  sequence = u32(rng.below(2) * 0xffff_fffc + rng.below(4))
  arrival_of(packet(u32(rng.below(3)), 1, sequence, build, payload), Moment.from_ms(rng.below(5)))
}

test "however a batch is halved, its parts count and store what it would have" (seed: u64) {
  var rng = random.new(seed)
  var whole = state.after_hearing([])
  var halved = state.after_hearing([])
  var counted = 0
  batch = List.filled_by(1 + rng.below(6), _ => draw_arrival(edit rng))
  expect whole.add_batch(batch) == 0

  var parts: List<Batch> = [batch]
  while parts.pop() is some(part) {
    records = part.sum(counted_records)
    if records > 1 and rng.below(4) > 0 {
      halves = if part is [only] { halves_of_datagram(only) } else { halves_of_batch(part) }
      expect halves.all(half => half.sum(counted_records) < records)
      parts.append(halves.reversed())
    } else {
      expect halved.add_batch(part) == 0
      counted += records
    }
  }

  expect counted == batch.sum(counted_records) and halved.boot_count == whole.boot_count
  for number in 1..=whole.boot_count {
    expect halved.page((number, 0, 0), 100, _ => true) == whole.page((number, 0, 0), 100, _ => true)
  }
}
