// Saves the inbox's datagrams a batch at a time, and decides what to do when that fails.
import error
import tasks
import ./changing
import ./datagram { Datagram }
import ./inbox { counted_records, Inbox }
import ./library { Library }
import ./state { Arrival }

const retry_delay = 1s

type Batch = List<Arrival>

// Returns once the inbox is closed and empty.
pub fn save_all() {
  var halves = List<Batch>()  // These come before the inbox's next batch, from the last one back.
  while (halves.pop() else inbox.next_batch()) is some(batch) {
    halves.append(settle_or_halve(batch).reversed())
  }
}

// Returns the halves to try in the batch's place, or no halves once it has been saved or dropped.
// Trying again is safe even if an attempt was saved after all, since the store ignores repeats.
fn settle_or_halve(batch: Batch) -> List<Batch> {
  var has_waited = false
  loop {
    save(batch) catch failure {
      if failure.cause is :no_memory { Library.unload_all() }
      match remedy(failure, batch, is_shutting_down: Inbox.is_closed()) {
        :halve_batch => return halves_of_batch(batch)
        :halve_datagram => return halves_of_datagram(batch[0])
        :drop => drop(batch, failure)
        :wait => {
          if not has_waited { Log.line("records can't be saved for now: {failure}") }
          has_waited = true
          if tasks.sleep(retry_delay) is :woke { continue }
          drop(batch, failure)  // This task has been canceled, and can save nothing more.
        }
      }
    }

    return []
  }
}

fn save(batch: Batch) {
  left_out = changing.change((state, _) => state.add_batch(batch))
  Inbox.note_settled(batch.sum(counted_records), dropped: left_out)
}

fn drop(batch: Batch, failure: error.Error) {
  records = batch.sum(counted_records)
  Log.line("{records} records were dropped: {failure}")
  Inbox.note_settled(records, dropped: records)
}

// ## What a failed save means

type Remedy = halve_batch | halve_datagram | wait | drop

fn remedy(failure: error.Error, batch: Batch, is_shutting_down: Bool) -> Remedy {
  // Lack of memory is never a reason to give up, even at a shutdown.
  claim if failure.cause is :no_memory { result is not :drop }

  if failure.cause is :no_memory {
    if batch.size > 1 { return :halve_batch }
    return if batch.sum(counted_records) > 1 { :halve_datagram } else { :wait }
  }

  // A bad read costs only the datagrams that meet it by themselves. Those can't wait, since lasting
  // damage would fill the inbox with them. A shutdown doesn't sit through each half's slow read.
  if changing.is_bad_read(failure) {
    is_too_slow = failure.cause is :slow and is_shutting_down
    return if batch.size > 1 and not is_too_slow { :halve_batch } else { :drop }
  }

  // A disk that's full or can't be written may recover, but a rejected change never will.
  if failure.was_rejected() or is_shutting_down { :drop } else { :wait }
}

// ## Halving

// Each boot's datagrams are put together, so that a spoiled boot's leave the others in long runs.
fn halves_of_batch(batch: Batch) -> List<Batch> {
  var first = batch.group_by(arrival => arrival.sent.boot).values().flat_map(it => it)
  second = first.split_off(first.size / 2)
  [first, second]
}

fn halves_of_datagram(arrival: Arrival) -> List<Batch> {
  count = arrival.sent.records.size
  [[excerpt(arrival, 0, count / 2)], [excerpt(arrival, count / 2, count)]]
}

// Some of a datagram's records, as if the unit had sent them by themselves.
fn excerpt(arrival: Arrival, from: Size, to: Size) -> Arrival {
  require from <= to <= arrival.sent.records.size

  // They keep their boot, its announcement, their time and their sequence numbers.
  claim result.sent.boot == arrival.sent.boot and result.sent.announced == arrival.sent.announced
  claim result.received == arrival.received and result.sent.records.size == to - from
  claim every i, record in result.sent.records {
    arrival.sent.records.get(result.sent.first_sequence + i - arrival.sent.first_sequence) == record
  }

  whole = arrival.sent
  sent = Datagram {
    boot: whole.boot,
    first_sequence: whole.first_sequence + from,
    announced: whole.announced,
    records: whole.records[from..to],
  }

  Arrival { sent, received: arrival.received }
}
