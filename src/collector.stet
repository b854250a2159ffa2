// Receives datagrams in one task and saves them in another, so that a slow disk doesn't leave the
// socket unread.
import error
import net
import tasks
import ./changing
import ./datagram { Datagram }
import ./inbox { counted_records, Inbox }
import ./library { Library }
import ./state { Arrival }

const max_datagram_size = 65_535
const retry_delay = 1s

// A full socket holds about this many bytes, with the overhead for each datagram. Stopping there
// keeps a flood from taking the whole core.
const max_backlog_size = 2 << 20
const socket_overhead = 256

// Collects datagrams for as long as `work` runs, and then saves those that are still waiting.
pub fn collect_during(socket: net.Socket, work: fn() -> Bool) -> Bool {
  (result, _) = tasks.all(() => {
    result = tasks.cancel_when(work, () => receive_all(socket))
    Inbox.close()
    result
  }, save_all)

  result
}

fn receive_all(socket: net.Socket) {
  var bytes = List<u8>()
  bytes.reserve(max_datagram_size + 1)
  loop {
    bytes.clear()
    match Udp.receive(socket, edit bytes, max_datagram_size) {
      :ok(_, _) => {
        take_in(bytes)
        receive_backlog(socket, edit bytes)
      }
      :refused | :timed_out => {}
      :canceled => return
      :closed | :malformed => {
        Log.line("the UDP socket failed")
        tasks.quit(1)
      }
    }
  }
}

// Empties the socket without waiting. A wait gives every listing a turn, and more datagrams can
// come in that time than a run of waits would take.
fn receive_backlog(socket: net.Socket, edit bytes: List<u8>) {
  var room = max_backlog_size
  while room > 0 {
    bytes.clear()
    :ok(size, _) = Udp.receive_now(socket, edit bytes, max_datagram_size) else return
    take_in(bytes)
    room -= size + socket_overhead
  }
}

fn take_in(bytes: [u8]) {
  if Inbox.is_behind() { library.make_room() }
  match inbox.pack(bytes, Clock.now()) {
    some(packed) => Inbox.add(packed)
    none => Inbox.note_unreadable()
  }
}

fn save_all() {
  while inbox.next_batch() is some(batch) { save_or_drop(batch) }
}

// A bad read costs only the datagrams that meet it by themselves. Those can't wait, since lasting
// damage would fill the inbox with them.
fn save_or_drop(take batch: List<Arrival>) {
  var parts: List<List<Arrival>> = [batch]
  while parts.pop() is some(part) {
    records = part.sum(counted_records)
    outcome = save(part) catch e {
      // A shutdown doesn't sit through a slow read for each half.
      is_too_slow = e.cause is :slow and Inbox.is_closed()
      if changing.is_bad_read(e) and part.size > 1 and not is_too_slow {
        parts.append(halves(part).reversed())
        continue
      }

      Log.line("{records} records were dropped: {e}")
      Outcome.left_out(records)
    }

    match outcome {
      :left_out(dropped) => Inbox.note_settled(records, dropped)
      :too_large => parts.append(halves(part).reversed())
    }
  }
}

// Each boot's datagrams are put together, so that a spoiled boot's leave the others in long runs.
fn halves(batch: [Arrival]) -> List<List<Arrival>> {
  if batch is [only] {
    count = only.sent.records.size
    return [[excerpt(only, 0, count / 2)], [excerpt(only, count / 2, count)]]
  }

  var first = batch.group_by(arrival => arrival.sent.boot).values().flat_map(it => it)
  second = first.split_off(first.size / 2)
  [first, second]
}

// Some of a datagram's records, as if the unit had sent them by themselves.
fn excerpt(arrival: Arrival, from: Size, to: Size) -> Arrival {
  require from <= to <= arrival.sent.records.size

  // They keep their boot, its announcement, their time and their sequence numbers.
  claim result.sent.boot == arrival.sent.boot and result.sent.announced == arrival.sent.announced
  claim result.received == arrival.received and result.sent.records.size == to - from
  claim every i, record in result.sent.records {
    arrival.sent.records.get(result.sent.first_sequence + i - arrival.sent.first_sequence) == record
  }

  whole = arrival.sent
  sent = Datagram {
    boot: whole.boot,
    first_sequence: whole.first_sequence + from,
    announced: whole.announced,
    records: whole.records[from..to],
  }

  Arrival { sent, received: arrival.received }
}

// How many of a batch's records weren't saved, or that there's no memory to save so many at once.
type Outcome = left_out(Int) | too_large

// Keeps trying while the disk is full or can't be written, or memory is too short for one record.
// That's safe even if an attempt was saved after all, since the store ignores repeats.
fn save(batch: [Arrival]) -> Outcome {
  var has_logged = false
  loop {
    return Outcome.left_out(changing.change((state, _) => state.add_batch(batch))) catch e {
      if not is_worth_waiting(e) { fail e }
      if e.cause is :no_memory {
        Library.unload_all()
        if batch.sum(counted_records) > 1 { return :too_large }
      }

      if not replace(edit has_logged, true) { Log.line("records can't be saved for now: {e}") }
      if tasks.sleep(retry_delay) is not :woke { fail e }
      continue
    }
  }
}

fn is_worth_waiting(failure: error.Error) -> Bool {
  // Lack of memory is never a reason to give up, even at a shutdown.
  claim if failure.cause is :no_memory { result }

  if failure.cause is :no_memory { return true }
  not (failure.was_rejected() or changing.is_bad_read(failure) or Inbox.is_closed())
}
