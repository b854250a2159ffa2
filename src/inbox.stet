// Holds the datagrams that are waiting to be saved. Units are never answered, so whatever can't be
// kept is counted.
import tasks
import ./datagram
import ./state { Arrival }

// A datagram has two sizes in memory. Its *packed size* is what it takes while it waits, and its
// *parsed size* is what it takes while it's being saved. Each is its bytes and these estimates.
const datagram_overhead = 256
const parsed_record_overhead = 64

const max_parsed_size = 64 << 20
const batch_parsed_size = 256 << 10

// The inbox stays under this while saving keeps up.
const usual_packed_size = 1 << 20

// This much memory holds a full inbox beside all that the store takes, with room left for a save.
const ample_memory = 128 << 20

// The allocator rounds a large block's size up by as much as a quarter, so bytes wait in pieces.
const piece_size = 1_024

const changed = tasks.Notify.new()

// ## One datagram

// A datagram waits as the bytes that came, since it may take twenty times as much once it's parsed.
pub type Packed { pieces: List<List<u8>>, received: Moment, parsed_size: Int, records: Int }

// A datagram with no records can still announce a build or begin a boot, so it counts as one.
pub fn counted_records(arrival: Arrival) -> Int { max(arrival.sent.records.size, 1) }

// Returns none if the header is broken.
pub fn pack(bytes: [u8], received: Moment) -> Packed? {
  arrival = Arrival { sent: try datagram.parse(bytes), received }
  records_size = arrival.sent.records.sum(record => parsed_record_overhead + record.bytes.size)
  Packed {
    pieces: bytes.chunks(piece_size).map(piece => copy piece),
    received,
    parsed_size: datagram_overhead + records_size,
    records: counted_records(arrival),
  }
}

fn Packed.unpack(self) -> Arrival {
  sent = datagram.parse(@pieces.join([])) else panic("it was parsed when it was packed")
  Arrival { sent, received: @received }
}

fn Packed.packed_size(self) -> Int { datagram_overhead + @pieces.sum(piece => piece.size) }

// ## The queue

// What has happened since the server started.
pub data Counts {
  datagrams: Int = 0,
  unreadable: Int = 0,  // Datagrams with a broken header.
  unsaved: Int = 0,     // Records that are waiting for the disk.
  dropped: Int = 0,     // Records that there was no room for, or that met a bad read.
}

pub shared port Inbox = Arrivals {
  add,
  note_unreadable,
  take_batch,
  note_settled,
  close,
  is_closed,
  is_behind,
  counts,
}

pub type Arrivals {
  max_packed_size: Int?,  // Only a small memory limit sets one.
  waiting: Deque<Packed> = Deque(),
  parsed_size: Int = 0,
  packed_size: Int = 0,
  totals: Counts = Counts {},
  has_closed: Bool = false,
}

pub fn new(memory_limit: Int?) -> Arrivals {
  max_packed_size = if memory_limit is some(limit) and limit < ample_memory {
    limit / 4
  } else {
    none
  }

  Arrivals { max_packed_size }
}

fn Arrivals.has_room(self, packed: Packed) -> Bool {
  if @max_packed_size is some(most) and @packed_size + packed.packed_size() > most { return false }
  @parsed_size + packed.parsed_size <= max_parsed_size
}

fn Arrivals.add(edit self, take packed: Packed) {
  @totals.datagrams += 1
  if not @has_room(packed) {
    @totals.dropped += packed.records
    return
  }

  @parsed_size += packed.parsed_size
  @packed_size += packed.packed_size()
  @totals.unsaved += packed.records
  @waiting.push_back(packed)
  changed.wake_all()
}

fn Arrivals.note_unreadable(edit self) {
  @totals.datagrams += 1
  @totals.unreadable += 1
}

// Waits for the oldest datagrams. Returns none once the inbox is closed and empty.
pub fn next_batch() -> List<Arrival>? {
  :ok(batch) = changed.wait_for_item(() => Inbox.take_batch()) else return none
  if batch.is_empty() { none } else { batch.map(packed => packed.unpack()) }
}

// Returns none if there's nothing yet, and an empty batch if there never will be.
fn Arrivals.take_batch(edit self) -> List<Packed>? {
  var batch = List<Packed>(), taken = 0
  while taken < batch_parsed_size and @waiting.pop_front() is some(packed) {
    taken += packed.parsed_size
    @packed_size -= packed.packed_size()
    batch.push(packed)
  }

  @parsed_size -= taken
  if batch.is_empty() and not @has_closed { none } else { batch }
}

fn Arrivals.note_settled(edit self, records: Int, dropped: Int) {
  @totals.unsaved -= records
  @totals.dropped += dropped
}

fn Arrivals.close(edit self) {
  @has_closed = true
  changed.wake_all()
}

fn Arrivals.is_closed(self) -> Bool { @has_closed }

fn Arrivals.is_behind(self) -> Bool { @packed_size > usual_packed_size }

fn Arrivals.counts(self) -> Counts { @totals }
