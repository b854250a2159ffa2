// Where one listing or watch gets its dictionaries. It keeps the latest ones on loan from the
// library, and remembers which builds had none, since boots may take turns with each record and
// that's too often to ask the store.
import server/store
import ./boot { Build }
import ./build_id { BuildId }
import ./dictionary { Dictionary }
import ./library { Load, Loan }
import ./state { database, State }

// It's small, so that builds which ran one after another don't pile up in memory, yet enough for
// the few that usually run side by side. If more did, the room grows, at the cost of a load each.
const initial_room = 4

pub type Shelf {
  loans: List<Loan> = [],  // The latest to be used comes first.
  room: Int = initial_room,
  put_away: Set<BuildId> = Set(),
  found: Set<BuildId> = Set(),    // The builds that `has_dictionary` has said yes to.
  lacking: Set<BuildId> = Set(),  // Those that had no dictionary when the store was asked.
}

pub fn new() -> Shelf { Shelf {} }

// Another dictionary would push one off.
pub fn Shelf.is_full(self) -> Bool { @loans.size >= @room }

// ## Getting a dictionary

// Returns the dictionary for a boot's records, and keeps it for the next ones.
pub fn Shelf.dictionary(edit self, build: Build) -> Frozen<Dictionary>? {
  :known(id) = build else return none
  if @lacking.has(id) { return none }
  own = @fetch(id, read_stored)
  if own is none { @lacking.add(id) }
  own
}

// Shows a dictionary to `visit`, even if it was lacking before. Returns false if there's none. It
// pushes no other off the shelf, so even with `may_keep` it's only kept if there's room.
pub fn Shelf.consult<E>(
  edit self,
  build: BuildId,
  may_keep: Bool,
  visit: fn(Dictionary) fails E,
) -> Bool {
  loan = library.borrow(build)  // It lasts through the visit, so that others share this copy.
  own = loan.dictionary(read_stored) else return false
  visit(own.value)
  if may_keep and not @is_full() { @keep(@take_loan(build)) }
  true
}

fn read_stored(build: BuildId) -> Frozen<Dictionary>? {
  store.read_state(database.state(), state => state.dictionary(build))
}

// ## Loans

// Timelines and watches call this for every record.
inline fn Shelf.fetch(edit self, build: BuildId, load: Load) -> Frozen<Dictionary>? {
  if @loans.first() is some(latest) and latest.build == build { return latest.dictionary(load) }
  loan = @take_loan(build)
  own = try loan.dictionary(load)
  @keep(loan)
  own
}

// Takes it off the shelf, or borrows it if it isn't there.
fn Shelf.take_loan(edit self, build: BuildId) -> Loan {
  if @loans.find_where(loan => loan.build == build) is some(at) { return @loans.remove(at) }

  // Needing one again shows that more builds ran side by side than there's room for.
  if @put_away.has(build) { @room += 1 }
  library.borrow(build)
}

fn Shelf.keep(edit self, take loan: Loan) {
  @loans.insert(0, loan)
  if @loans.size > @room and @loans.pop() is some(oldest) { @put_away.add(oldest.build) }
}

// ## Builds that have none

// It keeps nothing in memory. But to answer, the store reads the whole dictionary, so it's only
// asked once.
pub fn Shelf.has_dictionary(edit self, build: BuildId) -> Bool {
  if @found.has(build) { return true }
  if @lacking.has(build) { return false }
  is_there = store.read_state(database.state(), state => state.has_dictionary(build))
  if is_there { @found.add(build) } else { @lacking.add(build) }
  is_there
}

// Returns the builds that were lacking, but whose dictionaries have come since.
pub fn Shelf.late_uploads(self, state: State) -> Set<BuildId> {
  @lacking.filter(build => state.has_dictionary(build))
}

pub fn Shelf.has_late_upload(self, state: State) -> Bool {
  @lacking.any(build => state.has_dictionary(build))
}

// A build counts as lacking until this is called, whatever is uploaded.
pub fn Shelf.look_again(edit self, build: BuildId) { @lacking.swap_remove(build) }
