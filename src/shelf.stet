// The dictionaries that one listing or watch has on loan.
import ./build_id { BuildId }
import ./dictionary { Dictionary }
import ./library { Load, Loan }

pub type Shelf {
  loans: List<Loan> = [],  // The latest to be used comes first.
  room: Int = 4,
  put_away: Set<BuildId> = Set(),
}

pub fn new() -> Shelf { Shelf {} }

// Another dictionary would push one off.
pub fn Shelf.is_full(self) -> Bool { @loans.size >= @room }

// Returns none if it has to call `load`, and that finds none.
pub fn Shelf.dictionary(edit self, build: BuildId, load: Load) -> Frozen<Dictionary>? {
  loan = match @loans.find_where(each => each.build == build) {
    some(at) => @loans.remove(at)
    none => {
      // Needing one again shows that more builds ran side by side than there's room for.
      if @put_away.has(build) { @room += 1 }
      library.borrow(build)
    }
  }

  own = try loan.dictionary(load)
  @loans.insert(0, loan)
  if @loans.size > @room and @loans.pop() is some(oldest) { @put_away.add(oldest.build) }
  own
}
