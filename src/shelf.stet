// The dictionaries that one listing has loaded. A stored one never changes, so none goes stale.
import server/config
import ./build_id { BuildId }
import ./dictionary { Dictionary }

const memory_per_load = 128 << 20  // Enough for the largest dictionary, and for reading it.

pub type Shelf {
  pub readonly loaded: List<Frozen<Dictionary>> = [],  // The latest to be used comes first.
  room: Int = 4,
  put_away: Set<BuildId> = Set(),
}

pub fn new() -> Shelf { Shelf {} }

// Another dictionary would push one off.
pub fn Shelf.is_full(self) -> Bool { @loaded.size >= @room }

// Afterward it has this build's dictionary, unless `load` finds none.
pub fn Shelf.stock<E>(edit self, build: BuildId, load: fn() -> Frozen<Dictionary>? fails E) {
  if @loaded.find_where(each => each.build == build) is some(at) {
    return @loaded.insert(0, @loaded.remove(at))
  }

  // Needing one again shows that more builds ran side by side than there's room for.
  if @put_away.has(build) and config.has_memory_for_growth(memory_per_load) { @room += 1 }
  @loaded.insert(0, load() else return)
  if @loaded.size > @room and @loaded.pop() is some(oldest) { @put_away.add(oldest.build) }
}
