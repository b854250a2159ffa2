// The dictionaries that one listing has loaded. A stored one never changes, so none goes stale.
import ./build_id { BuildId }
import ./dictionary { Dictionary }

const room = 4

pub type Shelf { pub readonly loaded: List<Frozen<Dictionary>> = [] }

pub fn new() -> Shelf { Shelf {} }

// Afterward it has this build's dictionary, unless `load` finds none.
pub fn Shelf.stock<E>(edit self, build: BuildId, load: fn() -> Frozen<Dictionary>? fails E) {
  if @loaded.any(each => each.build == build) { return }
  found = load() else return
  if @loaded.size >= room { _ = @loaded.remove(0) }
  @loaded.push(found)
}
