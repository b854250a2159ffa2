import random
import runtime
import tasks
import ./library { Library }

shared port Loads = Tally { add, count }

type Tally { total: Int = 0 }

fn Tally.add(edit self) { @total += 1 }

fn Tally.count(self) -> Int { @total }

// Asks for each of these builds in turn, and returns how many loads there were meanwhile.
fn Shelf.visit(edit self, builds: [Int]) -> Int {
  before = Loads.count()
  for number in builds {
    build: BuildId = number.hex(4)
    own = @fetch(build, _ => {
      Loads.add()
      _ = tasks.sleep(10ms)
      Frozen.of(Dictionary { build, types: Map(), messages: Map() })
    })

    expect own?.build == build and @loans.count(each => each.build == build) == 1
  }

  Loads.count() - before
}

with Library = library.new(), Loads = Tally {}

fn draw_builds(edit rng: random.Rng) -> List<Int> {
  count = 1 + rng.below(30)
  match rng.below(3) {
    0 => List.filled_by(200, i => i % count)
    1 => List.filled_by(200, _ => rng.below(count))
    else => List.filled_by(200, i => i / 10 + rng.below(count))
  }
}

test "in any order of boots, a listing makes at most twice as many loads as it has builds" (
  seed: u64,
) {
  var rng = random.new(seed), shelf = new()
  builds = draw_builds(edit rng)
  expect shelf.visit(builds) <= 2 * Set.of(builds).size
}

test "so do five that run at once, between them" (seed: u64) {
  var rng = random.new(seed)
  builds = draw_builds(edit rng)
  _ = tasks.map_index(5, _ => {
    var shelf = new()
    shelf.visit(builds)
  })

  expect Loads.count() <= 2 * Set.of(builds).size
}

test "builds that follow one another don't pile up" {
  var shelf = new()
  expect shelf.visit(List.filled_by(200, i => i / 2)) == 100 and shelf.loans.size == 4
  expect shelf.visit([96, 97, 98, 99]) == 0 and shelf.visit([95]) == 1
}

test "a dictionary stays in memory until the last listing that has it ends" {
  var first = new(), second = new()
  expect first.visit([1, 2]) == 2 and second.visit([1]) == 0
  first = new()
  expect first.visit([1]) == 0 and first.visit([2]) == 1
}

test "when memory is short, a listing loads dictionaries again and doesn't hold more" {
  var shelf = new()
  runtime.simulate_memory_shortage(true)
  expect shelf.visit(List.filled_by(50, i => i % 5)) == 50 and shelf.visit([4, 4]) == 0

  runtime.simulate_memory_shortage(false)
  expect shelf.visit(List.filled_by(50, i => i % 5)) == 4
}

test "the dictionaries of a listing that's waiting give way when memory is short" {
  var shelf = new()
  expect shelf.visit([1, 2]) == 2
  library.make_room()
  expect shelf.visit([1, 2]) == 0

  runtime.simulate_memory_shortage(true)
  library.make_room()
  runtime.simulate_memory_shortage(false)
  expect shelf.visit([1, 2]) == 2
}
