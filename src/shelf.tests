import random
import runtime

// Stocks each of these builds in turn, and returns how many times it had to load one.
fn Shelf.visit(edit self, builds: [Int]) -> Int {
  var loads = 0
  for number in builds {
    build: BuildId = number.hex(4)
    @stock(build, () => {
      loads += 1
      Frozen.of(Dictionary { build, types: Map(), messages: Map() })
    })

    expect @loaded.count(each => each.build == build) == 1
  }

  loads
}

test "in any order of boots, a listing makes at most twice as many loads as it has builds" (
  seed: u64,
) {
  var rng = random.new(seed), shelf = new()
  count = 1 + rng.below(30)
  builds = match rng.below(3) {
    0 => List.filled_by(200, i => i % count)
    1 => List.filled_by(200, _ => rng.below(count))
    else => List.filled_by(200, i => i / 10 + rng.below(count))
  }

  expect shelf.visit(builds) <= 2 * Set.of(builds).size
}

test "builds that follow one another don't pile up" {
  var shelf = new()
  expect shelf.visit(List.filled_by(200, i => i / 2)) == 100 and shelf.loaded.size == 4
}

test "when memory is short, a listing loads dictionaries again and doesn't hold more" {
  var shelf = new()
  runtime.simulate_memory_shortage(true)
  expect shelf.visit(List.filled_by(50, i => i % 5)) == 50 and shelf.loaded.size == 4
}
