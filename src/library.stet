// Holds one copy of each dictionary that's on loan, for all listings and watches to share. A stored
// one never changes, so none goes stale.
import error
import semaphore { Semaphore }
import tasks
import server/config
import ./build_id { BuildId }
import ./dictionary { Dictionary }

const max_wait_to_load = 1m  // It's as long as the store waits for a read.

pub shared port Library = Holdings { lend, take_back, find, keep, unload_all, queue_to_load }

pub type Holdings {
  loading: Semaphore,
  by_build: Map<BuildId, Holding> = Map(),
  loan_count: Int = 0,
}

data Holding { loans: Set<Int> = Set(), loaded: Frozen<Dictionary>? = none }

pub fn new() -> Holdings { Holdings { loading: Semaphore.new(1) } }

// It doesn't hold the dictionary itself, so a client that isn't reading can't tie up the memory.
pub unique type Loan { pub readonly build: BuildId, number: Int }
  cleanup Library.take_back(build, number)

pub fn borrow(build: BuildId) -> Loan { Library.lend(build) }

pub type Load = concurrent fn(BuildId) -> Frozen<Dictionary>? fails error.Error

// Calls `load` unless the dictionary is in memory. Loads take turns, so that those who need one at
// the same moment share a copy.
pub fn Loan.dictionary(self, load: Load) -> Frozen<Dictionary>? {
  if Library.find(@build) is some(own) { return own }
  semaphore.with_permit_from(request => Library.queue_to_load(request), max_wait_to_load, () => {
    if Library.find(@build) is some(own) { return own }
    own = try load_with_room(@build, load)
    Library.keep(@build, own)
    own
  }) catch tasks.CancelReason(_) {
    fail error.unavailable("a dictionary wasn't loaded in time")
  }
}

// Nothing says how large a dictionary is until it's loaded, so this may find out by running short.
fn load_with_room(build: BuildId, load: Load) -> Frozen<Dictionary>? {
  make_room()
  tasks.isolated(() => load(build)) catch tasks.StopReport(_) {
    Library.unload_all()
    load(build)
  }
}

// If memory is short, or would be with this many bytes more, the dictionaries give way.
pub fn make_room(bytes: Int = 0) {
  if not config.has_memory_for_growth(bytes) { Library.unload_all() }
}

fn Holdings.lend(edit self, build: BuildId) -> Loan {
  @loan_count += 1
  @by_build.get_or_insert(build, Holding {}).loans.add(@loan_count)
  Loan { build, number: @loan_count }
}

fn Holdings.take_back(edit self, build: BuildId, number: Int) {
  edit holding = @by_build.get(build) else return
  holding.loans.swap_remove(number)
  if holding.loans.is_empty() { @by_build.swap_remove(build) }
}

fn Holdings.find(self, build: BuildId) -> Frozen<Dictionary>? { (try @by_build.get(build)).loaded }

fn Holdings.keep(edit self, build: BuildId, own: Frozen<Dictionary>) {
  if edit @by_build.get(build) is some(holding) { holding.loaded = own }
}

fn Holdings.unload_all(edit self) {
  for _, edit holding in @by_build { holding.loaded = none }
}

fn Holdings.queue_to_load(edit self, request: semaphore.Request) -> semaphore.Response {
  @loading.handle(request)
}
