// Brings up to date a data folder that was written before there was a chronicle.
import ./changing
import ./state { database }

const records_per_change = 10_000

// It has work to do only at a folder's first start, and goes on from where it was after a crash. It
// has to end before any datagram is saved.
pub fn finish_chronicle() {
  while database.state().first_unentered is not none {
    changing.change((state, _) => state.enter_old_records(records_per_change))
  }
}
