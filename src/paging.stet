// Goes through the stored boots in order, or through one boot's records. It reads them from the
// store a page at a time, so there can be any number. timeline.stet does the same by time.
import server/store
import ./boot { Boot }
import ./state { database, Page, RecordKey }

const boots_per_page = 1_000
pub const records_per_page = 500

// ## Boots

pub type Boots {
  first_unread: Int,
  last: Int,
  page: List<(Int, Boot)> = [],  // The next boot is at its end.
}

pub fn boots(first: Int, last: Int) -> Boots { Boots { first_unread: first, last } }

// Those that the server has heard from by now.
pub fn all_boots() -> Boots { boots(1, database.state().boot_count) }

// Returns a boot with its number.
pub fn Boots.next(edit self) -> (Int, Boot)? {
  if @page.is_empty() and @first_unread <= @last {
    through = min(@first_unread + boots_per_page - 1, @last)
    @page = read_boots(@first_unread, through)
    @page.reverse()
    @first_unread = through + 1
  }

  @page.pop()
}

pub fn read_boot(number: Int) -> Boot { read_boots(number, number)[0].1 }

fn read_boots(first: Int, last: Int) -> List<(Int, Boot)> {
  store.read_state(database.state(), state => state.boots_between(first, last))
}

// ## Records

// A boot's records from one sequence number through another.
pub data Run { number: Int, first: Int, last: Int = Int.max_value() }

pub type Pages { start: RecordKey?, last_sequence: Int }

pub fn pages(run: Run) -> Pages {
  Pages { start: (run.number, run.first, 0), last_sequence: run.last }
}

// Returns none after the last page, or if the boot isn't wanted.
pub fn Pages.next(edit self, is_wanted: pure fn(Boot) -> Bool) -> Page? {
  start = try @start
  page = try store.read_state(
    database.state(),
    state => state.page(start, records_per_page, is_wanted, @last_sequence),
  )
  @start = page.next
  page
}
