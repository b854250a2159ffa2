// Goes through the stored records in order of listed time, a page at a time.
import server/store
import ./boot { Boot }
import ./chronicle { Direction, Entry }
import ./span { Span }
import ./state { database, Selection }

pub const entries_per_page = 500

pub type Walk { rest: Span?, direction: Direction, pages: Deque<List<Entry>> = Deque() }

pub fn walk(span: Span, direction: Direction) -> Walk { Walk { rest: span, direction } }

pub fn Walk.next_page(edit self) -> List<Entry>? {
  if @pages.is_empty() and @rest is some(span) {
    stretch = store.read_state(
      database.state(),
      state => state.chronicle.stretch(span, @direction, entries_per_page),
    )
    @rest = stretch.rest

    // One millisecond may have many thousands of records.
    for page in stretch.entries.chunks(2 * entries_per_page) { @pages.push_back(page) }
  }

  @pages.pop_front()
}

pub fn look_up(entries: [Entry], is_wanted: pure fn(Boot) -> Bool) -> Selection {
  store.read_state(database.state(), state => state.look_up(entries, is_wanted))
}
