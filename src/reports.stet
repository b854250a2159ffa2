// Answers engineers' questions. A listing is read from the store in small parts, and each part is
// sent before the next is read, so it can be of any length. Each function returns its last line.
import time
import server/listener
import server/store
import ./boot { Boot }
import ./collector { Inbox }
import ./state { database }

const boots_per_read = 1_000

// Calls `visit` for each boot that the server had heard from when this began, oldest first.
fn each_boot<E>(visit: fn(Int, Boot) fails E) {
  last = database.state().boot_count
  for first in 1..=last by boots_per_read {
    through = min(first + boots_per_read - 1, last)
    for (number, row) in store.read_state(
      database.state(),
      state => state.boots_between(first, through),
    ) {
      visit(number, row)
    }
  }
}

pub fn list_boots(edit connection: listener.Connection) -> Text {
  var count = 0
  each_boot((number, row) => {
    connection.send("{boot_line(number, row)}\n")
    count += 1
  })

  "OK {count}"
}

fn boot_line(number: Int, row: Boot) -> Text {
  build: Str = match row.build {
    :known(id) => id
    :unannounced => "unannounced"
    :disputed => "disputed"
  }

  "{time.format_ms(row.first_heard)} unit={row.id.unit} boot={number} build={build} "
    + "records={row.records} lost={row.lost_records()}"
}

pub fn status() -> Text {
  counts = Inbox.counts()
  "OK datagrams={counts.datagrams} unreadable={counts.unreadable} "
    + "unsaved={counts.unsaved} dropped={counts.dropped}"
}
