// Answers engineers' questions. A listing is read from the store in small parts, and each part is
// sent before the next is read, so it can be of any length. Each function returns its last line.
import time
import server/listener
import server/store
import ./boot { Boot }
import ./build_id { BuildId }
import ./inbox { Inbox }
import ./paging
import ./printable
import ./state { database }

pub fn list_boots(edit connection: listener.Connection) -> Text {
  claim before listener.Connection.send(_, bytes) { printable.is_listed_line(bytes) }

  var boots = paging.all_boots(), count = 0
  while boots.next() is some((number, row)) {
    connection.send(boot_line(number, row))
    count += 1
  }

  "OK {count}"
}

fn boot_line(number: Int, row: Boot) -> Text {
  claim printable.is_listed_line(result)

  build: Str = match row.build {
    :known(id) => id
    :unannounced => "unannounced"
    :disputed => "disputed"
  }

  "{time.format_ms(row.first_heard)} unit={row.id.unit} boot={number} build={build} "
    + "records={row.records} lost={row.lost_records()}\n"
}

data Usage { boots: Int = 0, records: Int = 0 }

// Lists the builds that boots have announced, but that have no dictionary.
pub fn list_wanted_dictionaries(edit connection: listener.Connection) -> Text {
  claim before listener.Connection.send(_, bytes) { printable.is_listed_line(bytes) }

  var boots = paging.all_boots(), announced = Map<BuildId, Usage>(), count = 0
  while boots.next() is some((_, row)) {
    :known(build) = row.build else continue
    edit usage = announced.get_or_insert(build, Usage {})
    usage.boots += 1
    usage.records += row.records
  }

  for build, usage in announced {
    if store.read_state(database.state(), state => state.has_dictionary(build)) { continue }
    connection.send(wanted_line(build, usage))
    count += 1
  }

  "OK {count}"
}

fn wanted_line(build: BuildId, usage: Usage) -> Text {
  claim printable.is_listed_line(result)

  "build={build} boots={usage.boots} records={usage.records}\n"
}

pub fn status() -> Text {
  counts = Inbox.counts()
  "OK datagrams={counts.datagrams} unreadable={counts.unreadable} "
    + "unsaved={counts.unsaved} dropped={counts.dropped}"
}
