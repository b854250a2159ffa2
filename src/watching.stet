// Shows records as they're saved. A watch has no queue to overflow. It only remembers the last save
// that it has shown, and reads the later ones from the store whenever its client can take more.
import net
import tasks
import server/listener
import server/store
import ./boot { Boot }
import ./chronicle { Entry }
import ./expansion
import ./reading
import ./search { Search }
import ./shelf { Shelf }
import ./span { Span, Times }
import ./state { database, StoredRecord }
import ./timeline

const saves_per_read = 1_000

// Without a pause, each watch would take a turn after every datagram.
const pause_between_rounds = 20ms
const shutdown_check_interval = 100ms

type Watch {
  search: Search,
  last_seen: Int,  // The last save that it has been through.
  shelf: Shelf = shelf.new(),
  unsent: Text = "",
  shown: Int = 0,
}

// Returns the last line, once the client has ended it.
pub fn watch_records(edit connection: listener.Connection, search: Search) -> Text {
  // The listener would wait for one that's busy sending, or whose client has yet to take it all.
  tasks.cancel_when(() => run(edit connection, search), wait_for_shutdown) catch e {
    if not listener.is_draining() { fail e }
    is_behind = Net.unacked_bytes(connection.socket) > 0
    fail if is_behind { listener.EndReason.aborted } else { listener.EndReason.draining }
  }
}

fn wait_for_shutdown() {
  while not listener.is_draining() and tasks.sleep(shutdown_check_interval) is :woke {}
}

fn run(edit connection: listener.Connection, search: Search) -> Text {
  last_save = database.state().chronicle.save_count
  has_since = search.span != span.always
  var watch = Watch { search, last_seen: if has_since { 0 } else { last_save } }
  if has_since { watch.show(edit connection, [search.span], last_save) }
  connection.send("watching\n")

  loop {
    has_ended = watch.wait(edit connection)
    watch.catch_up(edit connection)
    if has_ended { return "OK {watch.shown}" }
  }
}

// ## Waiting

// Waits until there may be more to show. Returns true if the client has sent a line.
fn Watch.wait(self, edit connection: listener.Connection) -> Bool {
  news = database.watch(state => state.chronicle.save_count > @last_seen)
  has_input = connection.wait_for_more_input_or(news.key, pause_between_rounds, () => false)
      is :input
    or connection.wait_for_more_input_or(news.key, forever, () => news.is_due()) is :input
  has_input and skip_through_line(edit connection)
}

// Returns false if the line's end hasn't come yet. Nothing of it is kept, so it can be of any size.
fn skip_through_line(edit connection: listener.Connection) -> Bool {
  end = connection.buffered().find('\n')
  connection.skip(end.map(at => at + 1) else connection.buffered_size())
  end is not none
}

// ## One round

fn Watch.catch_up(edit self, edit connection: listener.Connection) {
  last_save = database.state().chronicle.save_count
  var times = span.no_times()
  for first in @last_seen + 1..=last_save by saves_per_read {
    through = min(first + saves_per_read - 1, last_save)
    for save in store.read_state(database.state(), state => state.chronicle.saves(first, through)) {
      for time in save.times { times.add(time) }
    }
  }

  @show(edit connection, times.spans(), last_save)
}

// Goes through these spans in order, and shows what's due of the saves through `last_save`.
fn Watch.show(edit self, edit connection: listener.Connection, spans: [Span], last_save: Int) {
  for each_span in spans {
    var walk = timeline.walk(each_span, :oldest_first)
    while walk.next_page() is some(entries) {
      due = entries.filter(entry => entry.save <= last_save and @is_due(entry))
      selection = timeline.look_up(due, row => @search.covers_boot(row))
      for (entry, stored) in selection.records {
        @add_record(selection.boot_of(entry), entry, stored)
        if @unsent.size >= reading.max_unsent_bytes { @send(edit connection) }
      }
    }
  }

  @send(edit connection)
  @last_seen = last_save
}

fn Watch.is_due(self, entry: Entry) -> Bool {
  entry.save > @last_seen and (@search.boot is none or @search.boot == entry.key.0)
}

fn Watch.add_record(edit self, row: Boot, entry: Entry, stored: StoredRecord) {
  if not @search.covers_record(stored.received, stored.record) { return }
  if row.build is :known(id) { @shelf.stock(id, () => reading.read_dictionary(id)) }
  expanded = expansion.expand(row.build, @shelf.loaded, stored.record)
  if @search.judge(expanded) is not :wanted { return }
  @unsent.add(reading.record_line(row, entry.key, stored, expanded))
  @shown += 1
}

fn Watch.send(edit self, edit connection: listener.Connection) {
  if not @unsent.is_empty() { connection.send(replace(edit @unsent, "")) }
}
