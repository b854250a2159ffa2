// Lists the records that a search finds, and decodes them as it goes. They're read from the store a
// page at a time, so a listing can be of any length.
import server/listener
import ./boot { Boot, Build }
import ./build_id { BuildId }
import ./candidates { Candidates }
import ./chronicle { Entry }
import ./dictionary { Dictionary }
import ./expansion
import ./paging { Run }
import ./reply { Reply }
import ./search { Search }
import ./shelf { Shelf }
import ./span
import ./state { database, Page, RecordKey, Selection, StoredRecord }
import ./timeline

type Listing {
  search: Search,
  first_boot: Int,
  last_boot: Int,
  last_save: Int,
  candidates: Candidates,
  shelf: Shelf = shelf.new(),
  reply: Reply = reply.new(),
  unsearchable: Int = 0,
}

// Returns the reply's last line.
pub fn list_records(edit connection: listener.Connection, search: Search) -> Text {
  claim never uses listener.Connection.send except [Reply.send]
  claim never uses Reply.send except [Listing.check_and_send]

  (boot_count, last_save) = (database.state().boot_count, database.state().chronicle.save_count)
  var listing = Listing {
    search,
    first_boot: max(search.boot else 1, 1),
    last_boot: min(search.boot else boot_count, boot_count),
    last_save,
    candidates: candidates.new(search),
  }

  listing.check_filter(may_put_off: true)
  match (search.command, search.last) {
    (:timeline, some(count)) => listing.add_last(edit connection, count)
    (:timeline, none) => listing.add_by_time(edit connection)
    else => listing.add_by_boot(edit connection)
  }

  listing.check_filter(may_put_off: false)
  listing.reply.last_line(search, listing.unsearchable)
}

// Fails if the chosen boots have candidates, and none of them fits the conditions.
//
// Once the shelf is full, each dictionary that this loads has to be loaded again for its records.
// So with `may_put_off` it stops there, and the listing checks the others as it comes to them.
fn Listing.check_filter(edit self, may_put_off: Bool) {
  if @candidates.has_fit { return }
  var has_dictionary = Map<BuildId, Bool>(), unchecked_boots = 0
  var boots = paging.boots(@first_boot, @last_boot)
  while boots.next() is some((_, row)) {
    if not @search.covers_boot(row) { continue }
    is_checked = row.build is :known(id) and has_dictionary.get_or_insert_by(id, () => {
      @candidates.add_build(id, edit @shelf, may_keep: true)
    })

    if @candidates.has_fit or (may_put_off and @shelf.is_full()) { return }
    if not is_checked { unchecked_boots += 1 }
  }

  if @candidates.refusal() is some(refusal) { fail refusal.with_doubt(unchecked_boots) }
}

fn Listing.is_full(self) -> Bool { @search.limit == @reply.shown }

// Later saves are left out, or a listing that's read slowly might never end.
fn Listing.covers(self, entry: Entry) -> Bool {
  (number, sequence, _) = entry.key
  entry.save <= @last_save
    and @first_boot <= number <= @last_boot
    and sequence >= @search.first_sequence
}

// ## In order of boot

fn Listing.add_by_boot(edit self, edit connection: listener.Connection) {
  if @search.span != span.always {
    for run in @runs_in_span() { @add_run(edit connection, run) }
    return
  }

  for number in @first_boot..=@last_boot {
    if @is_full() { break }
    @add_run(edit connection, Run { number, first: @search.first_sequence })
  }
}

// Returns runs that hold all of the span's records, in order. Each stays within a page's worth of
// sequence numbers, so a record that came late doesn't bring in the rest of its boot.
fn Listing.runs_in_span(self) -> List<Run> {
  var walk = timeline.walk(@search.span, :oldest_first), runs = Map<(Int, Int), Run>()
  while not @is_full() and walk.next_page() is some(entries) {
    for entry in entries {
      if not @covers(entry) { continue }
      (number, sequence, _) = entry.key
      alone = Run { number, first: sequence, last: sequence }
      edit run = runs.get_or_insert((number, sequence / paging.records_per_page), alone)
      run.first = min(run.first, sequence)
      run.last = max(run.last, sequence)
    }
  }

  runs.values().sorted_by(run => (run.number, run.first))
}

fn Listing.add_run(edit self, edit connection: listener.Connection, run: Run) {
  var pages = paging.pages(run)
  while not @is_full() and pages.next(row => @search.covers_boot(row)) is some(page) {
    @add_page(edit connection, page)
  }
}

fn Listing.add_page(edit self, edit connection: listener.Connection, page: Page) {
  // A record is expanded with the build of the boot that was read along with it.
  claim before expansion.expand(build, _, record) {
    build == page.boot.build and any (_, stored) in page.records { stored.record == record }
  }

  // A page has just one build, so it costs little to take up a dictionary that has just come.
  if page.boot.build is :known(id) { @shelf.look_again(id) }
  loaded = @dictionary(page.boot.build)
  for (key, stored) in page.records {
    @add_record(edit connection, page.boot, loaded, key, stored)
    if @is_full() { break }
  }

  @check_and_send(edit connection)
}

// ## In order of time

fn Listing.add_by_time(edit self, edit connection: listener.Connection) {
  var walk = timeline.walk(@search.span, :oldest_first)
  while not @is_full() and walk.next_page() is some(entries) {
    @add_selection(edit connection, @look_up(entries))
  }
}

// It finds them all before it writes one, since their lines could take far more memory.
fn Listing.add_last(edit self, edit connection: listener.Connection, count: Int) {
  found = @find_last(count)
  for entries in found.chunks(timeline.entries_per_page) {
    @add_selection(edit connection, @look_up(entries))
  }
}

// Returns them oldest first, and counts the raw records that it passes.
fn Listing.find_last(edit self, count: Int) -> List<Entry> {
  var walk = timeline.walk(@search.span, :newest_first), found = List<Entry>()
  while found.size < count and walk.next_page() is some(entries) {
    selection = @look_up(entries)
    for (entry, stored) in selection.records {
      if not @search.covers_record(stored.received, stored.record) { continue }
      build = selection.boot_of(entry).build
      loaded = @dictionary(build)
      match @search.judge(expansion.expand(build, loaded, stored.record)) {
        :wanted => found.push(entry)
        :unsearchable => @unsearchable += 1
        :unwanted => {}
      }

      if found.size == count { break }
    }
  }

  found.reverse()
  found
}

fn Listing.look_up(self, entries: [Entry]) -> Selection {
  timeline.look_up(entries.filter(entry => @covers(entry)), row => @search.covers_boot(row))
}

fn Listing.add_selection(edit self, edit connection: listener.Connection, selection: Selection) {
  // A record is expanded with the build of its own boot, which was read along with it.
  claim before expansion.expand(build, _, record) {
    any (entry, stored) in selection.records {
      stored.record == record and selection.boots.get(entry.key.0)?.build == build
    }
  }

  for (entry, stored) in selection.records {
    row = selection.boot_of(entry)
    @add_record(edit connection, row, @dictionary(row.build), entry.key, stored)
    if @is_full() { break }
  }

  @check_and_send(edit connection)
}

// ## Each record

// This also carries on any check of the filter that was put off.
fn Listing.dictionary(edit self, build: Build) -> Frozen<Dictionary>? {
  own = try @shelf.dictionary(build)
  @candidates.add(own.value)
  own
}

fn Listing.add_record(
  edit self,
  edit connection: listener.Connection,
  row: Boot,
  loaded: Frozen<Dictionary>?,
  key: RecordKey,
  stored: StoredRecord,
) {
  if not @search.covers_record(stored.received, stored.record) { return }
  if @reply.add_record(@search, row, loaded, key, stored) is :unsearchable { @unsearchable += 1 }
  if @reply.has_enough_to_send() { @check_and_send(edit connection) }
}

fn Listing.check_and_send(edit self, edit connection: listener.Connection) {
  // A refusal can't come after a record, even if the check was put off.
  claim before listener.Connection.send(_, _) {
    Listing.check_filter(may_put_off: false) returned _
  }

  if @reply.unsent.is_empty() { return }
  @check_filter(may_put_off: false)
  @reply.send(edit connection)
}
