// Shows records as they're saved. A watch has no queue to overflow. It only remembers the last save
// that it has shown, and reads the later ones from the store whenever its client can take more.
import net
import tasks
import server/listener
import server/store
import ./boot { Boot, Build }
import ./build_id { BuildId }
import ./candidates { Candidates }
import ./chronicle { Entry }
import ./expansion
import ./followed { Followed, Stage }
import ./paging { Run }
import ./reply { Reply }
import ./search { Search }
import ./shelf { Shelf }
import ./span { Span, Times }
import ./state { database, RecordKey, StoredRecord }
import ./timeline

const saves_per_read = 1_000

// Without a pause, each watch would take a turn after every datagram.
const pause_between_rounds = 20ms
const shutdown_check_interval = 100ms

type Watch {
  search: Search,
  candidates: Candidates,
  start: Int,      // Its records are those of the saves after this one.
  last_seen: Int,  // The last save that it has been through.
  boots: Map<Int, Followed> = Map(),
  shelf: Shelf = shelf.new(),
  reply: Reply = reply.new(),
}

// What a watch goes through in one pass, in order of time.
data Round {
  last_save: Int,
  spans: List<Span>,
  earlier_stages: Map<Int, Stage> = Map(),  // Of the boots whose older records are due.
}

// Returns the last line, once the client has ended it.
pub fn watch_records(edit connection: listener.Connection, search: Search) -> Text {
  // The listener would wait for one that's busy sending, or whose client has yet to take it all.
  tasks.cancel_when(() => run(edit connection, search), wait_for_shutdown) catch e {
    if not listener.is_draining() { fail e }
    is_behind = Net.unacked_bytes(connection.socket) > 0
    fail if is_behind { listener.EndReason.aborted } else { listener.EndReason.draining }
  }
}

fn wait_for_shutdown() {
  while not listener.is_draining() and tasks.sleep(shutdown_check_interval) is :woke {}
}

fn run(edit connection: listener.Connection, search: Search) -> Text {
  last_save = database.state().chronicle.save_count
  has_since = search.span != span.always
  start = if has_since { 0 } else { last_save }
  var watch = Watch { search, candidates: candidates.new(search), start, last_seen: start }
  watch.check_filter()
  if has_since {
    watch.show(edit connection, Round { last_save, spans: [search.span] })
  }

  connection.send("watching\n")

  loop {
    has_ended = watch.wait(edit connection)
    round = watch.plan_round()
    watch.show(edit connection, round)
    if has_ended { break }
  }

  if watch.reply.shown == 0 { watch.check_filter() }
  watch.reply.last_line(search, watch.boots.map((_, boot) => boot.unsearchable()).sum())
}

// ## Checking the filter

// A unit may next boot any build, so the candidates don't depend on the boots so far.
fn Watch.check_filter(edit self) {
  var build: BuildId? = none
  while not @candidates.has_fit and @build_after(build) is some(next) {
    // A watch can last for days, and its boots may never run this build.
    _ = @candidates.add_build(next, edit @shelf, may_keep: false)
    build = next
  }

  refusal = @candidates.refusal() else return
  fail refusal.with_doubt(@boots_without_dictionary())
}

fn Watch.build_after(self, build: BuildId?) -> BuildId? {
  if @search.build is not none {
    return if build is none { @search.build } else { none }
  }

  store.read_state(database.state(), state => state.build_after(build))
}

// By now each dictionary that a chosen boot could have is among the candidates.
fn Watch.boots_without_dictionary(self) -> Int {
  var boots = paging.all_boots(), count = 0
  while boots.next() is some((number, row)) {
    is_checked = row.build is :known(id) and @candidates.builds.has(id)
    if @covers_number(number) and @search.covers_boot(row) and not is_checked { count += 1 }
  }

  count
}

fn Watch.covers_number(self, number: Int) -> Bool { @search.boot is none or @search.boot == number }

// ## Waiting

// Waits until there may be more to show. Returns true if the client has sent a line.
fn Watch.wait(self, edit connection: listener.Connection) -> Bool {
  news = database.watch(state => {
    state.chronicle.save_count > @last_seen or @shelf.has_late_upload(state)
  })

  var woken = connection.wait_for_more_input_or(news.key, pause_between_rounds, () => false)
  if woken is :timed_out {
    woken = connection.wait_for_more_input_or(news.key, forever, () => news.is_due())
  }

  woken is :input and skip_through_line(edit connection)
}

// Returns false if the line's end hasn't come yet. Nothing of it is kept, so it can be of any size.
fn skip_through_line(edit connection: listener.Connection) -> Bool {
  end = connection.buffered().find('\n')
  connection.skip(end.map(at => at + 1) else connection.buffered_size())
  end is not none
}

// ## Planning a round

// Takes in what has been saved and uploaded since the last round. It looks for lacking dictionaries
// only here, so that all the records that an upload makes ready are in one round.
fn Watch.plan_round(edit self) -> Round {
  (last_save, late_uploads) = store.read_state(
    database.state(),
    state => (state.chronicle.save_count, @shelf.late_uploads(state)),
  )
  for build in late_uploads { @shelf.look_again(build) }

  var times = span.no_times(), changed = Set.of(@boots_of(late_uploads))
  for first in @last_seen + 1..=last_save by saves_per_read {
    through = min(first + saves_per_read - 1, last_save)
    for save in store.read_state(database.state(), state => state.chronicle.saves(first, through)) {
      for time in save.times { times.add(time) }
      changed.extend(save.boots)
    }
  }

  var earlier_stages = Map<Int, Stage>()
  for number in changed {
    earlier = copy (@boots.get(number) else continue)
    @update_boot(number, paging.read_boot(number))
    if followed.visit(earlier.stage, @boot(number).stage) is :skip { continue }
    earlier_stages[number] = earlier.stage
    @add_times(edit times, Run { number, first: earlier.first_sequence })
  }

  Round { last_save, spans: times.spans(), earlier_stages }
}

fn Watch.boots_of(self, builds: Set<BuildId>) -> List<Int> {
  if builds.is_empty() { return [] }
  @boots.filter_map((number, boot) => if boot.row.build is :known(id) and builds.has(id) {
    number
  } else {
    none
  })
}

// Adds the times of the run's selected records.
fn Watch.add_times(self, edit times: Times, held: Run) {
  var pages = paging.pages(held)
  while pages.next(_ => true) is some(page) {
    for (_, stored) in page.records {
      if @search.covers_record(stored.received, stored.record) { times.add(stored.received.ms()) }
    }
  }
}

// ## Following boots

fn Watch.boot(self, number: Int) -> edit Followed { @boots.get(number) else panic("it's followed") }

fn Watch.stage_of(edit self, row: Boot) -> Stage {
  if not @search.covers_boot(row) { return :unchosen }
  match row.build {
    :unannounced => :waiting
    :disputed => :disputed
    :known(id) => if @shelf.has_dictionary(id) { :readable } else { :waiting }
  }
}

fn Watch.update_boot(edit self, number: Int, row: Boot) {
  stage = @stage_of(row)
  earlier = @boot(number)
  if earlier.has_shown and row.build is :disputed and earlier.row.build is not :disputed {
    @reply.add_dispute(number, row)
  }

  edit boot = @boot(number)
  boot.row = row
  boot.stage = stage
}

// `row` was read along with the record. Any change but a dispute can wait for the next round.
fn Watch.follow(edit self, row: Boot, key: RecordKey) {
  // Once the store has a dispute, the watch has no build to decode that boot's records with.
  claim if succeeds and row.build is :disputed { @boots.get(key.0)?.row.build == Build.disputed }

  (number, sequence, _) = key
  if not @boots.has(number) {
    stage = @stage_of(row)
    @boots[number] = Followed { row, stage, first_sequence: sequence }
  } else if row.build is :disputed {
    @update_boot(number, row)
  }

  edit boot = @boot(number)
  boot.first_sequence = min(boot.first_sequence, sequence)
}

// ## Showing a round

fn Watch.show(edit self, edit connection: listener.Connection, round: Round) {
  for each_span in round.spans {
    var walk = timeline.walk(each_span, :oldest_first)
    while walk.next_page() is some(entries) {
      due = entries.filter(entry => @earlier_stage(round, entry) is not none)
      selection = timeline.look_up(due, row => @search.may_cover_boot(row))
      for (entry, stored) in selection.records {
        if not @search.covers_record(stored.received, stored.record) { continue }
        @follow(selection.boot_of(entry), entry.key)
        earlier = @earlier_stage(round, entry) else panic("it's due")
        @add_record(entry.key, stored, earlier)
        if @reply.has_enough_to_send() { @reply.send(edit connection) }
      }
    }
  }

  @reply.send(edit connection)
  @last_seen = round.last_save
}

// Returns the stage in which the watch last looked at a record, or none if it isn't due this round.
fn Watch.earlier_stage(self, round: Round, entry: Entry) -> Stage? {
  number = entry.key.0
  if not (@start < entry.save <= round.last_save and @covers_number(number)) { return none }
  if entry.save > @last_seen { :unchosen } else { try round.earlier_stages.get(number) }
}

fn Watch.add_record(edit self, key: RecordKey, stored: StoredRecord, earlier: Stage) {
  // It's expanded with the build that the watch has for its own boot.
  claim before expansion.expand(build, _, record) {
    record == stored.record and (old @boots).get(key.0)?.row.build == build
  }

  edit boot = @boots.get(key.0) else panic("it's followed")
  match followed.visit(earlier, boot.stage) {
    :skip => return
    :first => boot.selected += 1
    :again => if stored.record.is_torn() { return }  // No dictionary changes how that's shown.
  }

  loaded = @shelf.dictionary(boot.row.build)
  verdict = @reply.add_record(@search, boot.row, loaded, key, stored)
  if verdict is not :unsearchable { boot.searched += 1 }
  if verdict is :wanted { boot.has_shown = true }
}
