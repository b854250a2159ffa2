// Makes up a day on the benches, and says plainly what README.md has an engineer see of it. It
// shares no code with the server.
import codec
import random { Rng }
import ./firmware { Argument, Declared, Firmware, pick }
import ./unit

const build_count = 5  // One more than a listing has room for at first.
const log_size = 6

pub data Sent {
  unit: u32,
  nonce: u64,
  first: Int,
  build: Firmware?,
  records: List<List<u8>>,  // The last may be cut short.
}

pub fn Sent.bytes(self) -> List<u8> {
  build: List<u8> = if @build is some(announced) { [announced.id] } else { [] }
  unit.packet(@unit, @nonce, u32(@first), build, @records.flat_map(it => it))
}

pub type Ending = crash | power_cut | shutdown
pub type Event = send(Sent) | upload(Firmware) | restart(Ending)

// ## Making up events

data Boot { unit: u32, nonce: u64, build: Firmware, log: List<List<u8>> }

// Every build is uploaded once, at any point among the datagrams and restarts.
pub fn make_events(edit rng: Rng) -> List<Event> {
  builds = List.filled_by(build_count, i => firmware.make(edit rng, u8(0xa0 + i)))
  boots = List.filled_by(6, i => {
    build = builds[i % build_count]
    log = List.filled_by(log_size, _ => build.make_record(edit rng))
    Boot { unit: u32(i % 2), nonce: u64(i / 2), build, log }
  })

  var events = builds.map(build => Event.upload(build))
  for _ in 0..2 { events.push(:restart(pick(edit rng, Ending.all))) }
  for _ in 0..20 {
    sent = make_datagram(edit rng, pick(edit rng, boots), pick(edit rng, builds))
    if rng.below(5) == 0 { events.push(:send(sent)) }
    events.push(:send(sent))
  }

  rng.shuffle(edit events)
  events
}

// It has some of the boot's log. Now and then it's torn, or comes from a boot of the `other` build
// that picked the same id.
fn make_datagram(edit rng: Rng, boot: Boot, other: Firmware) -> Sent {
  first = rng.below(log_size)
  var sent = Sent {
    unit: boot.unit,
    nonce: boot.nonce,
    first,
    build: if rng.below(3) == 0 { none } else { boot.build },
    records: boot.log[first..].first_items(rng.below(5)),
  }

  match rng.below(30) {
    0 => sent.build = other
    1 => sent.records = [other.make_record(edit rng)]
    2..=7 => if sent.records.pop() is some(last) {
      sent.records.push(last[..1 + rng.below(last.size - 1)])
    }
    else => {}
  }

  sent
}

// ## Filters

pub data Filter { selector: Selector, conditions: List<Condition> }
pub type Selector = everything | unit(u32) | boot(Int) | build(u8) | message(Int) | no_records
pub data Condition { argument: Int, index: Int?, test: Test }
pub type Test = above(Int) | equal(Text) | unequal(Text) | has(Text)

// It takes a few to find something, since many are refused.
pub fn make_filters(edit rng: Rng) -> List<Filter> { List.filled_by(3, _ => make_filter(edit rng)) }

fn make_filter(edit rng: Rng) -> Filter {
  selectors: List<Selector> = [
    :unit(u32(rng.below(2))),
    :boot(1 + rng.below(6)),
    :build(u8(0xa0 + rng.below(build_count))),
    :message(rng.below(4)),
    :no_records,
  ]
  Filter {
    selector: if rng.below(3) == 0 { pick(edit rng, selectors) } else { :everything },
    conditions: List.filled_by(pick(edit rng, [1, 1, 1, 1, 2, 3]), _ => make_condition(edit rng)),
  }
}

fn make_condition(edit rng: Rng) -> Condition {
  tests: List<Test> = [
    :above(0),
    :above(200),
    :equal("park"),
    :equal("true"),
    :unequal("drive"),
    :unequal("prak"),
    :has("left"),
  ]
  Condition {
    argument: pick(edit rng, [0, 0, 0, 1, 1, 2]),
    index: if rng.below(6) == 0 { rng.below(4) } else { none },
    test: pick(edit rng, tests),
  }
}

// The last two are timelines that keep just so many lines.
pub type Order = by_boot | by_time | first(Int) | last(Int)

pub fn make_order(edit rng: Rng) -> Order {
  pick(edit rng, [Order.by_time, :first(1 + rng.below(3)), :last(rng.below(4))])
}

pub fn Filter.request(self, order: Order = :by_boot, more_selectors: Str = "") -> Text {
  command: Text = match order {
    :by_boot => "READ"
    :first(count) if @selector is not :no_records => "TIMELINE limit={count}"
    :last(count) if @selector is not :no_records => "TIMELINE last={count}"
    else => "TIMELINE"
  }

  "{command} {more_selectors} {@words()}"
}

fn Filter.words(self) -> Text {
  selector: Text = match @selector {
    :everything => ""
    :unit(number) => "unit={number}"
    :boot(number) => "boot={number}"
    :build(id) => "build={id.hex(2)}"
    :message(number) => "message={number}"
    :no_records => "limit=0"
  }

  if @conditions.is_empty() { return selector }
  "{selector} WHERE {@conditions.map(it => it.written()).join(" AND ")}"
}

fn Condition.written(self) -> Text {
  brackets = @index.map(it => "[{it}]") else ""
  "x{@argument}{brackets} " + match @test {
    :above(limit) => "> {limit}"
    :equal(word) => "= {word}"
    :unequal(word) => "!= {word}"
    :has(word) => "has {word}"
  }
}

fn Condition.passes(self, arguments: [Argument]) -> Bool {
  argument = arguments.get(@argument) else return false
  var items = argument.items[..]
  if @index is some(at) {
    if not argument.declared.has_index(at) { return false }
    items = items.slice(at, at + 1) else return false
  }

  match @test {
    :above(limit) => items.any(item => item.number is some(number) and number > F64(limit))
    :equal(word) => items.any(item => item.shown == word)
    :unequal(word) => items.all(item => item.shown != word)
    :has(word) => items.any(item => item.shown.split('|').has(word))
  }
}

// Returns the part of the condition that's wrong for this message, if any is.
fn Condition.fault(self, message: [Declared]) -> Str? {
  declared = message.get(@argument) else return "name"
  if @index is some(at) and not declared.has_index(at) { return "index" }
  match @test {
    :above(_) => if declared.is_text() { "operator" } else { none }
    :equal(word) | :unequal(word) | :has(word) => if declared.is_text() or declared.has_name(word) {
      none
    } else {
      "value"
    }
  }
}

// Returns the number of the condition that's refused, and why.
fn Filter.refusal(self, candidates: [List<Declared>]) -> Text? {
  var left = copy candidates
  for at, condition in @conditions {
    faults = left.filter_map(message => condition.fault(message))
    left.retain(message => condition.fault(message) is none)
    if faults.is_empty() or not left.is_empty() { continue }

    name = "x{condition.argument}"
    if ["value", "operator", "index"].first_where(it => faults.has(it)) is some(part) {
      return "{at + 1} the {part} doesn't suit {name}"
    }

    if candidates.any(message => condition.argument < message.size) {
      return "{at + 1} {name} is in no message that fits the earlier conditions"
    }

    return "{at + 1} the name {name} is unknown"
  }

  none
}

// ## What an engineer sees

// Uploads are kept apart from datagrams, so no answer here can depend on when one came.
pub type Model { sent: List<Sent> = [], uploaded: Map<u8, Firmware> = Map() }

pub fn new_model() -> Model { Model {} }

pub fn Model.note(edit self, event: Event) {
  match event {
    :send(sent) => @sent.push(sent)
    :upload(build) => @uploaded[build.id] = build
    :restart(_) => {}
  }
}

// All the datagrams of one boot.
data Heard { unit: u32, number: Int, datagrams: List<Sent> }

// How its lines begin.
fn Heard.label(self) -> Text { "unit={@unit} boot={@number}" }

fn Model.boots(self) -> List<Heard> {
  ids = Set.of(@sent.map(it => (it.unit, it.nonce))).keys()
  List.filled_by(ids.size, i => Heard {
    unit: ids[i].0,
    number: i + 1,
    datagrams: @sent.filter(it => (it.unit, it.nonce) == ids[i]),
  })
}

fn Heard.records(self) -> List<(Int, List<u8>)> {
  var found = List<(Int, List<u8>)>()
  for sent in @datagrams {
    for index, record in sent.records { _ = found.push_unique((sent.first + index, record)) }
  }

  found.sorted_by(it => it.0)
}

fn is_whole(record: [u8]) -> Bool { record.size >= 3 and record.size == 3 + Int(record[2]) }

fn Heard.builds(self) -> List<Firmware> { @datagrams.filter_map(it => it.build) }

fn Heard.is_disputed(self) -> Bool {
  whole = @records().filter(it => is_whole(it.1))
  Set.of(@builds().map(it => it.id)).size > 1 or Set.of(whole.map(it => it.0)).size < whole.size
}

fn Heard.known_build(self) -> Firmware? {
  if @is_disputed() { none } else { @builds().get(0) }
}

fn Model.chosen_boots(self, selector: Selector) -> List<Heard> {
  @boots().filter(boot => match selector {
    :unit(number) => boot.unit == number
    :boot(number) => boot.number == number
    :build(id) => boot.known_build()?.id == id
    :everything | :message(_) | :no_records => true
  })
}

// `arguments` is none if the record is raw.
data Line {
  text: Text,
  mark: Text,
  arguments: List<Argument>? = none,
  boot: Int = 0,
  sequence: Int = 0,
  arrived: Int = 0,
}

// Counts the datagrams that came before this record first did. No two come in one millisecond.
fn Model.arrival(self, boot: Heard, sequence: Int, record: [u8]) -> Int {
  own = boot.datagrams[0]
  @sent.find_where(it => {
    (it.unit, it.nonce) == (own.unit, own.nonce)
      and it.records.get(sequence - it.first) is some(sent)
      and sent == record
  }) else panic("it was sent")
}

fn Model.lines(self, selector: Selector = :everything, order: Order = :by_boot) -> List<Line> {
  if selector is :no_records { return [] }
  lines = @chosen_boots(selector)
    .flat_map(boot => boot.records().filter_map(((sequence, record)) => {
      message: Text = if record.size < 2 { "?" } else { "{Int(record[0]) + 256 * Int(record[1])}" }
      if selector is :message(number) and message != "{number}" { return none }
      body = @body(boot, record)
      Line {
        ..body,
        text: "{boot.label()} seq={sequence} message={message} {body.text}",
        boot: boot.number,
        sequence,
        arrived: @arrival(boot, sequence, record),
      }
    }))

  if order is :by_boot { lines } else { lines.sorted_by(it => it.arrived) }
}

fn Model.body(self, boot: Heard, record: [u8]) -> Line {
  if not is_whole(record) { return raw("torn", record) }
  if boot.is_disputed() { return raw("disputed", record[3..]) }
  builds = boot.builds()
  build = builds.first() else return raw("unannounced", record[3..])
  if not @uploaded.has(build.id) { return raw("no_dictionary", record[3..]) }
  match build.read(record) {
    :ok(text, arguments) => Line { text: "ok: {text}", mark: "ok", arguments }
    :misfit => raw("misfit", record[3..])
    :unknown_message => raw("unknown_message", record[3..])
  }
}

fn raw(mark: Str, bytes: [u8]) -> Line { Line { text: "{mark}: <{codec.hex(bytes)}>", mark } }

fn reply(lines: [Text], note: Str = "") -> List<Text> { lines + ["OK {lines.size}{note}"] }

pub fn Model.read(self, order: Order = :by_boot) -> List<Text> {
  reply(@lines(order: order).map(it => it.text))
}

pub fn Model.undecoded(self) -> List<Text> {
  reply(@lines().filter(it => it.arguments is none).map(it => it.text))
}

// What `show=text` leaves of a reply. No made-up build has a message that looks like another line.
pub fn just_the_text(lines: [Text]) -> List<Text> {
  lines.map(line => {
    (_, some(rest)) = line.cut_text(" message=") else return copy line
    if rest.cut_text(" ok: ") is (_, some(message)) { copy message } else { "message={rest}" }
  })
}

// Returns the reply if the filter fits none of these builds' messages.
fn Model.refusal(self, filter: Filter, builds: [Firmware]) -> Text? {
  candidates = builds.flat_map(build => match filter.selector {
    :message(number) => copy (build.messages.slice(number, number + 1) else [])
    else => copy build.messages
  })

  why = try filter.refusal(candidates)
  unchecked = @chosen_boots(filter.selector).size - @readable_builds(filter.selector).size
  "ERR condition {why}" + match unchecked {
    0 => ""
    1 => ", but 1 boot has no dictionary to check against"
    else => ", but {unchecked} boots have no dictionary to check against"
  }
}

// It has one for each chosen boot that has a dictionary.
fn Model.readable_builds(self, selector: Selector) -> List<Firmware> {
  @chosen_boots(selector).filter_map(it => it.known_build()).filter(it => @uploaded.has(it.id))
}

pub fn Model.filtered(self, filter: Filter, order: Order = :by_boot) -> List<Text> {
  if @refusal(filter, @readable_builds(filter.selector)) is some(refusal) { return [refusal] }
  var lines = @lines(filter.selector, order)
  match order {
    :first(count) => while filter.found(lines.first_items(max(lines.size - 1, 0))).size >= count {
      _ = lines.pop()
    }
    :last(count) => while not lines.is_empty() and filter.found(lines[1..]).size >= count {
      _ = lines.remove(0)
    }
    :by_boot | :by_time => {}
  }

  reply(filter.found(lines), " undecoded={lines.count(it => it.arguments is none)}")
}

fn Filter.passes(self, line: Line) -> Bool {
  @conditions.all(it => line.arguments is some(arguments) and it.passes(arguments))
}

fn Filter.found(self, lines: [Line]) -> List<Text> {
  lines.filter(it => @passes(it)).map(it => it.text)
}

pub fn Model.list_boots(self) -> List<Text> {
  reply(@boots().map(boot => {
    build: Text = if boot.is_disputed() {
      "disputed"
    } else {
      boot.builds().first()?.name() else "unannounced"
    }

    reached = boot.datagrams.map(it => it.first + it.records.size).max() else 0
    lost = reached - Set.of(boot.records().map(it => it.0)).size
    "{boot.label()} build={build} records={boot.records().size} lost={lost}"
  }))
}

// ## What a watch shows

// It remembers each record that it has shown, and compares that with a listing after every event.
pub type Watch {
  filter: Filter,
  has_since: Bool,
  first_datagram: Int,
  // The latest, under when it arrived and its sequence number.
  marks: Map<(Int, Int), Text> = Map(),
  undisputed_boots: Set<Int> = Set(),  // Those that it has shown.
  count: Int = 0,
}

pub fn Model.make_watch(self, edit rng: Rng) -> Watch {
  var filter = make_filter(edit rng)
  if filter.selector is :no_records { filter.selector = :build(u8(0xa0 + rng.below(build_count))) }
  if rng.below(2) == 0 { filter.conditions = [] }
  has_since = rng.below(2) == 0
  Watch { filter, has_since, first_datagram: if has_since { 0 } else { @sent.size } }
}

pub fn Watch.words(self) -> Text {
  "{if @has_since { "since=1d" } else { "" }} {@filter.words()}"
}

fn Watch.refusal(self, model: Model) -> Text? {
  builds = model.uploaded.values()
    .filter(it => if @filter.selector is :build(id) { it.id == id } else { true })
  model.refusal(@filter, builds)
}

fn Watch.selected(self, model: Model) -> List<Line> {
  model.lines(@filter.selector, :by_time).filter(it => it.arrived >= @first_datagram)
}

pub fn Watch.begin(edit self, model: Model) -> List<Text> {
  if @refusal(model) is some(refusal) { return [refusal] }
  @news(model) + ["watching"]
}

pub fn Watch.news(edit self, model: Model) -> List<Text> {
  var sent = List<Text>()
  for boot in model.boots() {
    if boot.is_disputed() and @undisputed_boots.swap_remove(boot.number) {
      sent.push("disputed {boot.label()}")
    }
  }

  for line in @selected(model).filter(it => @filter.passes(it)) {
    if @marks.get((line.arrived, line.sequence)) is some(mark) {
      was_held = mark is "unannounced" | "no_dictionary"
      if not (was_held and line.mark is "ok" | "misfit" | "unknown_message") { continue }
    }

    sent.push(line.text)
    @count += 1
    @marks[(line.arrived, line.sequence)] = line.mark
    if not model.boots()[line.boot - 1].is_disputed() { @undisputed_boots.add(line.boot) }
  }

  sent
}

pub fn Watch.last_line(self, model: Model) -> Text {
  if @count == 0 and @refusal(model) is some(refusal) { return refusal }
  if @filter.conditions.is_empty() { return "OK {@count}" }
  "OK {@count} undecoded={@selected(model).count(it => it.arguments is none)}"
}

// Otherwise a change to the odds above could leave the server's test with little to look at.
test "a few days have every mark, kind of value and refusal, and filters that find something" {
  var seen = "", finds = 0
  for seed in 0..8 {
    var rng = random.new(u64(seed)), model = new_model()
    for event in make_events(edit rng) {
      model.note(event)
      seen.add(model.read().join("\n"))
      for filter in make_filters(edit rng) {
        answer = model.filtered(filter)
        if answer.size > 1 { finds += 1 } else { seen.add(answer[0]) }
      }
    }
  }

  marks = [
    "ok:", "torn:", "disputed:", "unannounced:", "no_dictionary:", "misfit:", "unknown_message:",
  ]
  values = ["park", "unknown(", "left|", "true", "[]", ", ", `\x0a`]
  expect marks.all(mark => seen.contains(mark)) and values.all(value => seen.contains(value))
  refusals = [
    "is unknown", "the index", "the operator", "the value", "earlier conditions", "condition 3",
    "1 boot has", "2 boots have",
  ]
  expect refusals.filter(refusal => not seen.contains(refusal)) == []
  expect finds >= 50
}

test "a few days have watches that repeat, tell of disputes, count and are refused at their end" {
  var seen = "", repeats = 0
  for seed in 0..8 {
    var rng = random.new(u64(seed)), model = new_model()
    var watches = List.filled_by(4, _ => model.make_watch(edit rng))
    for event in make_events(edit rng) {
      model.note(event)
      for edit watch in watches { seen.add(watch.news(model).join("\n")) }
    }

    for watch in watches {
      seen.add(watch.last_line(model))
      repeats += watch.count - watch.marks.size
    }
  }

  expect ["disputed unit=", "torn:", "ERR condition", "undecoded=1"].filter(
    it => not seen.contains(it)
  ) == []
  expect repeats >= 20
}
