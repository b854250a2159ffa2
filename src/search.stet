// Which records an engineer asked for, and how that's written in a request.
import ./boot { Boot }
import ./build_id { BuildId }
import ./condition { Condition }
import ./datagram { Record }
import ./expansion { Expansion }
import ./span { Span }

pub type Command = read | undecoded | timeline | watch

// How much of each record's line is shown.
pub type Show = full | text

pub data Search {
  command: Command = :read,
  units: Set<u32> = Set(),  // It's empty if any unit will do.
  boot: Int? = none,
  build: BuildId? = none,
  message: u16? = none,
  first_sequence: Int = 0,
  span: Span = span.always,
  limit: Int? = none,
  last: Int? = none,
  conditions: List<Condition> = [],
  show: Show = :full,
}

fn Search.covers_unit(self, row: Boot) -> Bool { @units.is_empty() or @units.has(row.id.unit) }

pub fn Search.covers_boot(self, row: Boot) -> Bool {
  @covers_unit(row) and (@build is none or (row.build is :known(id) and @build == id))
}

// An announcement may yet bring a boot in.
pub fn Search.may_cover_boot(self, row: Boot) -> Bool {
  @covers_boot(row) or (@covers_unit(row) and row.build is :unannounced)
}

pub fn Search.covers_record(self, received: Moment, record: Record) -> Bool {
  @span.has(received.ms()) and (@message is none or @message == record.message())
}

// A raw record has no values, so nobody can say whether it meets a condition.
pub type Verdict = wanted | unwanted | unsearchable

pub fn Search.judge(self, expanded: Expansion) -> Verdict {
  match expanded {
    :raw(_) => if @conditions.is_empty() { :wanted } else { :unsearchable }
    :decoded(_) if @command is :undecoded => :unwanted
    :decoded(decoded) => if @conditions.all(it => it.holds(decoded.arguments)) {
      :wanted
    } else {
      :unwanted
    }
  }
}

pub data InvalidSearch { why: Text }

fn refuse(why: Str) -> never fails InvalidSearch { fail InvalidSearch { why } }

type Selector = unit | boot | build | message | from | since | until | limit | last | show

table Command.takes(self, selector: Selector) -> Bool {
  :timeline           | _     => true
  :read or :undecoded | :last => false
  :read or :undecoded | _     => true
  :watch              | :unit or :boot or :build or :message or :since or :show => true
  :watch              | _     => false
}

// Reads the words of a search such as "unit=7 limit=20 WHERE speed > 100 AND gear = drive".
pub fn parse(words: [Text], command: Command, now: Moment) -> Search fails InvalidSearch {
  var search = Search { command }, given = List<Selector>()
  selectors = Selector.all.filter(it => command.takes(it))
  for at, word in words {
    if word == "WHERE" {
      if command is :undecoded { refuse("an undecoded record has no values to test") }
      search.conditions = parse_conditions(words[at + 1..])
      break
    }

    (name, text) = word.cut('=')
    selector = selectors.first_where(it => it.name == name)
      else refuse("a selector is one of {selectors.map(it => "{it.name}=").join(" ")}")
    if given.has(selector) { refuse("{selector.name} is given twice") }
    given.push(selector)
    search.select(selector, text else refuse("{selector.name} needs a value"), now)
  }

  if given.has(:limit) and given.has(:last) { refuse("limit and last can't both be given") }
  search
}

fn parse_conditions(words: [Text]) -> List<Condition> {
  var conditions = List<Condition>(), rest = words
  while rest is [subject, symbol, word, ..] {
    conditions.push(condition.parse(subject, symbol, word) catch e { refuse(e.why) })
    if rest.size == 3 { return conditions }
    if rest[3] != "AND" { break }
    rest = rest[4..]
  }

  refuse("conditions are written as in WHERE speed > 100 AND gear = drive")
}

fn Search.select(edit self, selector: Selector, text: Str, now: Moment) {
  match selector {
    :unit => for item in text.split(',') {
      @units.add(u32(parse_number(selector, item, u32.max_value())))
    }
    :boot => @boot = parse_number(selector, text)
    :build => @build = build_id.from_text(text) else refuse("build must be 1 to 32 bytes in hex")
    :message => @message = u16(parse_number(selector, text, u16.max_value()))
    :from => @first_sequence = parse_number(selector, text)
    :since => @span.since = parse_time(selector, text, now)
    :until => @span.until = parse_time(selector, text, now)
    :limit => @limit = parse_number(selector, text)
    :last => @last = parse_number(selector, text)
    :show => @show = Show.from_name(text) else refuse("show must be full or text")
  }
}

fn parse_number(selector: Selector, text: Str, highest: Int = Int.max_value()) -> Int {
  if text.parse_digits(10) is some(number) and number <= highest { return number }
  refuse("{selector.name} must be a number from 0 to {highest}")
}

fn parse_time(selector: Selector, text: Str, now: Moment) -> Int {
  span.parse_time(text, now) else refuse(
    "{selector.name} must be a time as it's listed, or an age such as 90s, 5m, 2h or 1d"
  )
}
