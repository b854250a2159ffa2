import ./span { Span }

const now = Moment.from_seconds(100)

fn parsed(line: Str, command: Command = :read) -> Search {
  parse(line.words().map(word => copy word), command, now)
}

fn refusal(line: Str, command: Command = :read) -> Text {
  _ = parsed(line, command) catch e { return e.why }
  "accepted"
}

test "selectors may come in any order" {
  expect parsed("limit=5 until=1s build=AB from=9 message=65535 boot=2 unit=4294967295,7 since=1m")
    == Search {
      units: Set.of([u32.max_value(), 7]),
      boot: 2,
      build: "ab",
      message: u16.max_value(),
      first_sequence: 9,
      span: Span { since: 40_000, until: 99_000 },
      limit: 5,
    }
}

test "a selector that can't be right is refused, and doesn't just find nothing" {
  expect refusal("speed=5")
    == "a selector is one of unit= boot= build= message= from= since= until= limit= show="
  expect refusal("unit=1 unit=2") == "unit is given twice"
  expect refusal("unit") == "unit needs a value"
  expect refusal("message=65536") == "message must be a number from 0 to 65535"
  expect refusal(each("unit=-1", "unit=", "unit=7,", "unit=,7", "unit=7,,8", "unit=7,4294967296"))
    == "unit must be a number from 0 to 4294967295"
  expect refusal("until=5")
    == "until must be a time as it's listed, or an age such as 90s, 5m, 2h or 1d"
  expect refusal("build=abc") == "build must be 1 to 32 bytes in hex"
}

test "only a timeline takes last, and not with a limit" {
  expect parsed("last=5", :timeline).last == 5
  expect refusal("last=5", each(:read, :undecoded))
    == "a selector is one of unit= boot= build= message= from= since= until= limit= show="
  expect refusal(each("last=1 limit=1", "limit=0 last=0 WHERE a > 1"), :timeline)
    == "limit and last can't both be given"
}

test "a watch takes no selector that would end it" {
  expect refusal(each("from=1", "until=1s", "limit=1", "last=1"), :watch)
    == "a selector is one of unit= boot= build= message= since= show="
}

test "every command takes show, as full or text, and just once" {
  command = each(Command.all)
  expect parsed("", command).show is :full and parsed("show=full", command) == parsed("", command)
  expect parsed(each("show=text unit=7", "unit=7 show=text"), command)
    == Search { ..parsed("unit=7", command), show: :text }
  expect refusal(each("show=", "show=TEXT", "show=text,full"), command)
    == "show must be full or text"
  expect refusal("show=full show=full", command) == "show is given twice"
}

test "a condition that can't be read is refused" {
  expect refusal(
    each("WHERE", "WHERE a>1", "WHERE a > 1 AND", "WHERE a > 1 OR b > 1", "WHERE a > 1 limit=2")
  ) == "conditions are written as in WHERE speed > 100 AND gear = drive"
  expect refusal("WHERE a[x] = 1") == "a condition begins with a name, as in speed or cells[0]"
  expect refusal("WHERE a == 1") == "an operator is one of = != < <= > >= has"
  expect refusal("WHERE gear > park") == "> needs a number"
}
