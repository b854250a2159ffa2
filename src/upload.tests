fn with_text(text: Str) -> Text {
  `{"build":"AB12","messages":[{"number":7,"text":` + json.quote(text) + "}]}"
}

fn refusal(source: Str) -> Text {
  _ = parse(source) catch e { return e.why }
  "accepted"
}

test "a text is split into its wording and its arguments" {
  parsed = parse(with_text(`{{Speed}} is {speed:u16} km/h at {slope:i8}°`))
  expect parsed.build == "ab12"
  expect parsed.messages.get(7) == Message {
    fields: [
      Field { lead: `{Speed} is `, name: "speed", scalar: :u16 },
      Field { lead: " km/h at ", name: "slope", scalar: :i8 },
    ],
    ending: "°",
  }
}

test "a mistake in a text is reported with its message's number" {
  (text, why) = each(
    (`{a:u8`, "a brace has no partner"),
    (`a}`, "a brace has no partner"),
    (`{a}`, `an argument is written {name:type}`),
    (`{1st:u8}`, "a name must be a C identifier of at most 128 characters"),
    (`{a:u24}`, "the type of a is unknown"),
    (`{a:u8[0]}`, "the size of a must be [] or from [1] to [255]"),
    (`{a:u8[256]}`, "the size of a must be [] or from [1] to [255]"),
    (`{a:u8[2][2]}`, "the size of a must be [] or from [1] to [255]"),
    (`{a:u8} {a:u8}`, "two arguments are named a"),
    ("one\ntwo", "the text has a control character"),
    ("one\rtwo", "the text has a control character"),
    ("\u{1b}[2J", "the text has a control character"),
  )
  expect refusal(with_text(text)) == "message 7: {why}"
}

test "a text has a generous limit" {
  expect refusal(with_text("a".repeat(4096))) == "accepted"
  expect refusal(with_text("a".repeat(4097))) == "message 7: the text is over 4096 bytes"
}

test "a number can't have two meanings" {
  source = `{"build":"ab","messages":[{"number":1,"text":"a"},{"number":1,"text":"b"}]}`
  expect refusal(source) == "message 1 is declared twice"
}

test "a dictionary has to name its build, and have only known members" {
  expect refusal(`{"build":"v1.2","messages":[]}`) == "the build must be 1 to 32 bytes in hex"
  expect refusal(`{"messages":[]}`).contains("build")
  expect refusal(`{"build":"ab","messages":[],"mesages":[]}`).contains("mesages")
  expect refusal(`{"build":"ab","messages":[{"number":65536,"text":""}]}`).contains("number")
}

test "a mistake in an enumeration or in flags is refused" {
  (types, why) = each(
    (`"enums":{"e":{"base":"u8","names":{"a":256}}}`, "type e: a must be from 0 to 255"),
    (`"enums":{"e":{"base":"i8","names":{"a":-129}}}`, "type e: a must be from -128 to 127"),
    (`"enums":{"e":{"base":"u8","names":{"a":1,"b":1}}}`, "type e: 1 has two names"),
    (`"enums":{"e":{"base":"u8","names":{"a":"1"}}}`, "type e: a must be an integer"),
    (`"enums":{"e":{"base":"u8","names":{"a":1.5}}}`, "type e: a must be an integer"),
    (`"enums":{"e":{"base":"f32","names":{}}}`, "type e: its base can't be f32"),
    (`"enums":{"u8":{"base":"u8","names":{}}}`, "there's already a type named u8"),
    (`"flags":{"f":{"base":"u16","names":{"a":16}}}`, "type f: a must be from 0 to 15"),
    (`"flags":{"f":{"base":"i8","names":{}}}`, "type f: its base can't be i8"),
    (
      `"flags":{"f":{"base":"u8","names":{"a\nb":0}}}`,
      "type f: a name must be a C identifier of at most 128 characters",
    ),
    (
      `"enums":{"t":{"base":"u8","names":{}}},"flags":{"t":{"base":"u8","names":{}}}`,
      "there's already a type named t",
    ),
  )
  expect refusal(`{"build":"ab","messages":[],` + types + "}") == why
}

test "a refusal is one line, whatever the upload has in it" {
  source =
    each(`{"x\nOK":1}`, `{"enums":{"x\nOK":1}}`, `{"enums":{"e":{"base":"x\nOK"}}}`, "\n\u{1b}")
  expect refusal(source).bytes.all(byte => byte >= ' ')
}

test "no text makes the reader panic" (pieces: List<u8>) {
  words = ["\{", "}", "a", ":", "u8", "é", "[", "]", "2", " "]
  _ = refusal(with_text(pieces.map(piece => words[piece % 10]).join("")))
}

test "an enumeration can name the highest u64" {
  types = `"enums":{"e":{"base":"u64","names":{"invalid": 18446744073709551615 }}}`
  expect refusal(`{"build":"ab","messages":[],` + types + "}") == "accepted"
}
