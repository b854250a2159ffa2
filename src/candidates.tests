import random
import ./dictionary { Scalar }
import ./expansion
import ./datagram { Record }
import ./firmware { pick }
import ./unit
import ./upload

fn search_of(filter: Str) -> Search {
  search.parse("WHERE {filter}".words().map(word => copy word), :read, Moment.epoch())
}

// Returns "fits", or the refusal's number and reason.
fn verdict(search: Search, dictionaries: [Dictionary]) -> Text {
  var candidates = new(search)
  for own in dictionaries { candidates.add(own) }
  candidates.refusal().map(it => "{it.number} {it.why}") else "fits"
}

fn dictionary_of(texts: [Str], build: Str = "aa") -> Dictionary {
  upload.parse(unit.dictionary(build, texts))
}

fn verdict_on(type_name: Str, filter: Str) -> Text {
  verdict(search_of(filter), [dictionary_of(["\{x:{type_name}}"])])
}

const item_types: List<Text> = Scalar.all.map(it => "{it.name}") + ["gear", "lamps"]

test "each type takes just its own kinds of value, alone or in an array" {
  huge = "9".repeat(400)
  numbers: List<Text> = ["0", "-1", "+70000", "1.5", "-0x1F", "1e999", huge, "0x{huge}"]
  unnamed: List<Text> = ["unknown(7)", "unknown(0)", "unknown(-999)", "unknown({huge})"]
  floats: List<Text> = ["NaN", "Infinity", "-Infinity"]
  flags: List<Text> = ["left", "fog|left", "left|0x8", "1|2", "left|0x{huge}"]
  mistakes: List<Text> = [
    "prak", "Park", "112km", "0x", "-", "--1", "nan", "inf", "unknown()", "unknown(1.5)",
    "unknown(7", "unknown(park)", "left|fgo", "left|", "park|drive",
  ]
  words = numbers + unnamed + floats + flags + mistakes + ["park", "true", "false"]

  item = each(item_types)
  own_words = match item {
    "char" => words
    "f32" | "f64" => numbers + floats
    "bool" => numbers + unnamed + ["true", "false"]
    "gear" => numbers + unnamed + ["park"]
    "lamps" => numbers + flags
    else => numbers
  }

  for (brackets, operator) in [("", "="), ("[2]", "!="), ("[]", "has")] {
    for word in words {
      expect verdict_on(item + brackets, "x {operator} {word}")
        == if own_words.has(word) { "fits" } else { "1 the value doesn't suit x" }
    }
  }
}

test "every type but text can be put in order" {
  item = each(item_types)
  expect verdict_on(item + each("", "[2]", "[]"), "x {each("<", "<=", ">", ">=")} 5")
    == if item == "char" { "1 the operator doesn't suit x" } else { "fits" }
}

test "an index needs an array that isn't text, and has to be below a fixed size" {
  for (type_name, index) in [("u8[3]", 0), ("u8[3]", 2), ("gear[1]", 0), ("u8[]", 300)] {
    expect verdict_on(type_name, "x[{index}] = 1") == "fits"
  }

  for (type_name, index) in [("u8[3]", 3), ("u8", 0), ("char", 0), ("char[3]", 0), ("char[]", 0)] {
    expect verdict_on(type_name, "x[{index}] = 1") == "1 the index doesn't suit x"
  }
}

test "a name is taken only by the type that has it, in the build that has it" {
  expect verdict(search_of("a = park AND b has park"), [dictionary_of([`{a:gear}{b:lamps}`])])
    == "2 the value doesn't suit b"

  renamed = upload.parse(unit.dictionary("bb", [`{a:gear}{b:u8}`]).replace("park", "parked"))
  both = [dictionary_of([`{a:gear}`]), renamed]
  expect verdict(search_of("a = parked AND b = 1"), both) == "fits"
  expect verdict(search_of("a = park AND b = 1"), both)
    == "2 b is in no message that fits the earlier conditions"
}

test "a refusal tells of the message that came closest, in any order of builds" {
  texts = [`{a:u8}{b:char}`, `{a:u8}{b:u8}{c:u8[2]}`, `{a:char}{c:u8}{d:u8}`, "Ready"]
  var builds = List.filled_by(texts.size, i => dictionary_of([texts[i]], "a{i}"))
  var rng = random.new(u64(each(0..10)))
  rng.shuffle(edit builds)
  for (filter, expected) in [
    ("a > 1 AND b > 1 AND c[1] = 1", "fits"),
    ("a > 1 AND e = 1 AND f = 1", "2 the name e is unknown"),
    ("a > 1 AND d = 1", "2 d is in no message that fits the earlier conditions"),
    ("d = 1 AND a > 1", "2 the operator doesn't suit a"),
    ("b = z AND a = 1 AND b > 1", "3 the operator doesn't suit b"),
    ("c[1] = z", "1 the value doesn't suit c"),
    ("c[2] = z", "1 the index doesn't suit c"),
  ] {
    expect verdict(search_of(filter), builds) == expected
  }
}

test "nothing is refused without a candidate, but a message with no arguments is one" {
  expect verdict(search_of("x = 1"), [dictionary_of([])]) == "fits"
  expect verdict(search_of("x = 1"), [dictionary_of(["Ready"])]) == "1 the name x is unknown"
}

// This knows nothing of what fits. Its words are the pieces of what the records show.
test "a condition with no != that finds a record is never refused" (seed: u64) {
  var rng = random.new(seed)
  build = firmware.make(edit rng, 0xaa)
  own = Frozen.of(upload.parse(build.dictionary()))
  for _ in 0..6 {
    record = Record { bytes: build.make_record(edit rng) }
    expanded = expansion.expand(:known("aa"), own, record)
    :decoded(decoded) = expanded else continue
    shown = decoded.arguments.flat_map(it => it.value.show().split_in(separators).map(w => copy w))
    for word in shown + ["", "0", "-0", "1.0", "0x1", "+1|0", "left", "-1e30", "1e30"] {
      for argument in decoded.arguments {
        subject = argument.name + pick(edit rng, ["", "", "[0]", "[2]"])
        for operator in ["=", "has", pick(edit rng, ["<", "<=", ">", ">="])] {
          search = Search {
            message: record.message(),
            conditions: [condition.parse(subject, operator, word) catch _ { continue }],
          }

          if search.judge(expanded) is :wanted { expect verdict(search, [own.value]) == "fits" }
        }
      }
    }
  }
}

const separators = ascii_set("[], ")
