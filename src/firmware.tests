// Makes up builds and their records, and says plainly how README.md and NOTES.md have each one
// read. It shares no code with the server.
import json
import random { Rng }
import ./unit

table Kind | width: Int | is_signed: Bool {
  u8       | 1          | false
  u16      | 2          | false
  u32      | 4          | false
  u64      | 8          | false
  i8       | 1          | true
  i16      | 2          | true
  i32      | 4          | true
  i64      | 8          | true
  f32      | 4          | false
  f64      | 8          | false
  bool     | 1          | false
  char     | 1          | false
  gear     | 1          | true
  lamps    | 2          | false
}

type Shape = single | fixed(Int) | counted
pub type Declared { kind: Kind, shape: Shape }

pub fn Declared.is_text(self) -> Bool { @kind is :char }

pub fn Declared.has_index(self, index: Int) -> Bool {
  match @shape {
    :single => false
    :fixed(count) => index < count and not @is_text()
    :counted => not @is_text()
  }
}

pub fn Declared.has_name(self, word: Str) -> Bool {
  match @kind {
    :bool => word is "false" | "true"
    :gear => word is "reverse" | "park" | "drive"
    :lamps => word is "left" | "right" | "fog"
    else => false
  }
}

// Every build uses the same message numbers and type names, each with a meaning of its own.
// Messages are numbered from 0, and their arguments are named x0, x1 and so on.
pub type Firmware {
  pub id: u8,
  pub messages: List<List<Declared>>,
  gears: List<Text>,
  lamps: List<Text>,
}

const gear_values = [-1, 0, 1]
const lamp_bits = [0, 1, 15]

// No two of these make a longer UTF-8 character.
const likely_bytes: List<u8> = [0, 0, 1, 1, 2, 3, 'a', '\\', '\n', 0x7f, 0x80, 0xff]

pub fn pick<T: Copy>(edit rng: Rng, choices: [T]) -> T { choices[rng.below(choices.size)] }

pub fn make(edit rng: Rng, id: u8) -> Firmware {
  var gears: List<Text> = ["reverse", "park", "drive"], lamps: List<Text> = ["left", "right", "fog"]
  rng.shuffle(edit gears)
  rng.shuffle(edit lamps)
  messages = List.filled_by(3, _ => List.filled_by(rng.below(4), _ => Declared {
    kind: if rng.below(3) == 0 {
      pick(edit rng, [Kind.gear, :lamps, :char])
    } else {
      pick(edit rng, Kind.all)
    },
    shape: pick(edit rng, [Shape.single, :single, :single, :fixed(1), :fixed(3), :counted]),
  }))

  Firmware { id, messages, gears, lamps }
}

pub fn Firmware.name(self) -> Text { @id.hex(2) }

// ## What its build machine uploads

pub fn Firmware.dictionary(self) -> Text {
  messages = List.filled_by(@messages.size, number => {
    declared = @messages[number]
    text = @wording(number, List.filled_by(declared.size, i => declaration(i, declared[i])))
    json.object().put("number", number).put("text", text).finish()
  })

  `{"build":"`
    + @name()
    + `","enums":{"gear":`
    + named_type("i8", @gears, gear_values)
    + `},"flags":{"lamps":`
    + named_type("u16", @lamps, lamp_bits)
    + `},"messages":[`
    + messages.join(",")
    + "]}"
}

fn Firmware.wording(self, number: Int, arguments: [Text]) -> Text {
  "Build {@name()} says {number}: {arguments.join(" and ")}."
}

fn declaration(index: Int, declared: Declared) -> Text {
  brackets = match declared.shape {
    :single => ""
    :fixed(count) => "[{count}]"
    :counted => "[]"
  }

  "\{x{index}:{declared.kind.name}{brackets}}"
}

fn named_type(base: Str, names: [Text], numbers: [Int]) -> Text {
  members = List.filled_by(names.size, i => "\"{names[i]}\":{numbers[i]}")
  "\{\"base\":\"{base}\",\"names\":\{{members.join(",")}}}"
}

// ## What its units send

// Most fit. Some have a byte too few or too many, or a number that the build doesn't have.
pub fn Firmware.make_record(self, edit rng: Rng) -> List<u8> {
  number = rng.below(@messages.size)
  var bytes = List<u8>()
  for declared in @messages[number] {
    count = match declared.shape {
      :single => 1
      :fixed(count) => count
      :counted => rng.below(4)
    }

    if declared.shape is :counted { bytes.push(u8(count)) }
    for _ in 0..count * declared.kind.width { bytes.push(pick(edit rng, likely_bytes)) }
  }

  match rng.below(15) {
    0 => unit.record(u16(number), bytes + [0])
    1 => unit.record(u16(number), bytes.first_items(max(bytes.size - 1, 0)))
    2 => unit.record(u16(256 + number), bytes)
    else => unit.record(u16(number), bytes)
  }
}

// ## What an engineer reads

// A whole text is one item, and so is each part of any other array.
pub data Item { shown: Text, number: F64? = none }
pub data Argument { declared: Declared, items: List<Item> }
pub type Reading = ok(text: Text, arguments: List<Argument>) | misfit | unknown_message

// The record has to be whole.
pub fn Firmware.read(self, record: [u8]) -> Reading {
  number = Int(record[0]) + 256 * Int(record[1])
  message = @messages.get(number) else return :unknown_message
  var rest = record[3..], shown = List<Text>(), arguments = List<Argument>()
  for declared in message {
    count = match declared.shape {
      :single => 1
      :fixed(count) => count
      :counted => Int(rest.first() else return :misfit)
    }

    start = if declared.shape is :counted { 1 } else { 0 }
    end = start + count * declared.kind.width
    bytes = rest.slice(start, end) else return :misfit
    rest = rest[end..]

    items = @items(declared, bytes)
    joined = items.map(item => item.shown).join(", ")
    shown.push(
      if declared.shape is :single or declared.kind is :char { joined } else { "[{joined}]" }
    )
    arguments.push(Argument { declared, items })
  }

  if rest.is_empty() { :ok(@wording(number, shown), arguments) } else { :misfit }
}

fn Firmware.items(self, declared: Declared, bytes: [u8]) -> List<Item> {
  if declared.kind is not :char {
    return bytes.chunks(declared.kind.width).map(chunk => @item(declared.kind, chunk))
  }

  var text = copy bytes
  while declared.shape is :fixed(_) and text.last() == 0 { _ = text.pop() }
  [Item { shown: text.map(escaped).join("") }]
}

fn escaped(byte: u8) -> Text {
  if byte == '\\' { `\\` } else if ' ' <= byte <= '~' { "{Char(byte)}" } else { "\\x{byte.hex(2)}" }
}

fn Firmware.item(self, kind: Kind, bytes: [u8]) -> Item {
  var number = i128(if kind.is_signed and bytes[bytes.size - 1] >= 0x80 { -1 } else { 0 })
  for _, byte in reverse bytes { number = number * 256 + byte }

  if kind is :f32 {
    float = F32.from_bits(u32(number))
    return Item { shown: if number == 0x8000_0000 { "-0" } else { "{float}" }, number: F64(float) }
  }

  if kind is :f64 {
    float = F64.from_bits(u64(number))
    return Item { shown: if number == i128(1) << 63 { "-0" } else { "{float}" }, number: float }
  }

  shown: Text = match kind {
    :bool => choice(number, ["false", "true"], [0, 1])
    :gear => choice(number, @gears, gear_values)
    :lamps => @lit_lamps(Int(number))
    else => "{number}"
  }

  Item { shown, number: F64(number) }
}

fn choice(number: i128, names: [Text], values: [Int]) -> Text {
  if values.find(Int(number)) is some(at) { names[at] } else { "unknown({number})" }
}

fn Firmware.lit_lamps(self, bits: Int) -> Text {
  var parts = List<Text>(), unnamed = bits
  for at, bit in lamp_bits {
    if (bits >> bit) % 2 == 1 {
      parts.push(@lamps[at])
      unnamed -= 1 << bit
    }
  }

  if unnamed > 0 { parts.push("0x{unnamed.hex(1)}") }
  if parts.is_empty() { "0" } else { parts.join("|") }
}
