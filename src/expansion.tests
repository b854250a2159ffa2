import codec
import random
import ./firmware
import ./unit
import ./upload

fn dictionary_of(build: Str, text: Str) -> Frozen<Dictionary> {
  Frozen.of(upload.parse(unit.dictionary(build, [text])))
}

fn outcome(expansion: Expansion) -> Text {
  match expansion {
    :decoded(decoded) => decoded.text
    :raw(mark) => "<{mark.name}>"
  }
}

// Expands a record of a message with this text, whose arguments are given in hex.
fn shown(text: Str, arguments: Str) -> Text {
  bytes = codec.from_hex(arguments.replace(" ", "")) else panic("the test's hex is wrong")
  outcome(expand(:known("aa"), dictionary_of("aa", text), Record { bytes: unit.record(1, bytes) }))
}

test "integers are read lowest byte first, over their whole range" {
  expect shown(`Speed {speed:u16} km/h at {slope:i8}%`, "2c01 fd") == "Speed 300 km/h at -3%"
  expect shown(`{a:u8} {b:i8} {c:i8}`, "ff 7f 80") == "255 127 -128"
  expect shown(`{a:u16} {b:i16} {c:i16}`, "ffff ff7f 0080") == "65535 32767 -32768"
  expect shown(`{a:u32} {b:i32}`, "ffffffff 00000080") == "4294967295 -2147483648"
  expect shown(`{a:u64}`, "ffffffffffffffff") == "18446744073709551615"
  expect shown(`{a:i64}`, "0000000000000080") == "-9223372036854775808"
}

test "any integer reads back as it was packed" (a: u64, b: i32, c: i16) {
  packed = concat([a.le_bytes(), u32.wrap(b).le_bytes(), u16.wrap(c).le_bytes()])
  expect shown(`{a:u64},{b:i32},{c:i16}`, codec.hex(packed)) == "{a},{b},{c}"
}

test "a float is shown with the fewest digits that give it back" {
  expect shown(`{a:f32} {b:f64}`, "cdcca841 9a9999999999b9bf") == "21.1 -0.1"
  expect shown(`{a:f32} {b:f32}`, "0000c07f 000080ff") == "NaN -Infinity"
}

// Either sign, with the least, the greatest and any other exponent and fraction. So there are
// zeros, subnormals, infinities and NaNs among them.
fn float_patterns(width: Int, fraction_bits: Int, drawn: u64) -> List<u64> {
  sign = u64(1) << (8 * width - 1)
  fraction = (u64(1) << fraction_bits) - 1
  exponent = (sign - 1) & ~fraction
  exponents = [0, exponent & drawn, exponent]
  fractions = [0, 1, fraction & drawn, fraction]
  magnitudes = exponents.flat_map(high => fractions.map(low => high | low))
  magnitudes + magnitudes.map(it => it | sign)
}

test "a float's text gives back the very bits that were sent, unless it's a NaN" (drawn: u64) {
  for bits in float_patterns(4, 23, drawn) {
    text = shown(`{a:f32}`, codec.hex(u32(bits).le_bytes()))
    read_back = text.to_f32() else F32(try text.bytes.to_inf_or_nan())
    expect read_back.bits() == F32.from_bits(u32(bits)).bits()
  }

  for bits in float_patterns(8, 52, drawn) {
    text = shown(`{a:f64}`, codec.hex(bits.le_bytes()))
    read_back = text.to_float() else try text.bytes.to_inf_or_nan()
    expect read_back.bits() == F64.from_bits(bits).bits()
  }
}

test "an enumeration or a bool is shown by name, or by number if it has none" {
  expect shown(`{a:gear} {b:gear} {c:gear}`, "ff 01 fe") == "reverse drive unknown(-2)"
  expect shown(`{a:bool} {b:bool} {c:bool}`, "00 01 02") == "false true unknown(2)"
}

test "an enumeration of any base can name just the values that the base has" (bits: u64) {
  for width in [1, 2, 4, 8] {
    count = i128(1) << (8 * width)
    for (base, lowest) in [("u{8 * width}", i128(0)), ("i{8 * width}", -count / 2)] {
      for number in [lowest, lowest + count - 1, lowest + bits % count] {
        own = try naming(base, number)
        expect shown_by(own, width, number) == "named"
        other = lowest + (number - lowest + count / 2) % count
        expect shown_by(own, width, other) == "unknown({other})"
      }

      expect naming(base, lowest - 1) is none and naming(base, lowest + count) is none
    }
  }
}

// A dictionary whose one enumeration has a name for this number, or none if that's refused.
fn naming(base: Str, number: i128) -> Dictionary? {
  source = `{"build":"aa","messages":[{"number":1,"text":"{x:e}"}],"enums":{"e":`
    + "\{\"base\":\"{base}\",\"names\":\{\"named\":{number}}}}}"
  upload.parse(source) catch _ { none }
}

fn shown_by(own: Dictionary, width: Int, number: i128) -> Text {
  outcome(decode(own, Record { bytes: unit.record(1, u64.wrap(number).le_bytes()[..width]) }))
}

test "flags are shown from the lowest bit, and a bit with no name isn't hidden" {
  expect shown(`{a:lamps} {b:lamps}`, "0380 0000") == "left|right|fog 0"
  expect shown(`{a:lamps} {b:lamps}`, "4201 0400") == "right|0x140 0x4"
}

test "an array has a fixed size, or begins with its count" {
  expect shown(`{a:i16[2]} {b:u8}`, "ffff 0200 07") == "[-1, 2] 7"
  expect shown(`{a:gear[]} {b:lamps[]} {c:u32[]}`, "02 00ff 01 0300 00")
    == "[park, reverse] [left|right] []"
  expect shown(`{a:u16[2]}`, each("0100", "010002", "0100020003")) == "<misfit>"
  expect shown(`{a:u16[]}`, each("", "01", "0101", "00ff", "020100", "ff0100")) == "<misfit>"
}

test "an array of char is text, and a fixed one may be padded with zeros" {
  expect shown(`{a:char[]}/{b:char[4]}/{c:char}`, "03 c2b043 61620000 7a") == "°C/ab/z"
  expect shown(`{a:char[]}/{b:char[3]}/{c:char[2]}`, "02 6100 610062 0000") == `a\x00/a\x00b/`
}

test "whatever a unit sends, the text is printable" (bytes: List<u8>) {
  sent = bytes.first_items(254)
  text = shown(`{a:char[]}`, codec.hex(concat([[u8(sent.size)], sent])))
  expect text != "<misfit>" or sent == "<misfit>"
  expect text.chars.all(c => not (Int(c) is 0..=0x1f | 0x7f..=0x9f))
}

test "a byte too few or too many is a misfit" {
  expect shown(`{a:u16} {b:u8}`, each("", "01", "0102", "01020304")) == "<misfit>"
  expect shown("Ready", "00") == "<misfit>"
  expect shown("Ready", "") == "Ready"
}

test "a record of any mix of types reads as a plain model says, even if another build made it" (
  seed: u64,
) {
  var rng = random.new(seed)
  builds = [firmware.make(edit rng, 0xa0), firmware.make(edit rng, 0xa1)]
  loaded = builds.map(each => Frozen.of(upload.parse(each.dictionary())))
  for _ in 0..10 {
    bytes = builds[0].make_record(edit rng)
    for index, own in builds {
      expected = match own.read(bytes) {
        :ok(text, _) => text
        :misfit => "<misfit>"
        :unknown_message => "<unknown_message>"
      }

      expect outcome(expand(:known(own.name()), loaded[index], Record { bytes })) == expected
    }
  }
}

test "only the dictionary of the boot's own build is used" {
  (door, brake) = (dictionary_of("aa", "Door open"), dictionary_of("bb", "Brake fault"))
  record = Record { bytes: unit.record(1) }
  expect outcome(expand(:known("aa"), door, record)) == "Door open"
  expect outcome(expand(:known("bb"), brake, record)) == "Brake fault"
  expect outcome(expand(:known("aa"), brake, record)) == "<no_dictionary>"

  loaded = each(door, brake)
  expect outcome(expand(:known("aabb"), loaded, record)) == "<no_dictionary>"
  expect outcome(expand(:unannounced, loaded, record)) == "<unannounced>"
  expect outcome(expand(:disputed, loaded, record)) == "<disputed>"
  expect outcome(expand(:known("aa"), door, Record { bytes: unit.record(2) }))
    == "<unknown_message>"
}

test "a torn record isn't decoded, even if what's left of it would fit" {
  record = Record { bytes: unit.record(1, [5, 6])[..4] }
  expect outcome(expand(:known("aa"), dictionary_of("aa", `{a:u8}`), record)) == "<torn>"
}
