import random { Rng }
import ./dictionary { Dictionary, Field, Scalar }
import ./firmware { pick }
import ./unit
import ./upload

fn passes(found: Value, line: Str) -> Bool {
  [subject, symbol, word] = line.words().list()[..] else panic("a condition has three words")
  parse(subject, symbol, word).holds([Argument { name: "x", value: found }])
}

// Checks conditions that should hold, and ones that shouldn't.
fn check(found: Value, yes: [Str], no: [Str]) {
  expect yes.filter(line => not passes(found, line)) == []
  expect no.filter(line => passes(found, line)) == []
}

test "integers compare as numbers do" (a: Int, b: Int) {
  found = Value.integer(a)
  expect passes(found, "x = {b}") == (a == b) and passes(found, "x != {b}") == (a != b)
  expect passes(found, "x < {b}") == (a < b) and passes(found, "x <= {b}") == (a <= b)
  expect passes(found, "x > {b}") == (a > b) and passes(found, "x >= {b}") == (a >= b)
  check(found, ["x = {a}", "x <= {a}", "x >= {a}"], ["x < {a}", "x > {a}", "x != {a}"])
}

test "an integer is exact in all 64 bits, and may be compared with hex or a fraction" {
  check(
    :integer(u64.max_value()),
    ["x = 0xffffffffffffffff", "x > 18446744073709551614"],
    ["x = 18446744073709551614", "x = -1"],
  )
  check(:integer(2), ["x > 1.5", "x = 2.0", "x = 0x2"], ["x > 2.5", "x = two", "x = 0x"])
}

test "hex may have a sign, capitals and leading zeros" {
  check(:integer(-16), ["x = -0x10"], ["x != -0x10"])
  check(:integer(31), ["x = 0X1F", "x = 0x0000000000000001f"], ["x != 0X1F"])
}

test "hex stands for the nearest float, and has no order beyond the range of an i128" {
  check(:single(F32.from_bits(0x5d80_0001)), ["x = 0x1000001000000001"], ["x = 0x1000001000000000"])
  check(:double(1e38), ["x < 0x7{"f".repeat(31)}"], [])
  expect parse("x", "<", "0x8{"0".repeat(31)}") fails InvalidCondition { why: "< needs a number" }
}

test "an f32 is less than a number that's too large for one" {
  check(:single(21.5), ["x < 1e39", "x > -1e39"], ["x >= 1e39"])
  check(:single(F32.infinity()), ["x > 1e39"], ["x = 1e39"])
}

test "a float equals the number that's shown for it" {
  check(:single(21.1), ["x = 21.1", "x >= 21.1", "x > 21"], ["x > 21.1", "x < 21.1"])
  check(:double(-0.1), ["x = -0.1", "x < 0"], ["x != -0.1"])
  check(:single(F32.nan()), ["x = NaN", "x != 0"], ["x < 0", "x >= 0", "x = 0"])
  check(:double(F64.infinity()), ["x = Infinity", "x > 1e308"], ["x = NaN"])
}

test "the two zeros are equal, and neither is below the other" {
  zeros: List<Value> = [:single(0.0), :single(-0.0), :double(0.0), :double(-0.0)]
  expect zeros.map(it => it.show()) == ["0", "-0", "0", "-0"]
  for found in zeros {
    check_order(found, each("0", "-0", "0.0", "-0.0"), is_below: false, is_above: false)
  }
}

test "an enumeration is matched by name or by number" {
  check(
    :choice(-1, "reverse"),
    ["x = reverse", "x = -1", "x != park", "x < 0"],
    ["x = park", "x != reverse"],
  )
  check(:choice(9, none), ["x = 9", "x != park"], ["x = park"])
}

test "flags are matched in any order, by name or by mask" {
  check(
    :flags(3, ["left", "right"], 0),
    ["x has left", "x has right|left", "x = right|left", "x = 3", "x has 0x2"],
    ["x has fog", "x has left|fog", "x = left", "x has 0x6", "x has lef"],
  )
  check(:flags(5, ["left"], 4), ["x has left", "x has 4", "x != left"], ["x = left"])
  check(
    :flags(0xb, ["left", "right"], 8),
    ["x = 8|right|left", "x = right|0x9", "x has right|8"],
    ["x = left|8", "x = left|right|0xc", "x has left|4"],
  )
  check(:flags(0, [], 0), ["x = 0"], ["x has left", "x has 0.0", "x = 0|-1"])
}

test "text is matched whole or in part, and never as a number" {
  check(:text("007"), ["x = 007", "x has 07", "x != 7"], ["x = 7", "x > 1", "x has 70"])
}

test "an array passes if any item does, and an index picks one" {
  check(
    :array([:integer(5), :integer(9)]),
    ["x has 9", "x > 8", "x < 6", "x != 7", "x[0] = 5", "x[1] != 5"],
    ["x has 7", "x > 9", "x != 5", "x[0] = 9", "x[2] != 0"],
  )
  check(:array([]), ["x != 0"], ["x = 0", "x[0] = 0"])
}

test "a condition on an argument that isn't there is false" {
  check(:integer(1), [], ["y = 1", "y != 1", "x[0] = 1"])
}

// ## Values as they're shown

// These can make up an escape, a character of two bytes, a NaN and an infinity.
const awkward_bytes: List<u8> = [0, 0, 1, 2, 9, '\n', '\\', 'x', '0', 'a', 0x7f, 0x80, 0xc2, 0xff]

fn draw_value(edit rng: Rng, own: Dictionary, field: Field) -> Value {
  items = if field.count is :one { 1 } else { rng.below(6) }
  bytes = List.filled_by(items * field.scalar.width, _ => pick(edit rng, awkward_bytes))
  value.read(own, field, bytes)
}

test "a value of any type equals what's shown for it, and not what's shown for another" (
  seed: u64,
) {
  var rng = random.new(seed)
  types = Scalar.all.map(it => "{it.name}") + ["gear", "lamps", "char[]", "char[5]"]
  texts = types.map(it => "\{x:{it}}")
  own = upload.parse(unit.dictionary("aa", texts.map(it => it[..])))
  for _, message in own.messages {
    values = List.filled_by(8, _ => draw_value(edit rng, own, message.fields[0]))
    for found in values {
      arguments = [Argument { name: "x", value: found }]
      expect parse("x", "has", found.show()).holds(arguments)
      for word in values.map(other => other.show()) {
        are_zeros =
          found is :single(_) | :double(_) and [word, found.show()].all(it => it is "0" | "-0")
        is_same = word == found.show() or are_zeros
        expect parse("x", "=", word).holds(arguments) == is_same
        expect parse("x", "!=", word).holds(arguments) == not is_same
      }
    }
  }
}

// ## Numbers, however they're written

fn spellings(number: Int) -> List<Text> {
  sign = if number < 0 { "-" } else { "+" }
  hex = u64(i128(number).abs()).hex(1)
  ["{number}", "{sign}0x{hex}", "{sign}0X{hex.upper_ascii()}", "{sign}0x{"0".repeat(40)}{hex}"]
}

fn numeric_values(number: i16) -> List<Value> {
  values: List<Value> = [
    :integer(number),
    :choice(number, none),
    :single(F32(number)),
    :double(F64(number)),
  ]

  if u64.of(number) is some(bits) { values + [:flags(bits, [], bits)] } else { values }
}

fn check_order(found: Value, word: Str, is_below: Bool, is_above: Bool) {
  is_same = not is_below and not is_above
  expect passes(found, "x = {word}") == is_same and passes(found, "x != {word}") == not is_same
  expect passes(found, "x < {word}") == is_below and passes(found, "x >= {word}") == not is_below
  expect passes(found, "x > {word}") == is_above and passes(found, "x <= {word}") == not is_above
}

test "every type of number compares rightly with any spelling, of any size" (a: i16, b: Int) {
  for found in numeric_values(a) {
    for other in [Int(a), b] {
      for word in spellings(other) { check_order(found, word, a < other, a > other) }
    }

    for large in ["1e19", "1e38", "1e39", "1e308", "0x10000000000000000"] {
      check_order(found, large, is_below: true, is_above: false)
      check_order(found, "-{large}", is_below: false, is_above: true)
    }
  }
}

// Writes `digits` divided by 10 to the power of `places`, with the point anywhere at all.
fn spell_decimal(edit rng: Rng, is_negative: Bool, digits: Str, places: Int) -> Text {
  padding = rng.below(30)
  all = "0".repeat(rng.below(30)) + digits + "0".repeat(padding)
  after_point = if rng.below(2) == 0 {
    min(places + padding, all.size)
  } else {
    rng.below(all.size + 1)
  }

  exponent = after_point - places - padding
  sign = if is_negative { "-" } else { pick(edit rng, ["", "+"]) }
  point = if after_point > 0 { "." } else { pick(edit rng, ["", "."]) }
  ending = if exponent == 0 {
    pick<Text>(edit rng, ["", "e0"])
  } else {
    pick<Text>(edit rng, ["e{exponent}", "E{exponent}"])
  }

  "{sign}{all[..all.size - after_point]}{point}{all[all.size - after_point..]}{ending}"
}

fn integer_values(number: i128) -> List<Value> {
  values: List<Value> = [:integer(number), :array([:integer(number)]), :choice(number, none)]
  if u64.of(number) is some(bits) { values + [:flags(bits, [], bits)] } else { values }
}

test "an integer of any size is compared exactly with the numbers nearest to it" (seed: u64) {
  var rng = random.new(seed)
  size = pick(edit rng, [i128(0), 1 << 24, 1 << 53, 1 << 63, (1 << 64) - 4, rng.below(1 << 62)])
  number = pick(edit rng, [size, -min(size, 1 << 63)]) + rng.below(4)
  places = rng.below(19)
  one = i128(Int(10).pow(places))
  for offset in [-one, -1, 0, 1, one] {
    other = number * one + offset
    word = spell_decimal(edit rng, other < 0, "{other.abs()}", places)
    for found in integer_values(number) { check_order(found, word, offset > 0, offset < 0) }
  }
}

test "so it is with a number that's too small, too long or too large for a float" {
  nines = "9".repeat(400)
  for found in integer_values(0) {
    for tiny in ["1e-400", "1e-{nines}", "0.{"0".repeat(400)}1"] {
      check_order(found, tiny, is_below: true, is_above: false)
      check_order(found, "-{tiny}", is_below: false, is_above: true)
    }

    for zero in ["-0.0", "0e{nines}", "0e-{nines}"] { check_order(found, zero, false, false) }
    check(found, ["x != 1e400", "x != -1e{nines}"], ["x = 1e400", "x = -1e{nines}"])
  }

  for found in integer_values(1) {
    check_order(found, "0.{nines}", is_below: false, is_above: true)
  }

  expect parse("x", "<", "1e400") fails InvalidCondition { why: "< needs a number" }
}
