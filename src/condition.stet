// A test of one of a record's arguments, such as `speed > 100` or `lamps has fog`.
import ./dictionary { Dictionary, Field, Name }
import ./expansion { Argument }
import ./numeral { Exact, Numeral }
import ./printable
import ./value { Value }

// `index` picks one item of an array.
pub data Condition { name: Name, index: Int?, operator: Operator, operand: Operand }

pub table Operator | symbol: Str | needs_number: Bool {
  equal            | "="         | false
  unequal          | "!="        | false
  less             | "<"         | true
  at_most          | "<="        | true
  greater          | ">"         | true
  at_least         | ">="        | true
  has              | "has"       | false
}

// One name may have different types in different messages, so this keeps each way to read the word.
pub data Operand {
  word: Text,
  text: List<u8>,
  flags: List<Flag>,
  numeral: Numeral?,
  is_unnamed_value: Bool,  // It's written as in unknown(7).
}

// One part of a word such as left|0x8. A number such as 1.5 or -1 stands for no bits.
pub type Flag = name(Text) | mask(u64) | other_number

// ## Parsing

pub data InvalidCondition { why: Text }

pub fn parse(subject: Str, symbol: Str, word: Str) -> Condition fails InvalidCondition {
  (name, index) = parse_subject(subject)
    else fail InvalidCondition { why: "a condition begins with a name, as in speed or cells[0]" }
  operator = Operator.all.first_where(it => it.symbol == symbol) else fail InvalidCondition {
    why: "an operator is one of {Operator.all.map(it => it.symbol).join(" ")}",
  }

  operand = parse_operand(word)

  // A number such as 1e400 suits any argument, and equals none. But it has no value to order by.
  if operator.needs_number and operand.numeral?.value is none {
    fail InvalidCondition { why: "{operator.symbol} needs a number" }
  }

  Condition { name, index, operator, operand }
}

fn parse_subject(subject: Str) -> (Name, Int?)? {
  (word, after_bracket) = subject.cut('[')
  name = try Name.of(word)
  rest = after_bracket else return (name, none)
  (name, try (try rest.strip_suffix("]")).parse_digits(10))
}

fn parse_operand(word: Str) -> Operand {
  Operand {
    word,
    text: printable.unescape(word),
    flags: word.split('|').map(part => parse_flag(part)),
    numeral: numeral.parse(word),
    is_unnamed_value: is_unnamed_value(word),
  }
}

fn parse_flag(word: Str) -> Flag {
  parsed = numeral.parse(word) else return :name(word)
  if parsed.is_integer
      and parsed.value is some(number)
      and u64.of(number.exact.floor) is some(mask) {
    return :mask(mask)
  }

  :other_number
}

fn is_unnamed_value(word: Str) -> Bool {
  inside = word.strip_prefix("unknown(")?.strip_suffix(")") else return false
  numeral.parse(inside)?.is_integer else false
}

// ## Fitting a declared argument

// The part of a condition that a message can't take. A later one is a closer miss.
pub type Mismatch = name | index | operator | value

// `has_name` says whether one of `own`'s enumerations or sets of flags has a word among its names.
pub fn Condition.mismatch(
  self,
  own: Dictionary,
  field: Field,
  has_name: fn(Name, Str) -> Bool,
) -> Mismatch? {
  if @index is some(index) and not has_item(field, index) { return :index }
  if field.scalar is :char and @operator.needs_number { return :operator }
  if @operand.suits(own, field, has_name) { none } else { :value }
}

fn has_item(field: Field, index: Int) -> Bool {
  field.scalar is not :char and match field.count {
    :one => false
    :fixed(size) => index < size
    :counted => true
  }
}

fn Operand.suits(self, own: Dictionary, field: Field, has_name: fn(Name, Str) -> Bool) -> Bool {
  if @numeral is not none { return true }
  if field.named is some(named) {
    return match own.named_type(named).kind {
      :enumeration => has_name(named, @word) or @is_unnamed_value
      :flags => @flags.all(flag => if flag is :name(name) { has_name(named, name) } else { true })
    }
  }

  match field.scalar.kind {
    :unsigned | :signed => false
    :single | :double => @word is "NaN" | "Infinity" | "-Infinity"
    :truth => @word is "false" | "true" or @is_unnamed_value
    :character => true
  }
}

// ## Testing

// It's false for a record that has no such argument, even with `!=`.
pub fn Condition.holds(self, arguments: [Argument]) -> Bool {
  argument = arguments.first_where(it => it.name == @name) else return false
  index = @index else return @holds_of(argument.value)
  argument.value is :array(items) and items.get(index) is some(item) and @holds_of(item)
}

// An array passes if any of its items does, except that `!=` is always the opposite of `=`.
fn Condition.holds_of(self, found: Value) -> Bool {
  if found is :array(items) {
    if @operator is :unequal { return items.all(item => @holds_of(item)) }
    return items.any(item => @holds_of(item))
  }

  match @operator {
    :equal => is_equal(found, @operand)
    :unequal => not is_equal(found, @operand)
    :less => compare(found, @operand) is some(:below)
    :at_most => compare(found, @operand) is some(:below | :same)
    :greater => compare(found, @operand) is some(:above)
    :at_least => compare(found, @operand) is some(:above | :same)
    :has => has(found, @operand)
  }
}

fn is_equal(found: Value, operand: Operand) -> Bool {
  match found {
    :text(bytes) => bytes == operand.text
    :choice(_, _) if operand.word == found.show() => true
    :flags(bits, names, unnamed) if operand.mask_among(names, bits & ~unnamed) == bits => true
    :single(number) if not number.is_finite() => operand.word == found.show()
    :double(number) if not number.is_finite() => operand.word == found.show()
    else => compare(found, operand) is some(:same)
  }
}

fn has(found: Value, operand: Operand) -> Bool {
  match found {
    :text(bytes) => bytes.contains(operand.text)
    :flags(bits, names, unnamed) =>
      operand.mask_among(names, bits & ~unnamed) is some(mask) and (bits & mask) == mask
    else => is_equal(found, operand)
  }
}

// The bits that the operand stands for, or none if it has a name that isn't among `names`. Those
// are the names of `named_bits`, from the lowest up.
fn Operand.mask_among(self, names: [Name], named_bits: u64) -> u64? {
  var mask = u64(0)
  for flag in @flags {
    mask |= match flag {
      :mask(bits) => bits
      :name(name) => nth_bit(named_bits, try names.find_where(it => it == name))
      :other_number => return none
    }
  }

  mask
}

// Keeps just one of the bits that are set, counting from the lowest.
fn nth_bit(bits: u64, n: Int) -> u64 {
  var rest = bits
  for _ in 0..n { rest &= rest - 1 }
  rest & ~(rest - 1)
}

type Order = below | same | above

// Returns none unless both are numbers. An f32 is compared as an f32, so it equals what's shown.
fn compare(found: Value, operand: Operand) -> Order? {
  other = try operand.numeral?.value
  match found {
    :integer(number) | :choice(number, _) => compare_integer(number, other.exact)
    :flags(bits, _, _) => compare_integer(bits, other.exact)
    :single(number) => compare_floats(number, other.single)
    :double(number) => compare_floats(number, other.double)
    :text(_) | :array(_) => none
  }
}

fn compare_integer(number: i128, other: Exact) -> Order {
  if number > other.floor { return :above }
  if number < other.floor or other.has_fraction { :below } else { :same }
}

fn compare_floats(a: F64, b: F64) -> Order? {
  if a < b { :below } else if a > b { :above } else if a == b { :same } else { none }
}
