// A test of one of a record's arguments, such as `speed > 100` or `lamps has fog`.
import ./dictionary { Name }
import ./expansion { Argument }
import ./value { Value }

// `index` picks one item of an array.
pub data Condition { name: Name, index: Int?, operator: Operator, operand: Operand }

pub table Operator | symbol: Str | needs_number: Bool {
  equal            | "="         | false
  unequal          | "!="        | false
  less             | "<"         | true
  at_most          | "<="        | true
  greater          | ">"         | true
  at_least         | ">="        | true
  has              | "has"       | false
}

// One name may have different types in different messages, so this keeps each way to read the word.
pub data Operand { word: Text, integer: i128?, single: F32?, double: F64? }

// ## Parsing

pub data InvalidCondition { why: Text }

pub fn parse(subject: Str, symbol: Str, word: Str) -> Condition fails InvalidCondition {
  (name, index) = parse_subject(subject)
    else fail InvalidCondition { why: "a condition begins with a name, as in speed or cells[0]" }
  operator = Operator.all.first_where(it => it.symbol == symbol) else fail InvalidCondition {
    why: "an operator is one of {Operator.all.map(it => it.symbol).join(" ")}",
  }

  operand = parse_operand(word)
  if operator.needs_number and operand.double is none {
    fail InvalidCondition { why: "{operator.symbol} needs a number" }
  }

  Condition { name, index, operator, operand }
}

fn parse_subject(subject: Str) -> (Name, Int?)? {
  (word, after_bracket) = subject.cut('[')
  name = try Name.of(word)
  rest = after_bracket else return (name, none)
  (name, try (try rest.strip_suffix("]")).parse_digits(10))
}

fn parse_operand(word: Str) -> Operand {
  integer = parse_integer(word)
  decimal = integer.map(it => "{it}") else copy word
  Operand { word, integer, single: decimal.to_f32(), double: decimal.to_float() }
}

fn parse_integer(word: Str) -> i128? {
  hex = word.strip_prefix("0x") else return i128.parse(word) catch _ { none }
  if hex.is_empty() or hex.size > 16 { return none }
  var number = i128(0)
  for digit in hex.bytes { number = number * 16 + try digit.to_digit(16) }
  number
}

// ## Testing

// It's false for a record that has no such argument, even with `!=`.
pub fn Condition.holds(self, arguments: [Argument]) -> Bool {
  argument = arguments.first_where(it => it.name == @name) else return false
  index = @index else return @holds_of(argument.value)
  argument.value is :array(items) and items.get(index) is some(item) and @holds_of(item)
}

// An array passes if any of its items does, except that `!=` is always the opposite of `=`.
fn Condition.holds_of(self, found: Value) -> Bool {
  if found is :array(items) {
    if @operator is :unequal { return items.all(item => @holds_of(item)) }
    return items.any(item => @holds_of(item))
  }

  match @operator {
    :equal => is_equal(found, @operand)
    :unequal => not is_equal(found, @operand)
    :less => compare(found, @operand) is some(:below)
    :at_most => compare(found, @operand) is some(:below | :same)
    :greater => compare(found, @operand) is some(:above)
    :at_least => compare(found, @operand) is some(:above | :same)
    :has => has(found, @operand)
  }
}

fn is_equal(found: Value, operand: Operand) -> Bool {
  match found {
    :text(bytes) => bytes == operand.word.bytes
    :choice(_, some(name)) if name == operand.word => true
    :flags(_, names, 0) if Set.of(names.map(name => "{name}")) == Set.of(flag_names(operand)) =>
      true
    :single(number) if not number.is_finite() => operand.word == found.show()
    :double(number) if not number.is_finite() => operand.word == found.show()
    else => compare(found, operand) is some(:same)
  }
}

fn has(found: Value, operand: Operand) -> Bool {
  match found {
    :text(bytes) => bytes.contains(operand.word)
    :flags(bits, names, _) => match operand.integer {
      some(number) => u64.of(number) is some(mask) and (bits & mask) == mask
      none => flag_names(operand).all(wanted => names.any(name => name == wanted))
    }
    else => is_equal(found, operand)
  }
}

fn flag_names(operand: Operand) -> List<Text> { operand.word.split('|').map(name => copy name) }

type Order = below | same | above

// Returns none unless both are numbers. An f32 is compared as an f32, so it equals what's shown.
fn compare(found: Value, operand: Operand) -> Order? {
  match found {
    :integer(number) | :choice(number, _) => compare_integer(number, operand)
    :flags(bits, _, _) => compare_integer(bits, operand)
    :single(number) => compare_floats(number, try operand.single)
    :double(number) => compare_floats(number, try operand.double)
    :text(_) | :array(_) => none
  }
}

fn compare_integer(number: i128, operand: Operand) -> Order? {
  other = operand.integer else return compare_floats(F64(number), try operand.double)
  if number < other { :below } else if number > other { :above } else { :same }
}

fn compare_floats(a: F64, b: F64) -> Order? {
  if a < b { :below } else if a > b { :above } else if a == b { :same } else { none }
}
