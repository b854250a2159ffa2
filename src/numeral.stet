// Reads a number in a condition. It may have a sign, a fraction and an exponent, or be in hex.
import decimal

// A word that's spelled as a number, however large.
pub data Numeral {
  is_integer: Bool,  // It has no point and no exponent.
  value: Number?,    // It's none beyond the range of an f64, or in hex of an i128.
}

// A number as each type of argument sees it.
pub data Number {
  exact: Exact,
  single: F64,  // The nearest f32, or the number itself if it's too large for one.
  double: F64,
}

// All that an integer can tell of a number.
pub data Exact { floor: i128, has_fraction: Bool = false }

pub fn parse(word: Str) -> Numeral? {
  unsigned = word.strip_prefix("-") else word.trim_prefix("+")
  if (unsigned.strip_prefix("0x") else unsigned.strip_prefix("0X")) is some(digits) {
    if not is_digits(digits, 16) { return none }
    return Numeral { is_integer: true, value: hex_value(digits, word.starts_with("-")) }
  }

  written = try decimal.split(word)
  Numeral { is_integer: is_digits(unsigned, 10), value: decimal_value(word, written) }
}

fn is_digits(text: Str, radix: Int) -> Bool {
  not text.is_empty() and text.bytes.all(digit => digit.to_digit(radix) is not none)
}

fn hex_value(digits: Str, is_negative: Bool) -> Number? {
  var whole = i128(0)
  for digit in digits.bytes { whole = (try whole.checked_mul(16)) + try digit.to_digit(16) }

  if is_negative { whole = -whole }
  Number { exact: Exact { floor: whole }, single: F32(whole), double: F64(whole) }
}

fn decimal_value(word: Str, written: decimal.Written) -> Number? {
  double = try word.to_float()
  Number {
    exact: exact_value(written),
    single: word.to_f32().map(it => F64(it)) else double,
    double,
  }
}

// No integer argument has more digits than this, so one more shows that a number is beyond them.
const max_integer_digits = 20

fn exact_value(number: decimal.Written) -> Exact {
  (digits, exponent) = number.significant()
  var whole = i128(0)
  for at in 0..min(digits.size + exponent, max_integer_digits + 1) {
    whole = 10 * whole + if at < digits.size { digits[at] - '0' } else { 0 }
  }

  has_fraction = exponent < 0
  floor = if not number.is_negative { whole } else if has_fraction { -whole - 1 } else { -whole }
  Exact { floor, has_fraction }
}
