// Amounts of money. Each is a whole number of millionths of the table's unit, of any size, so that
// no sum or product of them is ever rounded.
import big { Integer }

pub const max_places = 6
pub const one = 10.pow(max_places)

// Keeps every ratio of two amounts within what a float can hold, for estimates and pictures.
pub const max_digits = 100

// Reads an amount such as 1200, -35.5 or 0.125. Thousands separators are refused, because "1,200"
// means different amounts in different countries.
pub fn read(text: Str) -> Integer? {
  (whole, after_point) = text.trim_prefix("-").cut('.')
  decimals = after_point else "0"
  if not is_digits(whole, max_digits) or not is_digits(decimals, max_places) { return none }
  size = try Integer.parse_decimal("{whole}{decimals.pad_end(max_places, '0')}")
  if text.starts_with("-") { size.neg() } else { size }
}

fn is_digits(text: Str, most: Int) -> Bool {
  1 <= text.size <= most and text.bytes.all(byte => byte.is_digit())
}

// Writes an amount in full, as in 1,200 or -35.5.
pub fn text(amount: Integer) -> Text {
  with_point(amount, max_places).with_commas().without_trailing_zeros()
}

// Writes `units` with its last `places` digits after a decimal point.
pub fn with_point(units: Integer, places: Size) -> Text {
  require places > 0
  claim spells(result, units.value(), places)

  digits = units.magnitude.decimal().pad_start(places + 1, '0')
  point = digits.size - places
  proof padding_keeps_the_value(units.magnitude.value(), places + 1)
  "{if units.negative { "-" } else { "" }}{digits[..point]}.{digits[point..]}"
}

// Whether `text` has `places` digits after its point, and reads as `units` without that point.
pub spec fn spells(text: [u8], units: Int, places: Size) -> Bool {
  (start, point) = (Int(units < 0), text.size - places - 1)
  if point <= start { return false }
  digits = text[start..point] + text[point + 1..]
  (units >= 0 or text[0] == '-')
    and text[point] == '.'
    and (every digit in digits { '0' <= digit <= '9' })
    and value_of_digits(digits, 10) == max(units, -units)
}

proof fn padding_keeps_the_value(value: Int, width: Int) {
  require value >= 0

  claim value_of_digits(signed_decimal(value).pad_start(width, '0'), 10) == value

  each_digit_is_a_character(signed_decimal(value))
  int_reads_back(value, width)
}

proof fn each_digit_is_a_character(digits: [u8]) {
  require every digit in digits { '0' <= digit <= '9' }

  claim digits.char_count() == digits.size
}
