// Converts between a count of tenths and the number that a person reads.
import ./road { Tenths }

type OnePlace = Decimal(1)

// The whole units, a point, and the digit for the tenths.
pub spec fn fixed_text(tenths: Int) -> [u8] {
  signed_decimal(tenths / 10) + "." + signed_decimal(tenths % 10)
}

// The same, but a whole number has no point.
pub spec fn short_text(tenths: Int) -> [u8] {
  if tenths % 10 == 0 { signed_decimal(tenths / 10) } else { fixed_text(tenths) }
}

spec fn are_digits(text: [u8]) -> Bool {
  text.size > 0 and every c in text { '0' <= c <= '9' }
}

// Says whether the text is digits, then perhaps a point and exactly one digit, and has this value.
spec fn spells(text: [u8], tenths: Int) -> Bool {
  point = text.size - 2
  if are_digits(text) { return tenths == 10 * value_of_digits(text, 10) }
  point > 0
    and are_digits(text[..point])
    and text[point] == '.'
    and '0' <= text[point + 1] <= '9'
    and tenths == 10 * value_of_digits(text[..point], 10) + Int(text[point + 1] - '0')
}

pub fn parse(text: Str) -> Tenths? {
  claim every tenths: Tenths { (result == tenths) == spells(text, tenths) }

  // OnePlace.read would take 1.200, which is how much of Europe writes 1,200, for 1.2.
  (whole, fraction) = text.cut('.')
  last = fraction else "0"
  if last.size != 1 { return none }
  units = try whole.parse_digits_max(10, 1_000_000)
  Tenths.of(10 * units + (try last.parse_digits(10)))
}

// Always has the decimal place, so that a column lines up.
pub fn fixed(tenths: Int) -> Text {
  claim if tenths >= 0 { result == fixed_text(tenths) }

  OnePlace.units(tenths).text()
}

pub fn short(tenths: Int) -> Text {
  claim if tenths >= 0 { result == short_text(tenths) }

  if tenths % 10 == 0 { "{tenths / 10}" } else { fixed(tenths) }
}

expect parse("12.5") == 125 and parse("0.1") == 1 and parse("1000000") == 10_000_000
expect ["", "0", "-3", "1.25", "1000000.1", "ten"].all(text => parse(text) is none)
expect parse("0".repeat(30) + "7.0") == 70 and parse("9".repeat(each(18, 19, 30))) is none
expect fixed(0) == "0.0" and fixed(300) == "30.0" and short(300) == "30" and short(5) == "0.5"
