// Converts between a count of tenths and the number that a person reads.
import ./road { Tenths }

type OnePlace = Decimal(1)

pub fn parse(text: Str) -> Tenths? { Tenths.of((try OnePlace.read(text)).units) }

// Always has the decimal place, so that a column lines up.
pub fn fixed(tenths: Int) -> Text { OnePlace.units(tenths).text() }

pub fn short(tenths: Int) -> Text { fixed(tenths).without_trailing_zeros() }

expect parse("12.5") == 125 and parse("0.1") == 1 and parse("1000000") == 10_000_000
expect ["", "0", "-3", "1.25", "1000000.1", "ten"].all(text => parse(text) is none)
expect fixed(0) == "0.0" and fixed(300) == "30.0" and short(300) == "30" and short(5) == "0.5"
