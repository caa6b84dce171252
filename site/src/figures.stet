// How numbers are written on the page.
import ./units { Thousandths }

// Drops the zeros that end a fraction, so that 12.500 is 12.5 and 20.000 is 20.
pub fn trimmed(number: Str) -> Text {
  if not number.has('.') { return number }
  var size = number.size
  while number[size - 1] == '0' { size -= 1 }
  if number[size - 1] == '.' { size -= 1 }
  if number[..size] == "-0" { "0" } else { number[..size] }
}

pub fn exact<D: Decimal>(number: D) -> Text { trimmed(number.text()) }

pub fn exact_or_blank(cell: Thousandths?) -> Text {
  if cell is some(number) { exact(number) } else { "" }
}

pub fn tenths(value: F64) -> Text {
  text = value.to_fixed(1)
  if text == "-0.0" { "0.0" } else { text }
}

// The places that give a number of this size four significant digits.
fn places_for(size: F64) -> Int { (3.0 - size.abs().log10().floor()).to_int_clamped(0, 12) }

// Has two places, or four significant digits if that's more.
pub fn significant(value: F64) -> Text { trimmed(value.to_fixed(max(2, places_for(value)))) }

// A voltage or a heat, which gets more places if its coil's limit is small.
pub fn at_scale(value: F64, limit: F64) -> Text {
  if limit < 10.0 { trimmed(value.to_fixed(places_for(limit))) } else { tenths(value) }
}

// A figure that's near its limit gets as many places as it takes to show which side it's on.
// `scale` is the larger limit, where there are two.
pub fn against(value: F64, limit: F64, scale: F64? = none) -> Text {
  excess = value.abs() - limit
  places = if 1e-7 < excess < 0.1 {
    (1.0 - excess.log10()).round().to_int_clamped(2, 8)
  } else if excess.abs() < 0.1 {
    3
  } else {
    return at_scale(value, scale else limit)
  }

  trimmed(value.to_fixed(max(places, places_for(scale else limit))))
}

// A failure never reads as 100%, and a pass never reads as more.
pub fn percent(value: F64, limit: F64, is_over: Bool) -> Text {
  share = (100.0 * value.abs() / limit).round()
  if is_over and share <= 100.0 { ">100%" } else { "{share.to_fixed(0)}%" }
}

expect ["12.500", "20.000", "100", "-0.000"].map(trimmed) == ["12.5", "20", "100", "0"]
expect [-0.04, -1.26].map(tenths) == ["0.0", "-1.3"]
expect [99.99, 100.004, -100.03].map(x => against(x, 100.0)) == ["99.99", "100.004", "-100.03"]
expect (against(109.96, 109.98), against(0.034, 0.5)) == ("109.96", "0.034")
expect [-133.333, 0.0046666, 0.0].map(significant) == ["-133.33", "0.004667", "0"]
expect percent(-150.0, 120.0, true) == "125%"
expect (percent(100.2, 100.0, true), percent(99.8, 100.0, false)) == (">100%", "100%")
