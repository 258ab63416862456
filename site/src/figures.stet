// How numbers are written on the page. None has an exponent, so each can be typed back in.

// Rounds to some significant digits, but never drops a digit before the point.
pub fn plain(number: F64, digits: Int = 4) -> Text {
  if number == 0.0 { return "0" }
  leading = number.abs().log10().floor().to_int_clamped(-90, 90)
  to_places(number, (digits - 1 - leading).clamp(0, 100))
}

// Writes two different numbers with enough digits to tell them apart.
pub fn apart(first: F64, second: F64) -> (Text, Text) {
  var digits = 4
  while digits < 15 and plain(first, digits) == plain(second, digits) { digits += 1 }
  (plain(first, digits), plain(second, digits))
}

// Leaves off the zeros at the end, and the minus sign of a number that rounds to zero.
pub fn to_places(number: F64, places: Int) -> Text {
  var text = number.to_fixed(places)
  while places > 0 and text.ends_with("0") { text.truncate(text.size - 1) }
  if text.ends_with(".") { text.truncate(text.size - 1) }
  if text == "-0" { "0" } else { text }
}

// The decimal places that resolve a billionth of this scale. There are always at least six.
pub fn places_for(scale: F64) -> Int { 9 - scale.log10().floor().to_int_clamped(-90, 3) }

// Rounds down to six significant digits, for a threshold that the figure mustn't pass.
pub fn rounded_down(number: F64) -> Text {
  exponent = number.log10().floor().to_int_clamped(-90, 90) - 5
  digits = whole_part(number / F64.from_decimal(1, exponent)).to_int_clamped()
  F64.from_decimal(digits, exponent).without_exponent()
}

// A number that only a rounding error keeps from being whole counts as whole.
pub fn whole_part(number: F64) -> F64 { (number * (1.0 + 1e-14)).floor() }

// The significant digits that write a length of this many parts to well within one of them, up to
// the 15 that a float has.
pub fn digits_to_resolve(parts: F64) -> Int {
  max(parts, 1.0).log10().floor().to_int_clamped(0, 12) + 3
}

// For a value that's been computed at some scale, where anything tiny is only a rounding error.
pub fn at_scale(number: F64, scale: F64, digits: Int = 4) -> Text {
  if number.abs() < scale.abs() * 1e-11 { "0" } else { signed(number, digits) }
}

// This has a true minus sign, so it's for reading and not for a field.
pub fn signed(number: F64, digits: Int = 4) -> Text { plain(number, digits).replace("-", "−") }

pub fn time(seconds: F64, digits: Int = 5) -> Text {
  if seconds < 1.0 { "{plain(seconds * 1000.0, digits)} ms" } else { "{plain(seconds, digits)} s" }
}

// Rounds up, so that a share that's over its limit never reads as 100%.
pub fn percent(share: F64) -> Text {
  whole = (share * 100.0 - 1e-9).ceil()
  "{plain(if share > 1.0 { max(whole, 101.0) } else { whole })}%"
}

// The first of 1, 2, 5, 10, 20 and so on, in either direction, that isn't below this number.
pub fn round_step(least: F64) -> F64 {
  exponent = least.log10().floor().to_int_clamped(-90, 90)
  steps = [1, 2, 5].map(digit => F64.from_decimal(digit, exponent))
  steps.first_where(step => step >= least) else F64.from_decimal(10, exponent)
}

test plain {
  0.0         => "0"
  -0.0        => "0"
  0.05        => "0.05"
  0.000123456 => "0.0001235"
  99.999      => "100"
  1200.0      => "1200"
  123456.7    => "123457"
  -2.5        => "-2.5"
}

test to_places {
  -0.0, 6      => "0"
  -4e-7, 6     => "0"
  -6e-7, 6     => "-0.000001"
  -10_000.0, 6 => "-10000"
  1200.0, 0    => "1200"
}

expect apart(14_400.2, 5000.0) == ("14400", "5000")
  and apart(1800.0, 1799.99) == ("1800", "1799.99")

expect [0.001, 5.0, 1200.0, 1e7].map(places_for) == [12, 9, 6, 6]

expect [2.0 / 3.0, 0.7 * 0.7, 500.0, 1234567.0].map(rounded_down)
  == ["0.666666", "0.49", "500", "1234560"]

expect [0.0, 9.0, 40_000.0, 1e15].map(digits_to_resolve) == [3, 3, 7, 15]
expect at_scale(-1e-14, 500.0) == "0" and at_scale(-2.5, 500.0) == "−2.5"
expect time(0.50333333) == "503.33 ms" and time(1.955) == "1.955 s"
expect [0.0, 0.07, 0.501, 1.0].map(percent) == ["0%", "7%", "51%", "100%"]
expect percent(1.0 + 1e-14) == "101%"
expect [0.013, 0.2, 3.0, 70.0].map(round_step) == [0.02, 0.2, 5.0, 100.0]

test "a rest of whole milliseconds is written in full" (milliseconds: u32) {
  (whole, rest) = (Int(milliseconds) / 1000, Int(milliseconds) % 1000)
  (number, unit) = time(F64(milliseconds) / 1000.0, 12).cut(' ')
  expect unit == if whole == 0 { "ms" } else { "s" }
  expect number.to_float()
    == (if whole == 0 { "{rest}" } else { "{whole}.{rest.zero_pad(3)}" }).to_float()
}
