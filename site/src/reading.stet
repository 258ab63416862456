// How a field's text is read as a number, and each reason that it can be refused for.
import ./field { Field }
import ./figures

pub type Reading = accepted(F64) | refused(Refusal)

// `read` gives the first four. The others rest on a second field, so the form gives those.
pub type Refusal =
  | not_a_number_in_range
  | not_a_count_in_range
  | unclear_comma
  | unclear_point
  | under_half_a_count(count_length: F64)
  | not_below_highest_speed
  | above_peak_rating

pub fn Reading.number(self) -> F64? {
  if self is :accepted(number) { number } else { none }
}

// Says what to change.
pub fn Refusal.message(self, field: Field) -> Text {
  least = figures.plain(field.low)
  most = if field == :last_torque { "the peak rating" } else { figures.plain(field.high) }
  match self {
    :not_a_number_in_range => "Enter a number from {least} to {most}."
    :not_a_count_in_range => "Enter a whole number from {least} to {most}."
    :unclear_comma => "Leave out commas, and use a point for decimals."
    :unclear_point => "Leave out separators, as in 4000."
    :under_half_a_count(count_length) =>
      "That's under half an encoder count. One count is {figures.plain(count_length)} mm."
    :not_below_highest_speed => "Enter a speed below the highest speed."
    :above_peak_rating => "Enter a torque that isn't above the peak rating."
  }
}

pub fn read(field: Field, text: Str) -> Reading {
  claim if result is :accepted(number) { field.low <= number <= field.high }
  claim text != "" or result is :refused(_)

  if field == :counts_per_turn {
    read_count(field, text.trim())
  } else {
    read_decimal(field, text.trim())
  }
}

fn read_decimal(field: Field, text: Str) -> Reading {
  match to_number(text) {
    some(number) if field.low <= number <= field.high => :accepted(number)
    none if text.has(',') => :refused(:unclear_comma)
    else => :refused(:not_a_number_in_range)
  }
}

// A count is whole, so the point in 4.000 may well mark thousands. In any other field it's decimal.
fn read_count(field: Field, text: Str) -> Reading {
  if has_thousands_point(text) { return :refused(:unclear_point) }
  match read_decimal(field, text) {
    :accepted(number) if number == number.floor() => :accepted(number)
    :refused(:unclear_comma) => :refused(:unclear_comma)
    else => :refused(:not_a_count_in_range)
  }
}

// Some phones' keypads have a comma in place of the point. But 1,500 could be meant either way.
fn to_number(text: Str) -> F64? {
  (whole, some(rest)) = text.cut(',') else return text.to_float()
  if rest.size >= 3 and rest.bytes[..3].all(c => c.is_digit()) and whole != "0" { return none }
  "{whole}.{rest}".to_float()
}

fn has_thousands_point(text: Str) -> Bool {
  (whole, some(rest)) = (text.strip_prefix("+") else text).cut('.') else return false
  1 <= whole.size <= 3 and rest.size == 3 and (whole + rest).bytes.all(c => c.is_digit())
}
