// A form as a query string, so that a reload keeps it and a link shares it.
import ./examples { Example }
import ./field { Field }
import ./form { Form }

// In bytes. A server refuses an address that's too long, and then a reload would lose every field.
const longest_mistake = 100

// Every field in use is written, so that a link gives the same answers even if the belt example
// changes. A link with no curve is a whole one, so the curve comes first, where a cut can't take it
// and leave the rest.
fn fields_in_link(typed: Form) -> List<Field> {
  claim every field: Field {
    result.has(field) == (typed.has_curve() or not field.is_of_curve())
  }

  claim every i in 1..result.size { result[i - 1].is_of_curve() or not result[i].is_of_curve() }
  claim result.last() is some(last) and not last.is_of_curve()

  others = Field.all.filter(field => not field.is_of_curve())
  if typed.has_curve() { Field.all.filter(field => field.is_of_curve()) + others } else { others }
}

pub fn address(typed: Form) -> Href {
  pairs = fields_in_link(typed).map(field => "{field.name}={written(typed, field)}")
  safe_href("?{pairs.join("&")}") else panic("names and encoded values make a safe address")
}

// A mistake is kept as it was typed, or else as a blank, so that it never comes back as a number.
fn written(typed: Form, field: Field) -> Text {
  if typed.number(field) is some(number) { return number.without_exponent() }
  mistake = typed.text(field)
  if mistake.size <= longest_mistake { return mistake.percent_encode() }

  // A blank here could come back as no curve, and that's no mistake.
  if field.is_of_curve() and not mistake.is_blank() { "..." } else { "" }
}

pub fn read(parameter: fn(Str) -> Text?) -> Form {
  var named = Map<Field, Text>()
  for field in Field.all {
    if parameter(field.name) is some(text) { named[field] = text }
  }

  form_from(named)
}

// A link that names only some fields may have been cut short, so the others are left blank.
fn form_from(named: Map<Field, Text>) -> Form {
  claim if named.is_empty() { identical(result, Example.belt.form()) }
  claim named.is_empty()
    or every field in Field.all { result.text(field) == (named.get(field) else "") }

  // No answer can rest on a number that the link left out. Only a whole curve can be done without.
  claim named.is_empty() or every field in Field.all {
    named.has(field)
      or result.problem(field) is not none
      or (field.is_of_curve() and not result.has_curve())
  }

  if named.is_empty() { return Example.belt.form() }
  Form(field => named.get(field) else "")
}
