// A form as a query string, so that a reload keeps it and a link shares it.
import ./form { Field, Form }

// In bytes. A server refuses an address that's too long, and then a reload would lose every field.
const longest_mistake = 100

// Every field is written, so that a link gives the same answers even if the first form changes.
pub fn address(typed: Form) -> Href {
  pairs = Field.all.map(field => "{field.name}={written(typed, field)}")
  safe_href("?{pairs.join("&")}") else panic("names and encoded values make a safe address")
}

// A mistake is kept as it was typed, or else as a blank, so that it never comes back as a number.
fn written(typed: Form, field: Field) -> Text {
  if typed.number(field) is some(number) { return number.without_exponent() }
  mistake = typed.text(field)
  if mistake.size <= longest_mistake { mistake.percent_encode() } else { "" }
}

// A field that the link leaves out keeps its first value.
pub fn read(parameter: fn(Str) -> Text?) -> Form {
  first = form.filled([])
  Form(field => parameter(field.name) else first.text(field))
}
