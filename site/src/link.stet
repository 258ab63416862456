// A form as a query string, so that a reload keeps it and a link shares it.
import ./form { Field, Form }

// Every field is written, so that a link gives the same answers even if the first form changes.
pub fn address(typed: Form) -> Href {
  var pairs = List<Text>()
  for field in Field.all {
    if typed.number(field) is some(number) {
      pairs.push("{field.name}={number.without_exponent()}")
    }
  }

  safe_href("?{pairs.join("&")}") else panic("names and numbers make a safe address")
}

// A field that the link leaves out keeps its first value.
pub fn read(parameter: fn(Str) -> Text?) -> Form {
  first = form.filled([])
  Form(field => parameter(field.name) else first.text(field))
}
