import ./helpers { any_form }

fn through_link(typed: Form) -> Form {
  pairs = "{address(typed)}"[1..].split('&').list()
  read(
    name => (try pairs.filter_map(pair => pair.strip_prefix("{name}=")).first()).percent_decode()
  )
}

test "a link gives back the same setup, to the last bit" (seed: u32) {
  typed = any_form(seed)
  expect through_link(typed).setup() == typed.setup()
}

test "a link keeps each field's number, or its mistake" (seed: u32, edits: List<(Field, Text)>) {
  var typed = any_form(seed)
  for (field, text) in edits { typed.set(field, text) }
  shared = through_link(typed)
  for field in Field.all {
    expect shared.number(field) == typed.number(field)
    if typed.number(field) is none and typed.text(field).size <= 100 {
      expect shared.text(field) == typed.text(field)
    }
  }
}

test "a long paste is left out of the address, and its field is still refused" {
  typed = form.filled([(:mass, "9".repeat(20_000))])
  expect "{address(typed)}".size < 300 and through_link(typed).text(:mass) == ""
}
