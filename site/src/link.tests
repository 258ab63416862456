import ./helpers { any_form }

fn pairs_for(typed: Form) -> List<Text> { "{address(typed)}"[1..].split('&').map(pair => "{pair}") }

fn read_pairs(pairs: [Text]) -> Form {
  read(
    name => (try pairs.filter_map(pair => pair.strip_prefix("{name}=")).first()).percent_decode()
  )
}

fn through_link(typed: Form) -> Form { read_pairs(pairs_for(typed)) }

test "a link gives back the same setup, to the last bit" (seed: u32) {
  typed = any_form(seed)
  expect through_link(typed).setup() == typed.setup()
}

test "a link keeps each field's number, or its mistake" (seed: u32, edits: List<(Field, Text)>) {
  var typed = any_form(seed)
  for (field, text) in edits { typed.set(field, text) }
  shared = through_link(typed)
  for field in Field.all {
    expect shared.number(field) == typed.number(field)
    if typed.number(field) is none and typed.text(field).size <= 100 {
      expect shared.text(field) == typed.text(field)
    }
  }
}

test "a long paste is left out of the address, and its field is still refused" {
  typed = form.filled([(:mass, "9".repeat(20_000))])
  expect "{address(typed)}".size < 300 and through_link(typed).text(:mass) == ""
}

test "a link that has lost any of its fields has problems in just those" (seed: u32, lost: u16) {
  typed = any_form(seed)
  is_lost = Field.all.map(field => (Int(lost) >> Int(field)) & 1 == 1)
  kept = Field.all.filter(field => not is_lost[Int(field)])
  shared = read_pairs(["from=mail"] + kept.map(field => pairs_for(typed)[Int(field)]))
  if kept.is_empty() {
    expect shared == form.filled([])
    return
  }

  expect Field.all.map(field => shared.problem(field) is not none) == is_lost
  expect kept.all(field => shared.number(field) == typed.number(field))
  expect through_link(shared) == shared
}
