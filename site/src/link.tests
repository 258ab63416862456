import ./helpers { any_form, curve_of }

fn pairs_for(typed: Form) -> List<Text> { "{address(typed)}"[1..].split('&').map(pair => "{pair}") }

fn read_pairs(pairs: [Text]) -> Form {
  read(
    name => (try pairs.filter_map(pair => pair.strip_prefix("{name}=")).first()).percent_decode()
  )
}

fn through_link(typed: Form) -> Form { read_pairs(pairs_for(typed)) }

test "a link gives back the same setup, to the last bit" (seed: u32) {
  typed = any_form(seed)
  expect through_link(typed).setup() == typed.setup()
}

test "a link keeps each field's number, or its mistake" (seed: u32, edits: List<(Field, Text)>) {
  var typed = any_form(seed)
  for (field, text) in edits { typed.set(field, text) }
  shared = through_link(typed)
  for field in Field.all {
    expect shared.number(field) == typed.number(field)
    expect (shared.problem(field) is none) == (typed.problem(field) is none)
    if typed.problem(field) is not none
        and typed.number(field) is none
        and typed.text(field).size <= 100 {
      expect shared.text(field) == typed.text(field)
    }
  }
}

test "a long paste is left out of the address, and its field is still refused" {
  typed = form.filled([(:mass, "9".repeat(20_000))])
  expect "{address(typed)}".size < 300 and through_link(typed).text(:mass) == ""
}

test "a link that has lost any of its fields has problems in just those" (seed: u32, lost: u32) {
  typed = any_form(seed)
  given = Field.all.filter(field => typed.number(field) is not none)
  kept = given.filter(field => (Int(lost) >> Int(field)) & 1 == 0)
  pairs = pairs_for(typed).filter(pair => kept.any(field => pair.starts_with("{field.name}=")))
  shared = read_pairs(["from=mail"] + pairs)
  if kept.is_empty() {
    expect shared == form.filled([])
    return
  }

  // With none of its three fields, it's a link that has no curve.
  has_curve = kept.any(field => field.is_of_curve())
  expect Field.all.filter(field => shared.problem(field) is not none)
    == given.filter(field => not kept.has(field) and (has_curve or not field.is_of_curve()))
  expect kept.all(field => shared.number(field) == typed.number(field))
  expect through_link(shared) == shared
}

test "a long paste in a curve's only field doesn't come back as no curve" {
  field = each(Field.full_rpm, Field.highest_rpm, Field.last_torque)
  shared = through_link(form.filled([(field, "9".repeat(20_000))]))
  expect shared.problem(field) is not none and shared.setup() is none
}

test "a link that's cut anywhere is unusable until its last number, and its curve is the last to go" {
  typed = form.filled(curve_of("1000", "1900", "0.15"))
  query = "{address(typed)}"[1..]
  for end in "full_rpm=".size..query.size {
    shared = read_pairs(query[..end].split('&').map(pair => "{pair}"))
    expect shared.setup() is none
    if Field.all.any(field => not field.is_of_curve() and not shared.text(field).is_empty()) {
      expect curve_of("1000", "1900", "0.15").all(((field, text)) => shared.text(field) == text)
    }
  }
}
