import ./examples { belt_with }
import ./figures

test "each choice is read back exactly from the text that its button types in" {
  limit = each(Limit.all)
  expect limit.choice(0) == limit.field.low and limit.choice(last_choice) >= limit.field.high
  for index in 0..=last_choice {
    if limit.choice(index) > limit.field.high { break }
    typed = belt_with([(limit.field, figures.plain(limit.choice(index)))])
    expect typed.number(limit.field) == limit.choice(index)
  }
}
