import test_tabs { css, open_tab }

with test_tabs

test "each phase that's kept has a row, with the state that it starts from" {
  tab = open_tab("/")
  tab.type("Speed limit", "320")
  expect tab.texts(css("#pieces tbody td")).chunks(6).map(row => row.join(" | ")) == [
    "1 Ramp up | 0 | 0 | 0 | 0 | 200000",
    "3 Ease off | 0.04 | 2.133333 | 160 | 8000 | −200000",
    "4 Cruise | 0.08 | 12.8 | 320 | 0 | 0",
    "5 Ramp brake | 1.25 | 387.2 | 320 | 0 | −200000",
    "7 Settle | 1.29 | 397.8667 | 160 | −8000 | 200000",
  ]
}
