import test_tabs { open_tab, role, wait }

with test_tabs

test "tabbing to a field shows its hint" {
  tab = open_tab("/")
  tab.press_in("Thermal time constant", "tab")
  wait(1s)
  expect tab.texts(role(:tooltip))
    == ["All that turns, as the motor feels it: rotor, coupling, screw or pulleys."]
}
