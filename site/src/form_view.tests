// What the page does about a field that can't be used, and the help beside each field.
import test_tabs { css, open_tab, role, wait }
import ./helpers { curve_of }
import ./page_helpers { expect_grayed, open_belt }

with test_tabs

test "tabbing to a field shows its hint" {
  tab = open_tab("/")
  tab.press_in("Thermal time constant", "tab")
  wait(1s)
  expect tab.texts(role(:tooltip))
    == ["All that turns, as the motor feels it: rotor, coupling, screw or pulleys."]
}

test "a mistake is explained, and the answers are marked as stale until it's mended" {
  tab = open_tab("/")
  tab.type("Jerk limit", "")
  tab.type("Distance", "20")
  expect tab.texts(css(".note")) == ["Enter a number from 0.01 to 1000000000."]
  expect_grayed(tab, "Jerk limit")
  tab.type("Jerk limit", "2e5")
  expect tab.count(css(".stale, .note, [inert]")) == 0
  expect tab.texts(css("#move-time .figure")) == ["147.36 ms"]
}

test "stale answers are the last usable ones, and a distance under half a count is stale too" {
  tab = open_tab("/")
  tab.type("Distance", "20")
  tab.type("Counts per turn", "")
  expect tab.texts(css("#move-time .figure")) == ["147.36 ms"]
  tab.type("Distance", "10")
  tab.type("Counts per turn", "1")
  expect_grayed(tab, "Distance")
  expect tab.address().contains("distance=10&") and tab.is_disabled("Copy link")
}

test "a curve that's incomplete or out of order is named, and grays the answers" {
  tab = open_tab("/")
  tab.type("Highest speed", "5000")
  expect_grayed(tab, "Full torque up to, Torque at highest speed")
  expect tab.texts(css(".note"))
    == ["Enter a number from 0 to 1000000.", "Enter a number from 0.0001 to the peak rating."]

  tab.type("Full torque up to", "5000")
  tab.type("Torque at highest speed", "0.5")
  expect_grayed(tab, "Full torque up to")
  expect tab.texts(css(".note")) == ["Enter a speed below the highest speed."]

  tab.type("Full torque up to", "3000")
  tab.type("Torque at highest speed", "1")
  expect_grayed(tab, "Torque at highest speed")
  expect tab.texts(css(".note")) == ["Enter a torque that isn't above the peak rating."]

  tab.type("Peak rating", "1")
  expect tab.count(css(".stale, .note, [inert]")) == 0
}

test "a blank peak rating is named alone, though the curve starts from it" {
  tab = open_belt(curve_of("3000", "5000", "0.5"))
  tab.type("Peak rating", "")
  expect_grayed(tab, "Peak rating")
}

test "ratings that look swapped get a warning" {
  tab = open_tab("/")
  tab.type("Continuous rating", "2")
  expect tab.texts(css(".note")) == ["That's above the peak rating. Are the two swapped?"]
}
