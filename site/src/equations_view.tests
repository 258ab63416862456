import test_tabs { css, open_tab }
import ./page_helpers { equations_in }

with test_tabs

test "each case shows its own timing equations" {
  tab = open_tab("/")
  expect equations_in(tab, "#timing") == [
    "tj = A/J = 10000/200000 = 0.05 s",
    "ta = V/A − tj = 1200/10000 − 0.05 = 0.07 s",
    "tv = D/V − 2tj − ta = 400/1200 − 2 × 0.05 − 0.07 = 0.163333 s",
    "T = 4tj + 2ta + tv = 4 × 0.05 + 2 × 0.07 + 0.163333 = 0.503333 s",
  ]

  tab.type("Distance", "100")
  expect equations_in(tab, "#timing")[1..3] == [
    "ta = (√(tj² + (4D)/A) − 3tj)/2 = (√(0.05² + (4 × 100)/10000) − 3 × 0.05)/2 = 0.0280776 s",
    "vmax = A (tj + ta) = 10000 × (0.05 + 0.0280776) = 780.776 mm/s",
  ]

  tab.type("Distance", "20")
  expect equations_in(tab, "#timing")[0] == "tj = ∛(D/(2J)) = ∛(20/(2 × 200000)) = 0.0368403 s"

  tab.type("Distance", "400")
  tab.type("Speed limit", "320")
  expect equations_in(tab, "#timing")[0] == "tj = √(V/J) = √(320/200000) = 0.04 s"
  expect tab.texts(css("#timing dt")) == ["Each ramp", "Top acceleration", "Cruise", "Move time"]
}

test "the torque is worked out at its peak" {
  tab = open_tab("/")
  expect tab.has_text(css("#torque"), "The peak comes at 120 ms.")
  expect equations_in(tab, "#torque") == [
    "r = L/(2π) = 0.04/(2 × 3.14159) = 0.0063662 m",
    "M = m + I/r² = 9 + 0.00003/0.0063662² = 9.74022 kg",
    "τ = r (Ma + F + bv) = 0.0063662 × (9.74022 × 10 + 12 + 5 × 0.95) = 0.726715 N·m",
  ]
}
