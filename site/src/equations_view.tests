import test_tabs { css, open_tab }
import ./helpers { curve_of }
import ./page_helpers { equations_in, open_belt }

with test_tabs

test "each case shows its own timing equations" {
  tab = open_tab("/")
  expect equations_in(tab, "#timing") == [
    "tj = A/J = 10000/200000 = 0.05 s",
    "ta = V/A − tj = 1200/10000 − 0.05 = 0.07 s",
    "tv = D/V − 2tj − ta = 400/1200 − 2 × 0.05 − 0.07 = 0.163333 s",
    "T = 4tj + 2ta + tv = 4 × 0.05 + 2 × 0.07 + 0.163333 = 0.503333 s",
  ]

  tab.type("Distance", "100")
  expect equations_in(tab, "#timing")[1..3] == [
    "ta = (√(tj² + (4D)/A) − 3tj)/2 = (√(0.05² + (4 × 100)/10000) − 3 × 0.05)/2 = 0.0280776 s",
    "vmax = A (tj + ta) = 10000 × (0.05 + 0.0280776) = 780.776 mm/s",
  ]

  tab.type("Distance", "20")
  expect equations_in(tab, "#timing")[0] == "tj = ∛(D/(2J)) = ∛(20/(2 × 200000)) = 0.0368403 s"

  tab.type("Distance", "400")
  tab.type("Speed limit", "320")
  expect equations_in(tab, "#timing")[0] == "tj = √(V/J) = √(320/200000) = 0.04 s"
  expect tab.texts(css("#timing dt")) == ["Each ramp", "Top acceleration", "Cruise", "Move time"]
}

test "the torque is worked out at its peak" {
  tab = open_tab("/")
  expect tab.has_text(css("#torque"), "The peak comes at 120 ms.")
  expect equations_in(tab, "#torque") == [
    "r = L/(2π) = 0.04/(2 × 3.14159) = 0.0063662 m",
    "M = m + I/r² = 9 + 0.00003/0.0063662² = 9.74022 kg",
    "τ = r (Ma + F + bv) = 0.0063662 × (9.74022 × 10 + 12 + 5 × 0.95) = 0.726715 N·m",
  ]
}

test "with a curve, the tightest moment is worked out, or the top speed if it's too fast" {
  expect open_tab("/").count(css("#tightest")) == 0
  tab = open_belt(curve_of("1000", "1900", "0.1"))
  expect tab.has_text(css("#tightest"), "The tightest moment comes at 141.32 ms.")
  expect equations_in(tab, "#tightest") == [
    "n = (60v)/L = (60 × 1.11776)/0.04 = 1676.64 rpm",
    "τ = r (Ma + F + bv) = 0.0063662 × (9.74022 × 5.73545 + 12 + 5 × 1.11776) = 0.467619 N·m",
    "τm = τh + (τp − τh) (nh − n)/(nh − nf) = 0.1 + (0.95 − 0.1) × (1900 − 1676.64)/(1900 − 1000) = 0.310949 N·m",
    "s = (100τ)/τm = (100 × 0.467619)/0.310949 = 150.384 %",
  ]

  tab.type("Full torque up to", "1799")
  tab.type("Torque at highest speed", "0.9")
  expect equations_in(tab, "#tightest")[2] == "τm = τp = 0.95 = 0.95 N·m"

  tab.type("Highest speed", "1799.5")
  expect equations_in(tab, "#tightest") == ["nmax = (60vmax)/L = (60 × 1.2)/0.04 = 1800 rpm"]
}
