// The sliders step through Renard's R20 series, which has twenty round numbers to each power of
// ten.

const series = [
  100, 112, 125, 140, 160, 180, 200, 224, 250, 280, 315, 355, 400, 450, 500, 560, 630, 710, 800,
  900,
]

pub fn value_at(stop: Int) -> F64 {
  F64.from_decimal(series[stop.floor_mod(20)], stop.floor_div(20) - 2)
}

pub fn stop_near(value: F64) -> Int { (value.log10() * 20.0).round().to_int_clamped() }

expect [-20, -1, 0, 52, 100].map(value_at) == [0.1, 0.9, 1.0, 400.0, 100_000.0]

test "each stop's value leads back to that stop, so the arrow keys never stick" {
  for stop in -60..=180 { expect stop_near(value_at(stop)) == stop }
}
