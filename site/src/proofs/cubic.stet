// Facts about a cubic in time, as floats work it out. In the formulas, v, a and j are the speed,
// acceleration and jerk that it starts with. Each fact has a small lemma of its own, since the
// prover follows rounding best when it has few floats in view, and knows their signs.
part of motion

// How far the mean speed between two times is above the speed at the start. If the two times are
// the same, that's the speed gained by then.
spec fn rise(a: F64, j: F64, from: F64, to: F64) -> F64 {
  a * (from + to) / 2.0 + j * (from * from + from * to + to * to) / 6.0
}

// The distance covered, in the form that `State.after` uses, and then multiplied out.
spec fn nested(v: F64, a: F64, j: F64, t: F64) -> F64 { t * (v + t * (a / 2.0 + t * j / 6.0)) }

spec fn expanded(v: F64, a: F64, j: F64, t: F64) -> F64 {
  v * t + a * t * t / 2.0 + j * t * t * t / 6.0
}

// No term of the speed is over `top`, so its rounding is a small share of that.
pub spec fn is_slow(a: F64, j: F64, t: F64, top: F64) -> Bool {
  0.0 <= t <= 1e20
    and (j == 0.0 or t <= 1e7)
    and -1e9 <= j <= 1e9
    and -2e9 <= a <= 2e9
    and 1e-29 <= top <= 4e9
    and -top <= a * t <= top
    and -top <= j * t * t <= top
}

// In the same way, no term of the distance is over `far`.
spec fn is_short(v: F64, a: F64, j: F64, t: F64, far: F64) -> Bool {
  0.0 <= t <= 1e20
    and (j == 0.0 or t <= 1e7)
    and -1e9 <= j <= 1e9
    and -2e9 <= a <= 2e9
    and -4e9 <= v <= 4e9
    and 1e-10 <= far <= 8e9
    and -far <= v * t <= far
    and -far <= a * t * t <= far
    and -far <= j * t * t * t <= far
}

proof fn rise_is_finite(a: F64, j: F64, from: F64, to: F64, top: F64) {
  require is_slow(a, j, to, top) and 0.0 <= from <= to
  claim -1e51 <= rise(a, j, from, to) <= 1e51
}

proof fn speed_rises(a: F64, j: F64, t: F64, top: F64) {
  require is_slow(a, j, t, top)
  claim is_near(t * (a + t * j / 2.0), rise(a, j, t, t), top * 4e-15) by { cases a >= 0.0 }
}

// A ramp back to no acceleration changes the speed the most at its end.
proof fn easing_rise(j: F64, ramp: F64, from: F64, to: F64) {
  require 1e-9 <= j <= 1e9 and 1e-19 <= ramp <= 1e7 and 0.0 <= from <= to <= ramp

  spec most = j * ramp * ramp / 2.0 * (1.0 + 4e-15)
  claim rise(1.0 * (j * ramp), -1.0 * j, from, to) <= most
  claim rise(-1.0 * (j * ramp), 1.0 * j, from, to) >= -most
}

// The distance between two times is their mean speed, kept up for that long.
proof fn cubic_travels(state: State, from: F64, to: F64, top: F64, far: F64) {
  spec (v, a, j) = (state.speed, state.acceleration, state.jerk)
  spec covered = (to - from) * (v + rise(a, j, from, to))

  require is_slow(a, j, from, top) and is_slow(a, j, to, top) and from <= to and -top <= v <= top
  require top * from <= far and top * to <= far and 1e-10 <= far <= 8e9
  require state.position.abs() <= far and covered.abs() <= far

  claim is_near(state.after(to).position, state.after(from).position + covered, far * 4e-14)
  claim state.after(from).position.abs() <= 5.0 * far
    and state.after(to).position.abs() <= 5.0 * far

  slow_is_short(v, a, j, from, top, far)
  slow_is_short(v, a, j, to, top, far)

  // Both distances are multiplied out, and then their difference is factored.
  multiplies_out(v, a, j, from, far)
  multiplies_out(v, a, j, to, far)
  difference_factors(v, a, j, from, to, far)
  errors_add(
    state.position,
    nested(v, a, j, from),
    nested(v, a, j, to),
    expanded(v, a, j, from),
    expanded(v, a, j, to),
    covered,
    far,
  )
}

proof fn slow_is_short(v: F64, a: F64, j: F64, t: F64, top: F64, far: F64) {
  require is_slow(a, j, t, top) and -top <= v <= top and top * t <= far and 1e-10 <= far <= 8e9
  claim is_short(v, a, j, t, far) and expanded(v, a, j, t).abs() <= 2.0 * far

  term_is_short(v, t, top, far)
  sum_is_short(v * t, a * t * t, j * t * t * t, far)
}

proof fn term_is_short(speed: F64, t: F64, top: F64, far: F64) {
  require 1e-29 <= top <= 4e9 and -top <= speed <= top and 0.0 <= t <= 1e20 and top * t <= far
  claim -far <= speed * t <= far

  prove -top * t <= speed * t
  prove -top * t == -(top * t)
}

proof fn sum_is_short(first: F64, second: F64, third: F64, far: F64) {
  require 1e-10 <= far <= 8e9
  require -far <= first <= far and -far <= second <= far and -far <= third <= far
  claim (first + second / 2.0 + third / 6.0).abs() <= 2.0 * far
}

proof fn multiplies_out(v: F64, a: F64, j: F64, t: F64, far: F64) {
  require is_short(v, a, j, t, far)
  claim is_near(nested(v, a, j, t), expanded(v, a, j, t), far * 1e-14) by {
    cases j == 0.0
    cases v >= 0.0
    cases a >= 0.0
    cases j >= 0.0
  }
}

proof fn difference_factors(v: F64, a: F64, j: F64, from: F64, to: F64, far: F64) {
  require is_short(v, a, j, to, far) and is_short(v, a, j, from, far) and from <= to

  spec covered = (to - from) * (v + rise(a, j, from, to))
  claim is_near(expanded(v, a, j, to), expanded(v, a, j, from) + covered, far * 1e-14) by {
    cases j == 0.0
    cases v >= 0.0
    cases a >= 0.0
    cases j >= 0.0
  }
}

proof fn errors_add(
  start: F64,
  early: F64,
  late: F64,
  ideal_early: F64,
  ideal_late: F64,
  covered: F64,
  far: F64,
) {
  require 1e-10 <= far <= 8e9 and start.abs() <= far and covered.abs() <= far
  require ideal_early.abs() <= 2.0 * far and is_near(early, ideal_early, far * 1e-14)
  require ideal_late.abs() <= 2.0 * far and is_near(late, ideal_late, far * 1e-14)
  require is_near(ideal_late, ideal_early + covered, far * 1e-14)
  claim is_near(start + late, start + early + covered, far * 4e-14)
  claim (start + early).abs() <= 5.0 * far and (start + late).abs() <= 5.0 * far

  prove early.abs() <= 3.0 * far
  prove late.abs() <= 3.0 * far
}
