// Looks for the speed and acceleration limits that give the shortest cycle.
//
// A gentler move takes longer but needs less rest, up to the point where friction has so long to
// warm the motor that it needs more again. So there's no formula, and this is a search: over the
// choices for one limit, and for each of those, over the other's.
import ./field { Field }
import ./heating { Heating, Rest }
import ./limit { Limit, last_choice }
import ./motion { Motion }
import ./profile { Limits }
import ./report
import ./setup { Setup }

// In seconds.
pub fn rest_to_offer(planned: F64, needed: Rest) -> F64 {
  max(planned, F64(report.whole_milliseconds(needed)) / 1000.0)
}

// It's none if no limits were found that pass the peak verdict, and leave a rest that helps.
pub fn best_limits(setup: Setup) -> Limits? {
  var search = Search { setup }
  smooth = search.explore(Rests { least: setup.rest, most: Field.rest.high / 1000.0 })

  // Rounding the rest up can spoil a short cycle. Then the best one has a rest of one of the whole
  // milliseconds on either side, and is the quickest move which that's enough for.
  if search.shortest > smooth.value * 1.001 and smooth.rest_needed is some(needed) {
    above = report.whole_milliseconds(needed)
    for milliseconds in max(above - 1, 0)..=above {
      rest = F64(milliseconds) / 1000.0
      _ = search.explore(Rests { least: max(setup.rest, rest), most: rest })
    }
  }

  // A limit that makes no difference to the move is left as it was typed.
  var best = try search.best
  for limit in Limit.all {
    untouched = best.changed(limit, last_choice)
    if search.move(untouched).profile == search.move(best).profile { best = untouched }
  }

  search.limits(best)
}

// The indexes of a choice for each limit. Any that's above the typed limit stands for that.
data Pair { speed: Int = last_choice, acceleration: Int = last_choice }

fn Pair.index(self, limit: Limit) -> Int {
  if limit == :speed { @speed } else { @acceleration }
}

fn Pair.changed(self, limit: Limit, index: Int) -> Pair {
  if limit == :speed { Pair { ..self, speed: index } } else { Pair { ..self, acceleration: index } }
}

// One pass of the search counts every rest as at least `least`, and allows none over `most`.
data Rests { least: F64, most: F64 }

// A move that won't do still gets a score, which leads the search toward one that will. The value
// is its cycle, its rest needed, the heat of one move from cold, or the index of the limit that's
// too high.
type Grade = will_do | needs_too_much_rest | overheats | over_peak
data Score { pair: Pair, grade: Grade, value: F64, rest_needed: Rest? = none }

fn Score.beats(self, other: Score) -> Bool {
  if @grade == other.grade { @value < other.value } else { Int(@grade) < Int(other.grade) }
}

// `best` has the shortest cycle of all the pairs that have been tried, with its rest as offered.
type Search { setup: Setup, best: Pair? = none, shortest: F64 = 1e30 }

fn Search.limits(self, pair: Pair) -> Limits {
  typed = @setup.limits
  Limits {
    ..typed,
    speed: min(Limit.speed.choice(pair.speed), typed.speed),
    acceleration: min(Limit.acceleration.choice(pair.acceleration), typed.acceleration),
  }
}

fn Search.move(self, pair: Pair) -> Motion { @setup.plan_move_within(@limits(pair)) }

// How many choices to each side of the best are tried one by one.
const neighbors = 4

// The choices are up to 1% apart, so one can be luckier in its partner than the next, and that can
// mislead a search. So each limit takes a turn at being chosen first.
fn Search.explore(edit self, rests: Rests) -> Score {
  by_speed = @explore_by(:speed, rests)
  by_acceleration = @explore_by(:acceleration, rests)
  if by_speed.beats(by_acceleration) { by_speed } else { by_acceleration }
}

fn Search.explore_by(edit self, limit: Limit, rests: Rests) -> Score {
  top = first_reaching(limit, @move(Pair {}))
  var best = best_among(0, top, index => {
    (@best_with(limit, index, rests), @move(Pair {}.changed(limit, index)).duration + rests.least)
  })

  middle = best.pair.index(limit)
  for index in max(middle - neighbors, 0)..=min(middle + neighbors, top) {
    found = @best_with(limit, index, rests)
    if found.beats(best) { best = found }
  }

  best
}

// The best that can be done with this choice for one limit, by lowering the other.
fn Search.best_with(edit self, limit: Limit, index: Int, rests: Rests) -> Score {
  pair = Pair {}.changed(limit, index)
  other = if limit == :speed { Limit.acceleration } else { Limit.speed }
  passing = count_while(first_reaching(other, @move(pair)) + 1, partner => {
    report.judge_peak(@setup, @move(pair.changed(other, partner))) == :within_rating
  })

  // A move that a lower choice gives too is left to that one, since ties would hide the way down.
  repeats = count_while(
    passing,
    partner => first_reaching(limit, @move(pair.changed(other, partner))) < index,
  )
  if repeats == passing { return Score { pair, grade: :over_peak, value: F64(index) } }
  best_among(repeats, passing - 1, partner => {
    tried = pair.changed(other, partner)
    move = @move(tried)
    (@score(tried, move, rests), move.duration + rests.least)
  })
}

fn Search.score(edit self, pair: Pair, move: Motion, rests: Rests) -> Score {
  winding = Heating(move, @setup.axis, @setup.continuous_torque, @setup.time_constant)
  needed = winding.rest_needed()
    else return Score { pair, grade: :overheats, value: winding.hottest_from(0.0) }

  cycle = move.duration + rest_to_offer(@setup.rest, needed)
  if cycle < @shortest { (@best, @shortest) = (pair, cycle) }
  if needed > rests.most {
    return Score { pair, grade: :needs_too_much_rest, value: needed }
  }

  Score {
    pair,
    grade: :will_do,
    value: move.duration + max(rests.least, needed),
    rest_needed: needed,
  }
}

// The first choice that doesn't hold this move back, but for rounding. Higher ones are no use.
fn first_reaching(limit: Limit, move: Motion) -> Int {
  top = if limit == :speed { move.profile.top_speed() } else { move.profile.top_acceleration() }
  count_while(last_choice, index => limit.choice(index) < top * (1.0 - 1e-12))
}

// How many of the first indexes hold, where none holds after one that doesn't.
fn count_while(count: Int, holds: fn(Int) -> Bool) -> Int {
  var low = 0, high = count
  while low < high {
    middle = (low + high) / 2
    if holds(middle) { low = middle + 1 } else { high = middle }
  }

  low
}

// There can be one at a crawl, and another where the move is over before the motor has warmed up.
const most_valleys = 2

// The best score among the choices from `bottom` to `top`. With each score, `try_out` gives a time
// that no cycle with that choice or a lower one can beat.
fn best_among(bottom: Int, top: Int, try_out: fn(Int) -> (Score, F64)) -> Score {
  // First it halves the limit again and again, until the move alone takes too long.
  var stops = List<(Int, Score)>(), at = top, shortest = 1e30
  loop {
    (score, floor) = try_out(at)
    stops.push((at, score))
    if score.grade == :will_do { shortest = min(shortest, score.value) }
    if at == bottom or floor >= shortest { break }

    // Both limits' choices have the same digits, so halving either takes the same steps.
    half = count_while(at, index => Limit.speed.choice(index) < Limit.speed.choice(at) / 2.0)
    at = max(half, bottom)
  }

  // Then it closes in on the best of the stops that beat their neighbors.
  var valleys = List<Valley>()
  for i, (middle, score) in stops {
    (high, above) = stops[max(i - 1, 0)]
    (low, below) = stops[min(i + 1, stops.size - 1)]
    if not above.beats(score) and (low == middle or score.beats(below)) {
      valleys.push(Valley { low, middle, high, score })
    }
  }

  valleys.sort_with((first, second) => first.score.beats(second.score))
  valleys.truncate(most_valleys)
  var best = valleys[0].score
  for edit valley in valleys {
    valley.close_in(index => try_out(index).0)
    if valley.score.beats(best) { best = valley.score }
  }

  best
}

// The score is the middle's, and neither end has a better one.
data Valley { low: Int, middle: Int, high: Int, score: Score }

// This is a golden-section search, which keeps trying a choice in the wider side.
fn Valley.close_in(edit self, score_of: fn(Int) -> Score) {
  while max(@middle - @low, @high - @middle) > 1 {
    if @middle - @low > @high - @middle {
      next = @middle - (@middle - @low + 1) * 3 / 8
      found = score_of(next)
      if @score.beats(found) {
        @low = next
      } else {
        (@high, @middle, @score) = (@middle, next, found)
      }
    } else {
      next = @middle + (@high - @middle + 1) * 3 / 8
      found = score_of(next)
      if found.beats(@score) {
        (@low, @middle, @score) = (@middle, next, found)
      } else {
        @high = next
      }
    }
  }
}
