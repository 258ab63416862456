// Looks for the speed and acceleration limits that give the shortest cycle.
//
// A gentler move takes longer but needs less rest, up to the point where friction has so long to
// warm the motor that it needs more again. So there's no formula, and this is a search: over the
// choices for one limit, and for each of those, over the other's.
import ./field { Field }
import ./heating { Heating, Rest }
import ./limit { Limit, last_choice }
import ./motion { Motion }
import ./profile { Limits }
import ./report
import ./setup { Setup }

// In seconds.
pub fn rest_to_offer(planned: F64, needed: Rest) -> F64 {
  max(planned, F64(report.whole_milliseconds(needed)) / 1000.0)
}

// No rounded rest makes a cycle shorter than the best with an exact one. So within this factor of
// that, more passes could only gain a tenth of the 1% that the search is allowed.
const close_enough = 1.001

// It's none if no limits were found that pass the peak verdict, and leave a rest that helps.
pub fn best_limits(setup: Setup) -> Limits? {
  var search = Search { setup }
  unrounded = search.explore(Rests { least: setup.rest, most: Field.rest.high / 1000.0 })

  // Rounding the rest up can spoil a short cycle. Then the best one has a rest of one of the whole
  // milliseconds on either side, and is the quickest move which that's enough for.
  if unrounded is :will_do(cycle, needed) and (try search.best).cycle > cycle * close_enough {
    above = report.whole_milliseconds(needed)
    for milliseconds in max(above - 1, 0)..=above {
      rest = F64(milliseconds) / 1000.0
      _ = search.explore(Rests { least: max(setup.rest, rest), most: rest })
    }
  }

  // A limit that makes no difference to the move is left as it was typed.
  var best = (try search.best).limits
  for limit in Limit.all {
    as_typed = limit.set_in(best, limit.value_in(setup.limits))
    if search.move(as_typed).profile == search.move(best).profile { best = as_typed }
  }

  best
}

// One pass of the search counts every rest as at least `least`, and allows none over `most`.
data Rests { least: F64, most: F64 }

// A move that won't do still gets a score, which leads the search toward one that will.
type Score =
  | will_do(cycle: F64, rest_needed: Rest)
  | needs_too_much_rest(rest_needed: Rest)
  | overheats(heat_from_cold: F64)
  | over_peak(choice_too_high: Int)

// An earlier case beats a later one, and within a case the smaller number wins.
fn Score.beats(self, other: Score) -> Bool { @rank() < other.rank() }

fn Score.rank(self) -> (Int, F64) {
  match self {
    :will_do(cycle, _) => (0, cycle)
    :needs_too_much_rest(rest_needed) => (1, rest_needed)
    :overheats(heat_from_cold) => (2, heat_from_cold)
    :over_peak(choice_too_high) => (3, F64(choice_too_high))
  }
}

// Its cycle has the rest that would be offered.
data Candidate { limits: Limits, cycle: F64 }

// `best` has the shortest cycle of all that any pass has tried.
type Search { setup: Setup, best: Candidate? = none }

fn Search.move(self, limits: Limits) -> Motion { @setup.plan_move_within(limits) }

// A choice that's above the limit leaves it as it is.
fn lowered(limits: Limits, limit: Limit, index: Int) -> Limits {
  limit.set_in(limits, min(limit.choice(index), limit.value_in(limits)))
}

// How many choices to each side of the best are tried one by one.
const neighbors = 4

// The choices are up to 1% apart, so one can be luckier in its partner than the next, and that can
// mislead a search. So each limit takes a turn at being chosen first.
fn Search.explore(edit self, rests: Rests) -> Score {
  by_speed = @explore_by(:speed, rests)
  by_acceleration = @explore_by(:acceleration, rests)
  if by_speed.beats(by_acceleration) { by_speed } else { by_acceleration }
}

fn Search.explore_by(edit self, limit: Limit, rests: Rests) -> Score {
  typed = copy @setup.limits
  top = first_reaching(limit, @move(typed))
  valley = best_valley(0, top, index => Trial {
    score: @best_with(limit, index, rests),
    least_cycle: @move(lowered(typed, limit, index)).duration + rests.least,
  })

  var best = valley.score
  for index in max(valley.middle - neighbors, 0)..=min(valley.middle + neighbors, top) {
    found = @best_with(limit, index, rests)
    if found.beats(best) { best = found }
  }

  best
}

// The best that can be done with this choice for one limit, by lowering the other.
fn Search.best_with(edit self, limit: Limit, index: Int, rests: Rests) -> Score {
  chosen = lowered(@setup.limits, limit, index)
  other = if limit == :speed { Limit.acceleration } else { Limit.speed }
  passing = count_while(first_reaching(other, @move(chosen)) + 1, partner => {
    report.judge_peak(@setup, @move(lowered(chosen, other, partner))) == :within_rating
  })

  // A move that a lower choice gives too is left to that one, since ties would hide the way down.
  repeats = count_while(
    passing,
    partner => first_reaching(limit, @move(lowered(chosen, other, partner))) < index,
  )
  if repeats == passing { return :over_peak(index) }
  valley = best_valley(repeats, passing - 1, partner => {
    tried = lowered(chosen, other, partner)
    move = @move(tried)
    Trial { score: @score(tried, move, rests), least_cycle: move.duration + rests.least }
  })

  valley.score
}

fn Search.score(edit self, limits: Limits, move: Motion, rests: Rests) -> Score {
  winding = Heating(move, @setup.axis, @setup.continuous_torque, @setup.time_constant)
  needed = winding.rest_needed() else return :overheats(winding.hottest_from(0.0))

  cycle = move.duration + rest_to_offer(@setup.rest, needed)
  if @best is not some(best) or cycle < best.cycle { @best = Candidate { limits, cycle } }
  if needed > rests.most { return :needs_too_much_rest(needed) }
  :will_do(move.duration + max(rests.least, needed), needed)
}

// The first choice that doesn't hold this move back, but for rounding. Higher ones are no use.
fn first_reaching(limit: Limit, move: Motion) -> Int {
  top = if limit == :speed { move.profile.top_speed() } else { move.profile.top_acceleration() }
  count_while(last_choice, index => limit.choice(index) < top * (1.0 - 1e-12))
}

// How many of the first indexes hold, where none holds after one that doesn't.
fn count_while(count: Int, holds: fn(Int) -> Bool) -> Int {
  var low = 0, high = count
  while low < high {
    middle = (low + high) / 2
    if holds(middle) { low = middle + 1 } else { high = middle }
  }

  low
}

// There can be one at a crawl, and another where the move is over before the motor has warmed up.
const most_valleys = 2

// What one choice scores, and a time that no cycle with that choice or a lower one can beat.
data Trial { score: Score, least_cycle: F64 }

// Its middle has the best score among the choices from `bottom` to `top`.
fn best_valley(bottom: Int, top: Int, try_out: fn(Int) -> Trial) -> Valley {
  // First it halves the limit again and again, until the move alone takes too long.
  var stops = List<(Int, Score)>(), at = top
  loop {
    trial = try_out(at)
    stops.push((at, trial.score))
    is_too_slow =
      stops.any(((_, score)) => score is :will_do(cycle, _) and cycle <= trial.least_cycle)
    if at == bottom or is_too_slow { break }

    // Both limits' choices have the same digits, so halving either takes the same steps.
    half = count_while(at, index => Limit.speed.choice(index) < Limit.speed.choice(at) / 2.0)
    at = max(half, bottom)
  }

  // Then it closes in on the best of the stops that beat their neighbors.
  var valleys = List<Valley>()
  for i, (middle, score) in stops {
    (high, above) = stops[max(i - 1, 0)]
    (low, below) = stops[min(i + 1, stops.size - 1)]
    if not above.beats(score) and (low == middle or score.beats(below)) {
      valleys.push(Valley { low, middle, high, score })
    }
  }

  valleys.sort_with((first, second) => first.score.beats(second.score))
  valleys.truncate(most_valleys)
  var best = valleys[0]
  for edit valley in valleys {
    valley.close_in(index => try_out(index).score)
    if valley.score.beats(best.score) { best = valley }
  }

  best
}

// The score is the middle's, and neither end has a better one.
data Valley { low: Int, middle: Int, high: Int, score: Score }

// This is a golden-section search, which keeps trying a choice in the wider side.
fn Valley.close_in(edit self, score_of: fn(Int) -> Score) {
  while max(@middle - @low, @high - @middle) > 1 {
    if @middle - @low > @high - @middle {
      next = @middle - (@middle - @low + 1) * 3 / 8
      found = score_of(next)
      if @score.beats(found) {
        @low = next
      } else {
        (@high, @middle, @score) = (@middle, next, found)
      }
    } else {
      next = @middle + (@high - @middle + 1) * 3 / 8
      found = score_of(next)
      if found.beats(@score) {
        (@low, @middle, @score) = (@middle, next, found)
      } else {
        @high = next
      }
    }
  }
}
