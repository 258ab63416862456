// The geometry of the plot that shows the motor warming up, one move after another.
import ./figures
import ./plot { Point, Scale }
import ./report { Report }

const most_points = 80

// The plot is 100 high, which is 10rem, and a label is 7. One that came closer than these to the
// label at zero or at the rating would crowd it, and is left out.
const gap_above_zero = 12.0
const gap_beside_rating = 10.0

pub data WarmUp { moves: Int, scale: Scale, points: List<Point> }

pub fn WarmUp.new(answers: Report) -> WarmUp {
  (winding, rest) = (answers.heating, answers.setup.rest)

  // After five time constants the heat has all but settled.
  settling = (5.0 / winding.cycle_in_time_constants(rest)).ceil().to_int_clamped(low: 10)
  moves = max(settling, winding.first_move_too_hot(rest) else 0)
  scale = Scale { bottom: 0.0, top: max(1.0, winding.hottest_ever(rest)) * 1.1 }

  count = min(moves, most_points)
  points = List.filled_by(count, i => {
    number = 1 + (moves - 1) * i / (count - 1)
    Point { x: F64(number) / F64(moves) * 100.0, y: scale.y(winding.hottest_in_move(number, rest)) }
  })

  WarmUp { moves, scale, points: [Point { x: 0.0, y: 100.0 }].list() + points }
}

pub fn WarmUp.x(self, move: F64) -> F64 { move / F64(@moves) * 100.0 }

pub data Label { text: Text, y: F64 }

// The rating always has a label. Zero and the hottest that it gets have theirs if there's room.
pub fn WarmUp.labels(self, hottest: F64) -> List<Label> {
  rating = Label { text: "100%", y: @scale.y(1.0) }
  zero = Label { text: "0", y: 100.0 }
  settled = Label { text: figures.percent(hottest), y: @scale.y(hottest) }
  var labels = [rating].list()
  if rating.y < zero.y - gap_above_zero { labels.push(zero) }
  if settled.y < zero.y - gap_above_zero and (settled.y - rating.y).abs() > gap_beside_rating {
    labels.push(settled)
  }

  labels
}
