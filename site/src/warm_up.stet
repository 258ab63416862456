// The geometry of the plot that shows the motor warming up, one move after another.
import ./plot { Point, Scale }
import ./report { Report }

const most_points = 80

pub data WarmUp { moves: Int, scale: Scale, points: List<Point> }

pub fn WarmUp.new(answers: Report) -> WarmUp {
  (winding, rest) = (answers.heating, answers.setup.rest)

  // After five time constants the heat has all but settled.
  settling = (5.0 / winding.cycle_in_time_constants(rest)).ceil().to_int_clamped(low: 10)
  moves = max(settling, winding.first_move_too_hot(rest) else 0)
  scale = Scale { bottom: 0.0, top: max(1.0, winding.hottest_ever(rest)) * 1.1 }

  count = min(moves, most_points)
  points = List.filled_by(count, i => {
    number = 1 + (moves - 1) * i / (count - 1)
    Point { x: F64(number) / F64(moves) * 100.0, y: scale.y(winding.hottest_in_move(number, rest)) }
  })

  WarmUp { moves, scale, points: [Point { x: 0.0, y: 100.0 }].list() + points }
}

pub fn WarmUp.x(self, move: F64) -> F64 { move / F64(@moves) * 100.0 }
