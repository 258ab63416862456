// What to change when a move asks for more than the motor's peak torque.
import ./form { Setup }
import ./motion { Motion }
import ./profile { Limits }

// The choices are the numbers with three significant digits, from 0.01 up to 10,000,000.
const choices = 9 * 900

fn choice(index: Int) -> F64 { F64.from_decimal(100 + index % 900, index / 900 - 4) }

fn is_gentle_enough(setup: Setup, acceleration: F64) -> Bool {
  move = Motion(profile.quickest(setup.travel(), Limits { ..setup.limits, acceleration }))
  acceleration < setup.limits.acceleration and setup.axis.peak(move).torque <= setup.peak_torque
}

// The highest acceleration limit that the motor can manage. It's none if even a crawl is too much.
pub fn gentler_acceleration(setup: Setup) -> F64? {
  if not is_gentle_enough(setup, choice(0)) { return none }
  var enough = 0, too_much = choices
  while too_much - enough > 1 {
    middle = (enough + too_much) / 2
    if is_gentle_enough(setup, choice(middle)) { enough = middle } else { too_much = middle }
  }

  choice(enough)
}
