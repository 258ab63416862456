// Everything that the page says about one setup, and the two verdicts.
import ./form { Setup }
import ./heating { Heating }
import ./motion { Motion }
import ./profile { Profile }
import ./torque { Peak }

pub data Report {
  setup: Setup,
  profile: Profile,
  motion: Motion,
  peak: Peak,
  effort: F64,
  heating: Heating,
  rest_needed: F64?,
}

pub fn Report.new(setup: Setup) -> Report {
  quickest = profile.quickest(setup.travel(), setup.limits)
  move = Motion(quickest)
  winding = Heating(move, setup.axis, setup.continuous_torque, setup.time_constant)
  Report {
    setup,
    profile: quickest,
    motion: move,
    peak: setup.axis.peak(move),
    effort: setup.axis.effort(move),
    heating: winding,
    rest_needed: winding.rest_needed(),
  }
}

pub fn Report.is_peak_within_rating(self) -> Bool { @peak.torque <= @setup.peak_torque }

pub type HeatVerdict = stays_cool | needs_more_rest | overheats_in_one_move

pub fn Report.heat_verdict(self) -> HeatVerdict {
  // A motor passes just when some rest is enough for it, and it's given that much.
  claim (result == :stays_cool) == (@rest_needed is some(needed) and @setup.rest >= needed)

  match @rest_needed {
    none => :overheats_in_one_move
    some(rest) if @setup.rest >= rest => :stays_cool
    some(_) => :needs_more_rest
  }
}

pub fn Report.rms_torque(self) -> F64 {
  heating.rms_torque(@effort, @motion.duration + @setup.rest)
}

// A rest is shown in whole milliseconds. It's rounded up, so that it's safe to copy.
pub fn whole_milliseconds(seconds: F64) -> Int {
  nearest = (seconds * 1000.0).round().to_int_clamped(0, 1_000_000_000_000)
  if F64(nearest) / 1000.0 >= seconds { nearest } else { nearest + 1 }
}
