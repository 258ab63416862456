// The carriage on its rail, and the controls that play the move.
import icons { Icon }
import ./figures
import ./playhead
import ./report { Report }

// These are in the drawing's own units.
const first_stop = 135.0
const rail_length = 790.0
const strobe_flashes = 30

pub view PlayButton(duration: F64) {
  live pace = playhead.playing_time / duration

  <span class="pace">
    if @pace > 1.05 { "{figures.plain(@pace, 2)}× slower than life" }
    if @pace < 0.95 { "{figures.plain(1.0 / @pace, 2)}× faster than life" }
  </span>
  <button
    class="primary small"
    on.click={if playhead.is_playing { playhead.stop() } else { playhead.play() }}
  >
    <Icon name={if playhead.is_playing { icons.square } else { icons.play }}/>
    if playhead.is_playing { "Stop" } else { "Play" }
  </button>
}

fn rail_x(answers: Report, time: F64) -> F64 {
  (
    first_stop + answers.motion.state_at(time).position / answers.motion.distance * rail_length
  ).round_to(2)
}

pub view Rail(answers: Report) {
  live x = rail_x(answers, playhead.time)
  live push = answers.setup.axis.torque_at(answers.motion, playhead.time) / answers.peak.torque

  <svg
    viewBox="0 0 1000 72"
    role="img"
    aria-label="The carriage on its rail, with marks at equal steps of time"
  >
    <rect class="motor" x="2" y="12" width="52" height="52" rx="9"/>
    <rect class="belt" x="13" y="23" width="984" height="30" rx="15"/>
    <Pulley x={28.0} travel={@x}/>
    <Pulley x={982.0} travel={@x}/>
    <rect class="rail" x="90" y="35" width="874" height="6" rx="2"/>
    <rect class="stop" x={first_stop - 41.0} y="14" width="6" height="27" rx="2"/>
    <rect class="stop" x={first_stop + rail_length + 35.0} y="14" width="6" height="27" rx="2"/>
    for flash in 0..=strobe_flashes {
      share = F64(flash) / F64(strobe_flashes)
      at = rail_x(answers, share * answers.motion.duration)
      <line class="strobe" class.passed={share <= playhead.share} x1={at} x2={at} y1="60" y2="70"/>
    }
    <g id="carriage" transform="translate({@x} 0)">
      <rect class="body" x="-35" y="4" width="70" height="40" rx="6"/>
      <path class="body" d="M-6 43L0 57L6 43Z"/>
      <Push share={@push}/>
    </g>
  </svg>
}

view Pulley(x: F64, travel: F64) {
  <g
    class="pulley"
    transform="translate({x} 38) rotate({(travel / 15.0).to_degrees().round_to(1)})"
  >
    <circle r="13"/>
    <circle r="2"/>
    <path d="M2 0H12"/>
  </g>
}

// The arrow on the carriage is the motor's push, as a share of its peak.
view Push(share: F64) {
  live tip = (share * 24.0).round_to(1)
  live head = min(6.0, @tip.abs())
  live barb = -@head * share.sign()

  if @tip.abs() >= 1.0 {
    <path class="push" d="M{-@tip} 24H{@tip}m{@barb} {-@head}L{@tip} 24l{@barb} {@head}"/>
  }
}
