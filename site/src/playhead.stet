// The moment of the move that the carriage shows and the plots read out.
import ./calculator

// It's kept as a share of the move, so that it stays inside one that's made shorter.
pub var share = 0.25
pub var is_playing = false

pub live time = @share * calculator.answers.motion.duration

// Most moves are over too soon to watch, and a few take too long.
pub live playing_time = calculator.answers.motion.duration.clamp(2.5, 8.0)

pub fn move_to(next: F64) {
  @is_playing = false
  @share = next.clamp(0.0, 1.0)
}

// A pointer that's only passing over the plots doesn't interrupt the playback.
pub fn hover_at(next: F64) {
  if not @is_playing { move_to(next) }
}

pub fn play() {
  @share = 0.0
  @is_playing = true
}

pub fn stop() { @is_playing = false }

task advance {
  run while @is_playing

  var last_frame = await Window.next_frame()
  while @share < 1.0 {
    now = await Window.next_frame()

    // A hidden tab gets no frames, so the gap is limited.
    seconds = min(now - last_frame, 100.0) / 1000.0
    last_frame = now
    @share = min(1.0, @share + seconds / @playing_time)
  }

  @is_playing = false
}
