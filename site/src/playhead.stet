// The moment of the move that the plots read out.
import ./calculator

// It's kept as a share of the move, so that it stays inside one that's made shorter.
pub var share = 0.25

pub live time = @share * calculator.answers.motion.duration

pub fn move_to(next: F64) { @share = next.clamp(0.0, 1.0) }
