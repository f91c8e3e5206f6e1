// Why the trim keeps a clock in pace for good. Only the prover uses this.
part of pacing

// A lag is in millionths of a turn. At a lag of 0 up to one turn, a packet that's on time is
// answered with the cushion.
const one_turn = 1_000_000

pub type Drift = Int where -100 <= it <= 100
pub type Turn = Int where 0 <= it <= 1500

// How fast the clock is by itself in one second, and when that second's highest answer is given.
pub data Second { ppm_fast: Drift, answered_at: Turn }

// Returns whether the lag stays less than a third of a turn outside the cushion's, with no restart.
pub fn stays_in_pace(cushion: Size, first_lag: Int, seconds: [Second]) -> Bool {
  require 1 <= cushion <= 8, 0 <= first_lag < one_turn
  claim result

  var pace = Pace(), lag = first_lag
  for second in seconds {
    // A drift is noticed within a second, and no trim is large enough to overshoot.
    invariant match pace.trim {
      -200 => -300_000 <= lag < 450_000
      0 => -150_000 <= lag < 1_150_000
      200 => 550_000 <= lag < 1_300_000
      else => false
    }

    ppm_fast = second.ppm_fast + pace.trim
    answer = cushion + (lag - ppm_fast * second.answered_at).floor_div(one_turn)
    if pace.should_catch_up(answer, cushion) { return false }

    pace.note(answer)
    pace.end_second(cushion)
    lag -= ppm_fast * 1500
    if not (-one_turn < 3 * lag < 4 * one_turn) { return false }
  }

  true
}
