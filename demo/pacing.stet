// Keeps a player in pace with the desk, by README.md's "Trimming the clock".
import ./band { turns_per_second }

pub fn cushion_for(repair: Size, most_turns_late: Size) -> Int { max(repair + most_turns_late, 1) }

pub type Pace {
  // How much faster than by itself the clock should run, in parts in a million.
  pub readonly trim: Int = 0,

  // These are of the second so far.
  blocks: Size = 0,
  highest: Int? = none,
}

pub fn Pace.new() -> Pace { Pace {} }

pub fn Pace.note(edit self, answer: Int) { @highest = max(@highest else answer, answer) }

pub fn Pace.count_block(edit self, cushion: Size) {
  @blocks += 1
  if @blocks < turns_per_second { return }
  self = Pace { trim: @trim + 20 * ((@highest else cushion) - cushion).sign() }
}
