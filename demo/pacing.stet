// Keeps a player in pace with the desk, by README.md's "Trimming the clock" and "Catching up".

part in_pace

import ./band { turns_per_second }

// A clock's drift only shows once it has taken a turn off the answers, so that turn has to be
// spare.
pub fn cushion_for(repair: Size, most_turns_late: Size) -> Int { repair + most_turns_late + 1 }

// How far apart the two clocks may be, in parts in a million.
const max_drift = 100

pub type Pace {
  // How much faster than by itself the clock should run, in parts in a million.
  pub readonly trim: Int = 0,

  has_been_slowed: Bool = false,
  was_far_behind: Bool = false,

  // These are of the second so far. Packets that were held up get lower answers.
  blocks: Size = 0,
  highest: Int? = none,
}

pub fn Pace.new() -> Pace { Pace {} }

pub fn Pace.restart(edit self) { self = Pace { has_been_slowed: @has_been_slowed } }

pub fn Pace.note(edit self, answer: Int) { @highest = max(@highest else answer, answer) }

// Whether to restart the player on the packet that got this answer. It waits for a second to end,
// so that a backlog which is still landing doesn't fix the new turns.
pub fn Pace.should_catch_up(self, answer: Int, cushion: Size) -> Bool {
  @was_far_behind and is_far_behind(answer, cushion)
}

// A restart costs blocks. So lag that an ordinary late packet can cause is trimmed out instead.
fn is_far_behind(answer: Int, cushion: Size) -> Bool { answer > 2 * cushion }

pub fn Pace.count_block(edit self, cushion: Size) {
  @blocks += 1
  if @blocks == turns_per_second { @end_second(cushion) }
}

// Each trim replaces the last. Trims that were added up would overshoot.
fn Pace.end_second(edit self, cushion: Size) {
  trim = @next_trim(cushion)
  was_far_behind = @highest is some(highest) and is_far_behind(highest, cushion)
  self = Pace { trim, has_been_slowed: @has_been_slowed or trim < 0, was_far_behind }
}

fn Pace.next_trim(self, cushion: Size) -> Int {
  // A plain link has one clock.
  if cushion == 0 { return 0 }

  // A clock that's known to be fast mustn't get ahead while nothing comes. That would look like a
  // link that has fallen behind, whereas a clock that's behind can always catch up.
  highest = @highest else return if @has_been_slowed { -max_drift } else { 0 }
  if highest > cushion { return 2 * max_drift }

  // Anything lower is a link that has fallen behind, whose lag would stay in the singer's ears.
  if highest == cushion - 1 { -2 * max_drift } else { 0 }
}
