// Keeps a player in pace with the desk, by README.md's "Trimming the clock" and "Catching up".
//
// An answer is how many blocks come before a packet's own. One above the cushion means that the
// player has lag to lose. One below it means that the packet is late, or the player has got ahead.

part in_pace

import ./timing { turns_per_second }

// A clock's drift only shows once it has taken a turn off the answers, so that turn has to be
// spare.
pub fn cushion_for(repair: Size, most_turns_late: Size) -> Int { repair + most_turns_late + 1 }

// How far apart the two clocks may be, in parts in a million.
const max_drift = 100

// What the trims so far have shown of the belt pack's clock.
type Tendency = unknown | slow | fast

// A fast clock is sped up too, when it has lag to lose, so that doesn't make it a slow one.
fn Tendency.after(self, trim: Int) -> Tendency {
  if trim < 0 { :fast } else if trim > 0 and self == :unknown { :slow } else { self }
}

pub type Pace {
  // How much faster than by itself the clock should run, in parts in a million.
  pub readonly trim: Int = 0,

  tendency: Tendency = :unknown,

  // This is of the last second's highest answer.
  was_far_too_high: Bool = false,

  // These are of the second so far. Packets that were held up get lower answers.
  blocks: Size = 0,
  highest: Int? = none,
}

pub fn Pace.new() -> Pace { Pace {} }

pub fn Pace.restart(edit self) { self = Pace { tendency: @tendency } }

pub fn Pace.note(edit self, answer: Int) { @highest = max(@highest else answer, answer) }

// Whether to restart the player on the packet that got this answer. It waits for a second to end,
// so that a backlog which is still landing doesn't fix the new turns.
pub fn Pace.should_catch_up(self, answer: Int, cushion: Size) -> Bool {
  @was_far_too_high and is_far_too_high(answer, cushion)
}

// A restart costs blocks. So lag that an ordinary late packet can cause is trimmed out instead.
fn is_far_too_high(answer: Int, cushion: Size) -> Bool { answer > 2 * cushion }

pub fn Pace.count_block(edit self, cushion: Size) {
  @blocks += 1
  if @blocks == turns_per_second { @end_second(cushion) }
}

// Each trim replaces the last. Trims that were added up would overshoot.
fn Pace.end_second(edit self, cushion: Size) {
  trim = @next_trim(cushion)
  was_far_too_high = @highest is some(highest) and is_far_too_high(highest, cushion)
  self = Pace { trim, tendency: @tendency.after(trim), was_far_too_high }
}

fn Pace.next_trim(self, cushion: Size) -> Int {
  // A plain link has one clock.
  if cushion == 0 { return 0 }

  match @highest {
    some(highest) if highest > cushion => 2 * max_drift
    some(highest) if highest == cushion => 0
    some(highest) if highest == cushion - 1 => -2 * max_drift

    // The link has fallen behind. A slow clock mustn't drift after it, or its lag would be heard.
    some(highest) if highest < 0 => if @tendency == :slow { max_drift } else { 0 }

    // The second said nothing of the clock. A fast one mustn't get ahead, which would look like a
    // link that has fallen behind, whereas one that lags can always catch up.
    else => if @tendency == :fast { -max_drift } else { 0 }
  }
}
