// Runs the demo's desk and player for minutes on end, with clocks that are up to 100 ppm apart.
import earpiece { Mark, Sender }
import random
import /demo/stages { Stage }
import /hosts/pacing

// `turns_late` gives each packet's fate, which is none if it's lost. Packet 0 has to be on time.
fn check_link(take stage: Stage, turns: Size, turns_late: fn(Int) -> Int?) {
  cushion = stage.desk.sender.cushion()
  link = "cushion {cushion}, {stage.ppm_fast} ppm fast, first block at {stage.next_block_at}"
  for turn in 0..turns {
    _ = stage.land_held_up()
    match turns_late(turn) {
      some(0) => {
        answer = stage.play() else panic("{link}: packet {turn} has no answer")
        if (answer - cushion).abs() > 1 { panic("{link}: packet {turn} is answered with {answer}") }
      }
      some(late) => stage.hold_up(late)
      none => stage.lose(1)
    }
  }

  if stage.concealed() != cushion or stage.marks[cushion..].has(:concealed) {
    panic("{link}: {stage.concealed()} blocks are concealed")
  }
}

fn check_single_losses(ppm_fast: Int) {
  cushion = pacing.cushion_for(repair: 1, most_turns_late: 0)
  if cushion > 2 { panic("a cushion of {cushion} is too long") }
  stage = Stage(Sender.protected(296, [15], cushion, repair: 1), ppm_fast)
  check_link(stage, 900_000, turn => if turn % 100 == 50 { none } else { 0 })
}

fn check_late_repairs(ppm_fast: Int, first_block_at: F64) {
  cushion = pacing.cushion_for(repair: 3, most_turns_late: 2)
  if cushion > 6 { panic("a cushion of {cushion} is too long") }
  stage = Stage(Sender.protected(296, [15], cushion, repair: 3), ppm_fast, first_block_at)
  check_link(stage, 90_000, turn => match turn % 100 {
    50..=52 => none
    53 => 2
    else => 0
  })
}

// Draws any clock, and any link that README.md has a cushion for. It loses and holds up as much as
// that allows.
fn check_drawn_link(seed: Int) {
  var rng = random.new(seed), lost = 0
  repair = rng.between(0, 3)
  most_turns_late = rng.between(0, 7 - repair)
  ppm_fast = [100, -100, rng.between(-100, 100)][seed % 3]
  sender = Sender.protected(168, [4], pacing.cushion_for(repair, most_turns_late), repair)
  check_link(Stage(sender, ppm_fast, rng.float()), 45_000, turn => {
    if turn == 0 { return 0 }
    lost = if lost < repair and rng.chance(0.6) { lost + 1 } else { 0 }
    if lost > 0 { none } else { rng.between(0, most_turns_late) }
  })
}

// The link has worked for some seconds, and then loses everything for a while.
fn check_dropout(ppm_fast: Int, seconds: Size, worked: Size = 30) {
  var stage = Stage(Sender.protected(88, [4], cushion: 2, repair: 1), ppm_fast)
  for _ in 0..1500 * worked { _ = stage.play() }
  stage.lose(1500 * seconds)
  for _ in 0..3000 { _ = stage.play() }
  stage.marks.clear()
  for _ in 0..45_000 { _ = stage.play() }
  answer = stage.play() else panic("{ppm_fast} ppm fast: there's no answer")
  if stage.concealed() > 0 or (answer - 2).abs() > 1 {
    panic("{ppm_fast} ppm fast, {seconds} s: {stage.concealed()} concealed, and answered {answer}")
  }
}

// The link has worked for half a minute, and then has every packet late for a minute. Returns the
// marks from when it slipped.
fn marks_behind(ppm_fast: Int, turns_late: Size) -> List<Mark> {
  cushion = pacing.cushion_for(repair: 1, most_turns_late: 3)
  var stage = Stage(Sender.protected(88, [4], cushion, repair: 1), ppm_fast)
  for _ in 0..45_000 { _ = stage.play() }
  stage.marks.clear()

  for _ in 0..90_000 {
    _ = stage.land_held_up()
    stage.hold_up(turns_late)
  }

  stage.marks
}

fn check_slips(ppm_fast: Int) {
  if marks_behind(ppm_fast, turns_late: 3).has(:concealed) {
    panic("{ppm_fast} ppm fast: lateness that the cushion allows has cost a block")
  }

  if marks_behind(ppm_fast, turns_late: 8)[8..].has(:arrived) {
    panic("{ppm_fast} ppm fast: a link that has fallen behind is followed")
  }
}

fn main() {
  for ppm_fast in [100, -100] { check_single_losses(ppm_fast) }
  for ppm_fast in [100, 20, 0, -100] {
    for first_block_at in [0.01, 0.99] { check_late_repairs(ppm_fast, first_block_at) }
  }

  for seed in 0..90 { check_drawn_link(seed) }
  for ppm_fast in [100, 20, 0, -100] {
    for seconds in [1, 5, 10, 30] { check_dropout(ppm_fast, seconds) }
    check_slips(ppm_fast)
  }

  // The first of these come before the clock's first trim.
  for ppm_fast in [100, -100] {
    for worked in 1..=6 { check_dropout(ppm_fast, 4, worked) }
  }
}
