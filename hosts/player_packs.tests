import earpiece { Sender }
import ../demo/stages { Stage }
import ../tests/links
import ./timing { turns_per_second }

// It has one feed at 4 bits.
fn new_sender(cushion: Int, repair: Int = 1) -> Sender {
  Sender.protected(links.protected_size(40, repair), [4], cushion, repair)
}

// This one has a feed at 15 bits.
fn clear_sender() -> Sender { Sender.protected(152, [15], cushion: 2, repair: 1) }

test "with clocks that agree, a player needs no trim and hides a lost packet" {
  var stage = Stage(new_sender(cushion: 2))
  for turn in 0..3 * turns_per_second {
    if turn % 100 == 50 { stage.lose(1) } else { expect stage.play() == 2 }
    expect stage.pack.trim() == 0
  }

  expect stage.marks.size == stage.turn and stage.concealed() == 2
}

test "a player finds a sender that has been restarted, and never hears the old one again" {
  var stage = Stage(new_sender(cushion: 3))
  for _ in 0..1499 { _ = stage.play() }
  held_up = stage.send()
  stage.end_turn()

  cushion = each(2, 3)
  stage.desk.restart(new_sender(cushion))
  for _ in 0..2 * turns_per_second {
    expect stage.play() == cushion
    expect stage.pack.offer(held_up) is none
  }

  expect stage.marks[1500 + cushion..].all(mark => mark == :arrived)
}

test "a player's clock doesn't follow a link that has fallen behind" {
  var stage = Stage(new_sender(cushion: 6))
  expect stage.play() == 6
  behind = each(2, 6, 7, 300)
  for turn in 0..3 * turns_per_second {
    answers = stage.land_held_up()
    if turn >= behind { expect answers == [6 - behind] }
    stage.hold_up(behind)
    expect stage.pack.trim() == 0
  }

  expect stage.play() == 6
}

test "a belt pack joins in the middle of a run, and gives no answer to a repeat" {
  var stage = Stage(clear_sender())
  for _ in 0..2 { stage.desk.restart(clear_sender()) }
  stage.lose(1000)
  expect stage.desk.arrival.le32(0) == 3

  stage.pack = PlayerPack(0)
  stage.marks.clear()
  for _ in 0..3000 {
    arrival = stage.send()
    expect stage.pack.offer(arrival) == 2
    expect stage.pack.offer(arrival) is none
    stage.end_turn()
    expect stage.pack.trim() == 0
  }

  expect stage.marks == [Mark.concealed, :repaired] + List.filled(2998, Mark.arrived)
}

test "a fast clock that a dropout left silent is back after a new run, or when switched on again" {
  set_time_limit(120s)
  var stage = Stage(clear_sender(), ppm_fast: 100)
  for _ in 0..1500 { _ = stage.play() }
  stage.lose(45_000)
  stage.marks.clear()
  for _ in 0..3000 {
    expect stage.play() == -3
    expect stage.pack.trim() == 0
  }

  expect stage.marks.all(mark => mark == :concealed)

  has_new_run = each(true, false)
  if has_new_run { stage.desk.restart(clear_sender()) } else { stage.pack = PlayerPack(0) }
  stage.marks.clear()
  for _ in 0..3000 { expect stage.play() == 2 }
  expect not stage.marks[..2].has(:arrived) and stage.marks[2..].all(mark => mark == :arrived)
}

// Packet 0 lands so many turns late. Those between are lost, or else land just after it.
fn hold_up_first(edit stage: Stage, turns: Size, has_backlog: Bool = false) {
  for turn in 0..turns {
    if turn == 0 or has_backlog { stage.hold_up(turns - turn) } else { stage.lose(1) }
  }

  _ = stage.land_held_up()
}

test "a player whose first packet was held up has its sound and its delay back in two seconds" {
  (cushion, held_up) = each((8, 24), (2, 30), (2, 300))
  var stage = Stage(new_sender(cushion))
  hold_up_first(edit stage, held_up)
  for _ in held_up..3000 { _ = stage.play() }
  for _ in 3000..6000 { expect stage.play() == cushion }
  expect stage.marks[3000..] == List.filled(3000, Mark.arrived)
  expect stage.pack.player.delay() == 56 + 32 * cushion
}

type Cushion = Int where 0 <= it <= 8
type HoldUp = Int where 0 <= it <= 3000

test "however long the first packet is held up, the singer soon hears every block" (
  cushion: Cushion,
  held_up: HoldUp,
  has_backlog: Bool,
) {
  var stage = Stage(if cushion == 0 { Sender(40, [4]) } else { new_sender(cushion) })
  hold_up_first(edit stage, held_up, has_backlog)
  var lag = held_up
  for _ in 0..turns_per_second + 10 {
    answer = stage.play() else panic("a whole packet has an answer")
    expect 0 <= answer - cushion <= lag
    lag = answer - cushion
  }

  expect stage.marks.last() == :arrived

  // A packet that's no later than the cushion allows is an ordinary one, and mustn't cost a block.
  if held_up <= cushion {
    expect not stage.marks[2 * held_up + cushion..].has(:concealed)
    expect lag == 0 or stage.pack.trim() == 200
  } else {
    expect lag == 0
  }
}
