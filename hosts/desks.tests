import earpiece { Mark, block_size }
import ../demo/stages { Stage }
import ../tests/sounds

// It has one feed at 15 bits, and is plain if it has no cushion.
fn new_sender(cushion: Int) -> Sender {
  if cushion == 0 { Sender(72, [15]) } else { Sender.protected(152, [15], cushion, repair: 1) }
}

test "after the desk has missed some turns, the sound is back at the same delay" {
  (cushion, missed) = each((0, 1), (2, 3), (8, 300))
  var stage = Stage(new_sender(cushion))
  for turn in 0..1500 { _ = stage.play(sounds.ramp_block(32 * turn)) }
  stage.miss(missed)

  first = 1500 + missed
  for turn in first..3000 {
    expect stage.play(sounds.ramp_block(32 * turn)) == cushion
    if turn - cushion >= first + 14 {
      for i, sample in sounds.ramp_block(32 * (turn - cushion) - 24) {
        expect (Int(stage.heard[i]) - sample).abs() <= 16
      }
    }
  }

  expect stage.marks[first + cushion..].all(mark => mark == :arrived)
}

type Cushion = Int where 0 <= it <= 8
type Gap = Int where 0 <= it <= 40

test "however the desk misses turns, it loses only those" (cushion: Cushion, gaps: List<Gap>) {
  var stage = Stage(new_sender(cushion)), sent = List<Int>()
  for gap in gaps {
    stage.miss(gap)
    sent.push(stage.turn)
    expect stage.play() == cushion
  }

  stage.miss(cushion)
  for block, mark in stage.marks { expect (mark == :arrived) == sent.has(block - cushion) }
}

test "a gap of any length leaves a drifting clock within a turn of the desk" {
  var stage = Stage(new_sender(cushion: 2), each(100, -100), first_block_at: each(0.01, 0.99))
  expect stage.play() == 2
  stage.miss(each(1500, 1501, 40_000))
  for _ in 0..100 { expect stage.play() is some(1..=3) }
  expect stage.marks.last_items(96).all(mark => mark == :arrived)
}

test "a run lasts through a gap of a second, but not a longer one or a count that goes back" {
  var desk = Desk(new_sender(cushion: 0), Flash.blank())
  for (turn, run) in [(9000, 1), (9001, 1), (10_502, 1), (12_004, 2), (0, 3), (0, 4), (1, 4)] {
    desk.encode(turn, [sounds.ramp_block(0)])
    expect arrivals.open(desk.arrival)?.run == u32(run)
  }
}

test "a new run plays nothing from before its gap" {
  var stage = Stage(Sender.protected(296, [15], cushion: 4, repair: 3))
  for _ in 0..20 { _ = stage.play() }
  stage.miss(1501)
  for _ in 0..20 {
    expect stage.play([0; block_size]) == 4
    expect stage.heard == [0; block_size]
  }
}

test "a gap across the wrap of packet numbers costs only the turns that were missed" {
  set_time_limit(120s)
  var stage = Stage(new_sender(cushion: 2))
  for _ in 0..65_400 { expect stage.play() == 2 }
  stage.miss(300)
  expect stage.play() == 2

  // The packet's number comes after the run and a protected packet's 3 bytes of header.
  expect stage.desk.arrival.le32(0) == 1 and stage.desk.arrival.le16(7) == 164
  for _ in 1..100 { expect stage.play() == 2 }
  expect stage.marks[2..65_402].all(mark => mark == :arrived)
  expect stage.marks[65_402..65_701].all(mark => mark == :concealed)
  expect stage.marks[65_701..] == [Mark.repaired] + List.filled(98, Mark.arrived)
}

// This is why the demo and the other tests can stage a power cut by a restart.
test "a desk that's restarted sends what it would after a power cut" {
  var desk = Desk(new_sender(cushion: 2), Flash.blank())
  for turn in 0..3 { desk.encode(turn, [sounds.ramp_block(32 * turn)]) }

  var switched_on = Desk(new_sender(cushion: 2), desk.flash)
  desk.restart(new_sender(cushion: 2))
  first = each(0, 3, 10, 15_000)
  for turn in first..first + 3 {
    desk.encode(turn, [sounds.ramp_block(32 * turn)])
    switched_on.encode(turn, [sounds.ramp_block(32 * turn)])
    expect desk.arrival == switched_on.arrival
  }
}
