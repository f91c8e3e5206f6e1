// Changes guarantees while a link is running.
import earpiece { Block, Mark, Player, Sender }
import ./sounds
import ./tapes { Tape, hear }

const turns = 40

fn tape_of(take sender: Sender) -> Tape { Tape(sender, sounds.soft_tone_and_noise(turns)) }

fn plain_tape() -> Tape { tape_of(Sender(65, [4, 4])) }

fn protected_tape() -> Tape {
  tape_of(Sender.protected(138, [4, 4], cushion: 2, repair: 1))
}

fn times(count: Size, bits: List<Int>) -> List<List<Int>> { List.filled(count, bits) }

// Gives the first feed 7 bits from packet 10, and 3 from packet 20.
fn with_solo(take tape: Tape) -> Tape {
  tape.send_until(10)
  tape.sender.set_guarantee(0, 7)
  expect tape.sender.bits_guaranteed(0) == 224 and tape.sender.bits_sent(0) == 128
  tape.send_until(20)
  tape.sender.set_guarantee(0, 3)
  expect tape.sender.bits_guaranteed(0) == 96
  tape.send_until(turns)
  tape
}

test "a new guarantee is reported at once, and applies from the next packet" {
  tape = with_solo(plain_tape())
  expect tape.bits == times(10, [128, 256]) + times(10, [224, 160]) + times(20, [96, 288])
  expect hear(each(0, 1), tape.packets) succeeds
}

test "a change that's out of range, already made or undone leaves every packet as it was" {
  var tape = plain_tape(), left_alone = plain_tape()
  tape.send_until(10)
  for bits in [2, 16, 0, -1, Int.min_value(), Int.max_value()] {
    expect tape.sender.set_guarantee(1, bits) fails :bad_guarantee(1)
    expect tape.sender.bits_guaranteed(1) == 128
  }

  tape.sender.set_guarantee(1, 4)
  tape.sender.set_guarantee(0, 7)
  tape.sender.set_guarantee(0, 4)
  tape.send_until(turns)
  left_alone.send_until(turns)
  expect tape.packets == left_alone.packets
}

test "a change before the first packet is as if the link had been made with it" {
  var tape = plain_tape(), made = tape_of(Sender(65, [7, 4]))
  tape.sender.set_guarantee(0, 7)
  tape.send_until(turns)
  made.send_until(turns)
  expect tape.packets == made.packets
}

test "a muted feed can be set, and stays muted" {
  var tape = plain_tape()
  tape.send_until(10)
  tape.sender.set_active(0, false)
  tape.send_until(25)
  tape.sender.set_guarantee(0, 6)
  expect not tape.sender.is_active(0)
  tape.send_until(30)
  tape.sender.set_active(0, true)
  tape.send_until(turns)
  expect tape.bits == times(19, [128, 256]) + times(11, [0, 384]) + times(10, [192, 192])
}

test "a change during a fade applies to the rest of it, and doesn't move it" {
  var tape = plain_tape()
  tape.send_until(10)
  tape.sender.set_active(0, false)
  tape.send_until(14)
  tape.sender.set_guarantee(0, 6)
  tape.send_until(turns)
  expect tape.bits == times(14, [128, 256]) + times(5, [192, 192]) + times(21, [0, 384])
}

test "a player repairs the turns on either side of a change" {
  (tape, plain, feed) = (with_solo(protected_tape()), with_solo(plain_tape()), each(0, 1))
  expect tape.bits == plain.bits

  var player = Player(feed), heard = List<Block>()
  for turn, packet in tape.packets {
    if turn is not 9 | 20 { expect player.offer(packet) == 2 }
    (block, mark) = player.take_block()
    heard.push(block)
    expect mark == match turn {
      0 | 1 => Mark.concealed
      11 | 22 => Mark.repaired
      else => Mark.arrived
    }
  }

  expect sounds.joined(heard) == sounds.delayed(hear(feed, plain.packets), 64)
}

test "a feed is heard exactly while another is changed before every packet" {
  ramp = sounds.ramp(turns)
  recordings = [sounds.in_blocks(ramp)] + sounds.soft_tone_and_noise(turns)
  var tape = Tape(Sender(130, [15, 4, 4]), recordings)
  for turn in 0..turns {
    tape.sender.set_guarantee(1, if turn % 2 == 0 { 7 } else { 3 })
    tape.send_next()
    expect tape.bits[turn] == if turn % 2 == 0 { [480, 224, 160] } else { [480, 96, 288] }
  }

  expect hear(0, tape.packets) == sounds.delayed(ramp, 24)
}

test "a change that doesn't fit is refused, even if the other feed is muted" {
  var tape = plain_tape(), left_alone = plain_tape()
  is_active = each(true, false)
  tape.sender.set_active(1, is_active)
  left_alone.sender.set_active(1, is_active)
  tape.send_until(10)
  expect tape.sender.set_guarantee(0, 9) fails :packet_too_small(69)
  tape.send_until(turns)
  left_alone.send_until(turns)
  expect tape.packets == left_alone.packets
}

test "a solo is handed over by lowering one feed and then raising the other" {
  is_plain = each(true, false)
  var tape = if is_plain { plain_tape() } else { protected_tape() }
  tape.sender.set_guarantee(0, 8)
  tape.send_until(10)
  if is_plain {
    expect tape.sender.set_guarantee(1, 8) fails :packet_too_small(81)
  } else {
    expect tape.sender.set_guarantee(1, 8) fails :packet_too_small(170)
  }

  tape.sender.set_guarantee(0, 4)
  tape.sender.set_guarantee(1, 8)
  tape.send_until(turns)
  expect tape.bits == times(10, [256, 128]) + times(30, [128, 256])
}
