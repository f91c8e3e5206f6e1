// Compares both ends with the model, through mutes, changes of guarantee, losses, late joins and
// restarts.
import earpiece { Block, Receiver, Sender }
import random
import ./codec_model { Listener, Verdict }
import ./links { Bits, Feeds }
import ./sounds { Sound }
import ./tapes { Tape }

// A real receiver and its model, which are given the same calls.
data Twins { real: Receiver, model: Listener, heard: List<Block> = [] }

fn Twins.new(feed: Size) -> Twins { Twins { real: Receiver(feed), model: Listener { feed } } }

fn Twins.decode(edit self, packet: [u8]) -> Verdict {
  block = @real.decode(packet) catch refusal {
    return match refusal {
      :damaged => :damaged
      :no_such_feed => :no_such_feed
      :early(count) => :early(count)
      :late(count) => :late(count)
    }
  }

  @heard.push(block)
  :played
}

// Takes one turn. An empty packet stands for one that was lost.
fn Twins.play(edit self, packet: [u8]) {
  verdict = @decode(packet)
  expect verdict == @model.offer(packet)
  if verdict != :played {
    @heard.push(@real.conceal())
    @model.conceal()
  }

  expect @real.due.map(due => Int(due)) == @model.due and @real.missed == @model.missed
}

fn Twins.restart(edit self) {
  @real.restart()
  @model.restart()
}

fn Twins.expect_same_sound(self) { expect sounds.joined(@heard) == @model.heard() }

// A feed, and a guarantee that may be out of range or not fit.
type Change = (u8, Asked)
type Asked = Int where 2 <= it <= 16

// Asks a real sender for a change, and makes it in `bits` too if the model allows it.
fn ask(edit sender: Sender, edit bits: List<Int>, change: Change) {
  feed = Int(change.0) % bits.size
  var wanted = copy bits
  wanted[feed] = change.1
  if codec_model.allows(sender.packet_size, wanted) {
    sender.set_guarantee(feed, change.1)
    bits = wanted
  } else if change.1 is 3..=15 {
    needed = links.smallest_size(wanted)
    expect sender.set_guarantee(feed, change.1) fails :packet_too_small(size) and size == needed
  } else {
    expect sender.set_guarantee(feed, change.1) fails :bad_guarantee(named) and named == feed
  }

  expect sender.bits_guaranteed(feed) == 32 * bits[feed]
}

// Returns a real sender's packets, once they've been compared with the model's.
fn send(
  feeds: [(Sound, Bits)],
  spare: Size,
  turns: Size,
  is_active: fn(Int, Int) -> Bool,
  changes_before: fn(Int) -> List<Change>,
) -> List<List<u8>> {
  var bits = links.guarantees(feeds), bits_by_turn = List<List<Int>>()
  size = links.smallest_size(bits) + spare
  recordings = links.recordings(feeds, turns, spare)
  var tape = Tape(Sender(size, bits), recordings)
  for turn in 0..turns {
    for feed in 0..feeds.size { tape.sender.set_active(feed, is_active(turn, feed)) }
    for change in changes_before(turn) { ask(edit tape.sender, edit bits, change) }
    bits_by_turn.push(bits)
    tape.send_next()
  }

  samples = recordings.map(blocks => sounds.joined(blocks))
  (expected, _) =
    codec_model.send(size, (turn, feed) => bits_by_turn[turn][feed], samples, is_active)
  expect tape.packets == expected
  tape.packets
}

// What can go wrong in one turn. A stray is another turn's packet.
type Fault = lost | flipped(u16) | cut(u8) | stray(u8) | restarted_on(u8)
data Turn { muted: [Bool; 6], changes: List<Change>, fault: Fault? }
type Turns = List<Turn> where it.size <= 24

test "any session matches the model" (feeds: Feeds<1, 6>, spare: u8, turns: Turns) {
  packets = send(
    feeds,
    spare,
    turns.size,
    (turn, feed) => not turns[turn].muted[feed],
    turn => turns[turn].changes,
  )

  // The last of these listens to a feed that the link doesn't have.
  for feed in 0..=feeds.size {
    var twins = Twins(feed)
    for number, turn in turns {
      var packet = copy packets[number]
      match turn.fault {
        none => {}
        :lost => packet.clear()
        :flipped(bit) => packet = links.with_bit_flipped(packet, Int(bit) % (8 * packet.size))
        :cut(size) => packet.truncate(size)
        :stray(other) => packet = copy packets[other % packets.size]
        :restarted_on(other) => {
          twins.restart()
          packet = copy packets[(number + other) % packets.size]
        }
      }

      twins.play(packet)
    }

    twins.expect_same_sound()
  }
}

test "long and wide sessions match the model, through mutes, losses and late joins" {
  set_time_limit(120s)
  (feed_count, turns) = each((2, 400), (9, 60), (40, 12))
  var rng = random.new(feed_count)
  feeds = List.filled_by(feed_count, feed => (Sound.all[(feed + 3) % 9], Bits(rng.between(3, 8))))
  packets = send(feeds, 2 * feed_count, turns, (turn, feed) => (turn + 7 * feed) % 50 < 35, _ => [])
  for feed in 0..feed_count {
    var twins = Twins(feed)
    joined = rng.below(turns / 3)
    for turn in joined..turns {
      // There are single losses, and outages that are long enough for the sound to die away.
      is_lost = rng.chance(0.15) or turn % 200 >= 170
      twins.play(if is_lost { List<u8>() } else { packets[turn] })
    }

    twins.expect_same_sound()
  }
}

// Some of these sounds come and go, so a change that forgot a feed's needs would show.
test "a long session with changes before most packets matches the model" {
  var rng = random.new(each(1, 2))
  feeds = Sound.all.map(sound => (sound, Bits(4)))
  packets = send(
    feeds,
    90,
    60,
    (turn, feed) => (turn + 7 * feed) % 50 < 35,
    _ => List.filled_by(rng.below(4), _ => (u8(rng.below(9)), Asked(rng.between(2, 16)))),
  )

  for feed in 0..feeds.size {
    var twins = Twins(feed)
    for packet in packets {
      twins.play(if rng.chance(0.15) { List<u8>() } else { packet })
    }

    twins.expect_same_sound()
  }
}

test "the most feeds that a link can have match the model" {
  set_time_limit(120s)
  feeds = List.filled_by(255, feed => (Sound.all[feed % 9], Bits(3)))
  packets = send(feeds, 20, 4, (turn, feed) => (turn + feed) % 40 != 0, _ => [])
  for feed in [0, 39, 127, 128, 254] {
    var twins = Twins(feed)
    for packet in [packets[0], packets[1], [], packets[3]] { twins.play(packet) }
    twins.expect_same_sound()
  }
}

// These reach setups and overloads that no sender would choose.
test "any bytes with a right checksum sound as the model says" (
  first: u16,
  bodies: List<[u8; 70]>,
  feed: Bool,
) {
  var twins = Twins(Int(feed))
  for turn, body in bodies {
    twins.play(codec_model.with_checksum(concat([(first +% u16.wrap(turn)).le_bytes(), [2], body])))
  }

  twins.expect_same_sound()
}
