// Compares a player with the model, whatever it's offered and in whatever order.
import earpiece { Block, Player, Sender }
import random
import ./codec_model
import ./links { Repair }
import ./protection_model { Answer, Hoarder }
import ./sounds
import ./tapes { hear }

// A real player and its model, which are given the same calls.
data Twins { real: Player, model: Hoarder, heard: List<Block> = [] }

fn Twins.new(feed: Size) -> Twins { Twins { real: Player(feed), model: Hoarder(feed) } }

fn answer_of(edit player: Player, packet: [u8]) -> Answer {
  count = player.offer(packet) catch refusal {
    return match refusal {
      :damaged => :damaged
      :no_such_feed => :no_such_feed
      :another_link => :another_link
      :early(turns) => :early(turns)
      :late(turns) => :late(turns)
      :repeat => :repeat
    }
  }

  :accepted(count)
}

fn Twins.offer(edit self, packet: [u8]) {
  expect answer_of(edit @real, packet) == @model.offer(packet)
  expect @real.delay() == @model.delay()
}

fn Twins.take_block(edit self) {
  (block, mark) = @real.take_block()
  @heard.push(block)
  expect mark.name == @model.take_block()
}

fn Twins.restart(edit self) {
  @real.restart()
  @model.restart()
}

// Plays all that's held, and once more round the ring.
fn Twins.expect_same_sound(edit self) {
  for _ in 0..64 { @take_block() }
  expect sounds.joined(@heard) == @model.heard()
}

// The packets of a link of two feeds. A cushion of 0 makes a plain one.
fn send(cushion: Int, repair: Int, turns: Size, seed: Int = 0) -> List<List<u8>> {
  var sender = if cushion == 0 {
    Sender(60, [4, 5])
  } else {
    Sender.protected(links.protected_size(60, repair), [4, 5], cushion, repair)
  }

  tapes.send(sender, [sounds.blocks(:hiss, turns, seed), sounds.blocks(:noise, turns, seed)])
}

test "long sessions match the model, through losses, strays, damage and restarts" {
  set_time_limit(120s)
  (cushion, repair) = each((0, 0), (1, 0), (1, 1), (2, 1), (3, 3), (5, 2), (8, 0), (8, 3))
  packets = send(cushion, repair, 300)

  // The first of these other senders can't be told from this one, and has other sound.
  others = [send(cushion, repair, 300, seed: 1), send(0, 0, 300), send(2, 2, 300), send(3, 1, 300)]
  var rng = random.new(4 * cushion + repair)
  for feed in 0..3 {
    var twins = Twins(feed)
    for turn in 0..300 {
      for _ in 0..rng.below(4) {
        reach = if rng.chance(0.1) { 40 } else { cushion + 1 }
        number = (turn + rng.between(-reach, reach)).floor_mod(300)
        var packet = copy packets[number]
        if rng.chance(0.1) { packet = copy others[rng.below(4)][number] }
        if rng.chance(0.05) { packet[rng.below(packet.size)] ^= 16 }
        twins.offer(packet)
      }

      twins.take_block()
      if rng.chance(0.02) { twins.restart() }
    }

    twins.expect_same_sound()
  }
}

type Near = Int where -40 <= it <= 40
type Bodies = List<[u8; 80]> where 1 <= it.size <= 4
type Step = offer(Near, Bodies) | offer_far(u16, Bodies) | bytes(List<u8>) | take_block | restart

fn forged(number: Int, bodies: Bodies) -> List<u8> {
  turns = List.filled_by(bodies.size, age => {
    codec_model.with_checksum(concat([u16.wrap(number - age).le_bytes(), [2], bodies[age]]))
  })

  protection_model.bundle(8 + 4 * 87, 4, 3, turns)
}

// These reach setups that no sender would choose, and numbers on both sides of the wrap.
test "any bytes with right checksums sound as the model says" (steps: List<Step>, feed: Bool) {
  var twins = Twins(Int(feed))
  for step in steps {
    match step {
      :offer(number, bodies) => twins.offer(forged(number, bodies))
      :offer_far(number, bodies) => twins.offer(forged(number, bodies))
      :bytes(bytes) => {
        twins.offer(protection_model.with_checksum(concat([[4, 3], bytes])))
        twins.offer(codec_model.with_checksum(bytes))
      }
      :take_block => twins.take_block()
      :restart => twins.restart()
    }
  }

  twins.expect_same_sound()
}

type Lateness = Int where 0 <= it <= 5

// This is the README's advice on choosing them, less the turn that it adds for the clocks.
test "a cushion of the repair plus the worst lateness hides any losses that the repair spans" (
  repair: Repair,
  lateness: Lateness,
  seed: u16,
) {
  cushion = max(repair + lateness, 1)
  packets = send(cushion, repair, 40)
  var rng = random.new(seed), landings = List.filled(40 + lateness, List<Int>()), lost = 0
  landings[0].push(0)
  for number in 1..40 {
    lost = if lost < repair and rng.chance(0.6) { lost + 1 } else { 0 }
    if lost == 0 { landings[number + rng.below(lateness + 1)].push(number) }
  }

  var player = Player(1), heard = List<Block>()
  for edit numbers in landings[..40] {
    rng.shuffle(edit numbers)
    for number in numbers { _ = player.offer(packets[number]) }
    heard.push(player.take_block().0)
  }

  expect sounds.joined(heard) == sounds.delayed(hear(1, send(0, 0, 40)), 32 * cushion)
}
