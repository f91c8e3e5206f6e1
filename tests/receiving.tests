import earpiece { Block, Receiver, Refusal, Sender }
import ./codec_model
import ./links { Bits, Feeds }
import ./sounds { Pitch, Sound }
import ./tapes { Tape, hear, losing }

// Sends one feed at exactly this many bits a sample.
fn send_alone(blocks: [Block], bits: Int) -> List<List<u8>> {
  tapes.send(Sender(links.smallest_size([bits]), [bits]), [copy blocks])
}

fn errors(heard: [Int], wanted: [Int]) -> List<Int> {
  List.filled_by(heard.size, at => heard[at] - wanted[at])
}

fn peak(samples: [Int]) -> Int { samples.map(sample => sample.abs()).max() else 0 }

test "what's heard matches the model" (feeds: Feeds<1, 4>, spare: u8, seed: u8) {
  bits = links.guarantees(feeds)
  size = links.smallest_size(bits) + spare
  recordings = links.recordings(feeds, 6, seed)
  (_, expected) = codec_model.send(
    size,
    (_, feed) => bits[feed],
    recordings.map(blocks => sounds.joined(blocks)),
    (_, _) => true,
  )
  packets = tapes.send(Sender(size, bits), recordings)
  for feed in 0..feeds.size { expect hear(feed, packets) == expected[feed] }
}

test "every feed has the same delay, whatever its sound and its bits" {
  expect earpiece.filter_delay == 24 and earpiece.delay == 56
  recordings = [Sound.chord, :hiss, :noise, :clicks].map(sound => sounds.blocks(sound, 30))
  packets = tapes.send(Sender(each(83, 120, 400), [4, 3, 3, 4]), recordings)
  for feed, blocks in recordings {
    (heard, sent) = (hear(feed, packets), sounds.joined(blocks))
    delays = List.filled_by(64, delay => sounds.energy(errors(heard, sounds.delayed(sent, delay))))
    expect delays.find_min_by(error => error) == 24
  }
}

test "with bits to spare, the sound comes back exactly" {
  blocks = sounds.blocks(each(Sound.silence, :hiss, :tone, :chord), 30)
  expect hear(0, send_alone(blocks, 15)) == sounds.delayed(sounds.joined(blocks), 24)
}

test "a chord's noise is 40 dB down at 4 bits a sample" {
  blocks = sounds.blocks(:chord, 100)
  sent = sounds.delayed(sounds.joined(blocks), 24)
  expect 10_000 * sounds.energy(errors(hear(0, send_alone(blocks, 4)), sent)) < sounds.energy(sent)
}

test "sound at full scale clips, and never wraps" {
  blocks = sounds.blocks(each(Sound.square, :rails, :lowest), 40)
  sent = sounds.delayed(sounds.joined(blocks), 24)
  heard = hear(0, send_alone(blocks, each(4..16)))
  expect heard.has(-32_768)
  for at in 24..sent.size { expect heard[at].sign() == sent[at].sign() }
}

// Sends a tone that's too loud for 16 bits, and returns the samples that went in at a rail and were
// heard with another sign, each as its position and what was heard.
fn cracks(hertz: Int, level: Int, bits: Int) -> List<(Int, Int)> {
  sent = sounds.tone(F64(hertz), F64(level), turns: 40).map(sum => Int(earpiece.clip(sum)))
  heard = hear(0, send_alone(sounds.in_blocks(sent), bits))
  var found = List<(Int, Int)>()
  for at, sample in heard[24..] {
    if sent[at] is -32_768 | 32_767 and sample.sign() != sent[at].sign() {
      found.push((at, sample))
    }
  }

  found
}

test "an overdriven tone at 14,300 Hz keeps its sign on the lowest guarantee" {
  expect cracks(14_300, 90_000, earpiece.min_bits) == []
}

type Overload = Int where 32_768 <= it <= 1_000_000

test "any overdriven tone keeps its sign on any guarantee" (hertz: Pitch, level: Overload) {
  for bits in earpiece.min_bits..=15 { expect cracks(hertz, level, bits) == [] }
}

test "a square wave at full scale keeps its sign at 3 bits" {
  half = each(7, 16, 35, 50, 333)
  square = List.filled_by(32 * 40, at => if at / half % 2 == 0 { 32_767 } else { -32_768 })
  heard = hear(0, send_alone(sounds.in_blocks(square), 3))
  expect heard.has(32_767) and heard.has(-32_768)
  for at, sample in heard[24..] { expect sample.sign() == square[at].sign() }
}

// Coarse codes can change a sample's sign too. So to tell them from a wrap, this looks at what the
// codes add up to in numbers that have no limit.
test "at any bits, a sum that passes a rail is heard as that rail" {
  packets = send_alone(sounds.blocks(each(Sound.square, :rails), 40), each(3..16))
  var model = codec_model.Listener { feed: 0 }
  for packet in packets { expect model.offer(packet) == :played }
  sums = codec_model.merge_unclipped(model.bands)
  expect sums.any(sum => sum > 32_767) and sums.any(sum => sum < -32_768)
  expect hear(0, packets) == sums.map(sum => sum.clamp(-32_768, 32_767))
}

test "packets of 1 or 2 bits a sample, as an older sender makes, are still played" {
  bits = each(1, 2)
  sound = sounds.joined(sounds.blocks(each(Sound.all), 40))
  (packets, expected) =
    codec_model.send(links.smallest_size([bits]), (_, _) => bits, [sound], (_, _) => true)
  expect hear(0, packets) == expected[0]
}

test "silence after any sound is exactly silent, even on the fewest bits" {
  blocks = sounds.blocks(each(Sound.all), 10) + sounds.blocks(:silence, 90)
  expect peak(hear(0, send_alone(blocks, each(3, 4)))[32 * 80..]) == 0
}

test "a muted feed falls silent, and comes back with the same delay" {
  blocks = sounds.blocks(:chord, 100)
  var tape = Tape(Sender(72, [3]), [blocks])
  for turn in 0..100 {
    tape.sender.set_active(0, not (10 <= turn < 60))
    tape.send_next()
  }

  heard = hear(0, tape.packets)
  expect peak(heard[32 * 40..32 * 60]) == 0
  faded_in = 32 * 60 + 255 + 24
  expect heard[faded_in..] == sounds.delayed(sounds.joined(blocks), 24)[faded_in..]
}

test "lost packets heal within 10 ms" (sound: Sound, bits: Bits, lost: [Bool; 20], seed: u8) {
  packets = send_alone(sounds.blocks(sound, 50, seed), bits)
  arrived = losing(packets, turn => turn < 20 and lost[turn])
  expect peak(errors(hear(0, arrived), hear(0, packets))[32 * (20 + 15)..]) <= 2
}

// Sends a tone, and loses every so many packets from `first_lost` on. Returns the loudest sample
// that's heard.
fn thump(tone: [Int], bits: Int, first_lost: Size, lost_every: Size) -> Int {
  packets = send_alone(sounds.in_blocks(tone), bits)
  arrived = losing(packets, turn => turn >= first_lost and (turn - first_lost) % lost_every == 0)
  peak(hear(0, arrived))
}

// After a loss the predictor's error is added to the sound, so some overshoot can't be avoided.
test "the thump after a loss is under three times the sound's peak" {
  hertz = each(60.0, 220.0, 700.0, 1100.0, 1500.0, 2100.0, 3000.0, 4300.0, 9000.0)
  tone = sounds.tone(hertz, 3000.0, turns: 120)
  expect thump(tone, bits: 5, first_lost: 5, lost_every: each(2, 7, 11)) < 3 * 3000
}

// The lowest band has about four samples of each cycle here, and which ones they are drifts slowly.
// That once let the mode that rings longest win by luck, for peaks of 9,471 and 10,040 at 2,998 Hz.
test "a tone near 3 kHz thumps no louder than the others" {
  tone = sounds.tone(each(2990.0, 2998.0, 3004.0, 3114.0), 3000.0, turns: 300)
  expect thump(tone, bits: each(3, 5, 15), first_lost: 5, lost_every: each(2, 17)) < 3 * 3000
}

// These tones' differences are just over a power of two, where a step is at its coarsest.
test "a tone near 9 kHz at 3 bits thumps no louder than the others" {
  (hertz, level) = each((9071.0, 4437), (9061.0, 2219), (9069.0, 554))
  tone = sounds.tone(hertz, F64(level), turns: 100)
  expect thump(tone, bits: 3, first_lost: each(0, 1), lost_every: 2) < 3 * level
}

test "a dead link dies away to silence" {
  packets = send_alone(sounds.blocks(each(Sound.all), 10), 4) + List.filled(50, List<u8>())
  expect peak(hear(0, packets)[32 * 55..]) == 0
}

test "a packet is only played in its own turn" {
  packets = send_alone(sounds.blocks(:tone, 8), 4)
  var receiver = Receiver(0)
  expect receiver.conceal() == [0; 32]
  expect receiver.decode(packets[1]) succeeds
  expect receiver.decode(packets[1]) fails :late(1)
  expect receiver.decode(packets[4]) fails :early(2)
  _ = receiver.conceal()
  _ = receiver.conceal()
  expect receiver.missed == 2
  expect receiver.decode(packets[2]) fails :late(2)
  expect receiver.decode(packets[4]) succeeds
  expect receiver.missed == 0
  receiver.restart()
  expect receiver.decode(packets[0]) succeeds
}

expect "{Refusal.late(1)}" == "the packet is 1 turn late"
expect "{Refusal.early(2)}" == "the packet is 2 turns early"
expect "{Refusal.no_such_feed}" == "the link doesn't have this feed"
expect "{Refusal.damaged}" == "the packet is damaged"

test "stray packets change nothing that's heard" (strays: List<(u8, u8)>) {
  packets = send_alone(sounds.blocks(:chord, 12), 4)
  var receiver = Receiver(0), heard = List<Block>()
  for turn, packet in packets {
    for (at, stray) in strays {
      if turn > 0 and at % 12 == turn and stray % 12 != turn {
        expect receiver.decode(packets[stray % 12]) fails :early(_) | :late(_)
      }
    }

    expect receiver.decode(packet[1..]) fails :damaged
    heard.push(receiver.decode(packet))
  }

  expect sounds.joined(heard) == hear(0, packets)
}

test "turns carry on when the packet numbers wrap" {
  numbered = [65_535, 0, 1].map(number => codec_model.with_checksum(concat([
    u16(number).le_bytes(),
    [1, 0, 0, 0, 0, 0],
  ])))
  var receiver = Receiver(0)
  expect receiver.decode(numbered[0]) succeeds
  expect receiver.decode(numbered[2]) fails :early(1)
  expect receiver.decode(numbered[1]) succeeds
  expect receiver.decode(numbered[0]) fails :late(2)
}

test "a packet that's half of all the numbers ahead counts as late" {
  packets = send_alone(sounds.blocks(:silence, 32_770), 3)
  var receiver = Receiver(0)
  expect receiver.decode(packets[0]) succeeds
  expect receiver.decode(packets[32_768]) fails :early(32_767)
  expect receiver.decode(packets[32_769]) fails :late(32_768)
  expect receiver.decode(packets[1]) succeeds
}

test "a feed that the link doesn't have is refused" {
  var receiver = Receiver(1)
  expect receiver.decode(send_alone(sounds.blocks(:tone, 1), 4)[0]) fails :no_such_feed
}

test "any bytes with a right checksum are played or refused" (bodies: List<[u8; 40]>, feed: Bool) {
  var receiver = Receiver(Int(feed))
  for number, body in bodies {
    packet = codec_model.with_checksum(concat([u16(number).le_bytes(), [2], body]))
    fits = codec_model.bits_in(packet, 0) + Int(feed) * codec_model.bits_in(packet, 1) <= 8 * 30
    if fits {
      expect receiver.decode(packet) succeeds
    } else {
      expect receiver.decode(packet) fails :damaged
      _ = receiver.conceal()
    }
  }
}
