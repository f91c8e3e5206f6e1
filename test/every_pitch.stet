// Loses packets of a tone at every whole pitch, and checks that the thump stays well under three
// times the tone's peak. The loudest thumps hide in a few hertz and a sliver of loudness, which no
// sample would hit. So this leaves room, and fails on the near misses around them.
import earpiece { Receiver, Sender, block_size }
import math { tau }
import random

const turns = 50
const sample_rate = 48_000

// One cycle of a sine, at 1 Hz. There are too many tones here to work each out by `sounds.tone`.
const cycle: List<F64> = List.filled_by(sample_rate, at => (tau * F64(at) / F64(sample_rate)).sin())

fn send_tone(hertz: Int, peak: Int, bits: Int) -> List<List<u8>> {
  var sender = Sender(12 + 4 * bits, [bits]), block = [i16(0); block_size]
  var packets = List.filled(turns, List.filled(sender.packet_size, u8(0)))
  for turn, edit packet in packets {
    for i in 0..block_size {
      level = F64(peak) * cycle[hertz * (turn * block_size + i) % sample_rate]
      block[i] = i16(level.round().to_int() else panic("a sine is finite"))
    }

    sender.encode([block], edit packet)
  }

  packets
}

fn loudest_heard(packets: [List<u8>], is_lost: fn(Int) -> Bool) -> Int {
  var receiver = Receiver(0), loudest = 0
  for turn, packet in packets {
    block = if is_lost(turn) { receiver.conceal() } else { receiver.decode(packet) }
    for sample in block { loudest = max(loudest, Int(sample).abs()) }
  }

  loudest
}

fn main() {
  var rng = random.new(1)
  for hertz in 20..24_000 {
    // The fewest bits get the most tries, since their coding depends most on the peak.
    for bits in [3, 3, 3, 3, rng.between(3, 4), rng.between(5, 15)] {
      peak = rng.between(100, 10_000)
      packets = send_tone(hertz, peak, bits)
      thumps = [
        loudest_heard(packets, turn => turn % 2 == 1),
        loudest_heard(packets, turn => turn % 17 == 5),
        loudest_heard(packets, _ => rng.chance(0.5)),
      ]
      if thumps.any(thump => 10 * thump >= 28 * peak) {
        panic("{hertz} Hz with a peak of {peak}, at {bits} bits, reaches {thumps}")
      }
    }
  }
}
