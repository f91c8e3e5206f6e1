// Mutes feeds and brings them back.
import earpiece { Block, Receiver, Sender }
import ./plain
import ./sounds

type PacketNumber = Int where 0 <= it < 60

// A packet, and whether the first feed is set to be active just before it.
type Switch = (PacketNumber, Bool)

// What one feed's singer heard, and the bits that each packet gave it.
data Take { heard: List<Int> = [], bits: List<Int> = [] }

// Sends each feed at this many bits, with none to spare.
fn perform(bits: Int, feeds: [List<Block>], switches: [Switch]) -> List<Take> {
  size = 7 + (5 + 4 * bits) * feeds.size
  var sender = Sender(size, List.filled(feeds.size, bits)), packet = List.filled(size, u8(0))
  var receivers = List.filled_by(feeds.size, feed => Receiver(feed))
  var takes = List.filled(feeds.size, Take {})
  for number in 0..feeds[0].size {
    for (before, is_active) in switches {
      if before == number {
        sender.set_active(0, is_active)
        expect sender.is_active(0) == is_active
      }
    }

    sender.encode(feeds.map(blocks => blocks[number]), edit packet)
    for feed, edit receiver in receivers {
      takes[feed].heard.append(sounds.joined([receiver.decode(packet)]))
      takes[feed].bits.push(plain.bits_in(packet, feed))
    }
  }

  takes
}

fn alone(bits: Int, samples: [Int], switches: [Switch]) -> Take {
  perform(bits, [sounds.in_blocks(samples)], switches)[0]
}

fn tone(hertz: F64, peak: F64) -> List<Int> {
  List.filled_by(32 * 60, at => sounds.sine(hertz, peak, at))
}

test "muting a clipped tone doesn't make it louder" {
  clipped = tone(2900.0, 32_000.0).map(sample => sample.clamp(-8000, 8000))
  expect alone(6, clipped, [(25, false)]).heard.filter(sample => sample.abs() > 8500) == []
}

test "a tone doesn't jump when it's muted or brought back" {
  heard = alone(6, tone(440.0, 8000.0), [(10, false), (40, true)]).heard
  for at in 64..heard.size { expect (heard[at] - heard[at - 1]).abs() <= 500 }
}

type Pitch = Int where 20 <= it < 24_000

// Sound this soft is coded exactly, so all that changes it is the fade.
test "no switches make a tone louder, later or suddenly different" (
  hertz: Pitch,
  switches: List<Switch>,
) {
  sent = tone(F64(hertz), 768.0)
  heard = copy alone(15, sent, switches).heard[24..]
  for at in 1..heard.size {
    expect min(sent[at], 0) <= heard[at] <= max(sent[at], 0)
    expect (heard[at] - heard[at - 1]).abs() <= (sent[at] - sent[at - 1]).abs() + 768 / 256
  }
}
