// Mutes feeds and brings them back.
import earpiece { Block, Receiver, Sender }
import ./plain
import ./sounds

// What one feed's singer heard, and the bits that each packet gave it.
data Take { heard: List<Int> = [], bits: List<Int> = [] }

// Sends each feed at this many bits, with none to spare. A switch is a packet's number, and whether
// the first feed is set to be active before it.
fn perform(bits: Int, feeds: [List<Block>], switches: [(Int, Bool)]) -> List<Take> {
  size = 7 + (5 + 4 * bits) * feeds.size
  var sender = Sender(size, List.filled(feeds.size, bits)), packet = List.filled(size, u8(0))
  var receivers = List.filled_by(feeds.size, feed => Receiver(feed))
  var takes = List.filled(feeds.size, Take {})
  for number in 0..feeds[0].size {
    for (before, is_active) in switches {
      if before == number {
        sender.set_active(0, is_active)
        expect sender.is_active(0) == is_active
      }
    }

    sender.encode(feeds.map(blocks => blocks[number]), edit packet)
    for feed, edit receiver in receivers {
      takes[feed].heard.append(sounds.joined([receiver.decode(packet)]))
      takes[feed].bits.push(plain.bits_in(packet, feed))
    }
  }

  takes
}

fn alone(bits: Int, samples: [Int], switches: [(Int, Bool)]) -> Take {
  perform(bits, [sounds.in_blocks(samples)], switches)[0]
}

fn tone(hertz: F64, peak: F64) -> List<Int> {
  List.filled_by(32 * 60, at => sounds.sine(hertz, peak, at))
}

test "muting a clipped tone doesn't make it louder" {
  clipped = tone(2900.0, 32_000.0).map(sample => sample.clamp(-8000, 8000))
  expect alone(6, clipped, [(25, false)]).heard.filter(sample => sample.abs() > 8500) == []
}

test "a tone doesn't jump when it's muted or brought back" {
  heard = alone(6, tone(440.0, 8000.0), [(10, false), (40, true)]).heard
  for at in 64..heard.size { expect (heard[at] - heard[at - 1]).abs() <= 500 }
}
