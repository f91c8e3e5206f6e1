// Mutes feeds and brings them back.
import earpiece { Block, Sender }
import ./codec_model
import ./links
import ./sounds { Pitch }
import ./tapes { Tape, hear }

type PacketNumber = Int where 0 <= it < 60

// A packet, and whether the first feed is set to be active just before it.
type Switch = (PacketNumber, Bool)

// What one feed's singer heard, and the bits that each packet gave it.
data Take { heard: List<Int> = [], bits: List<Int> = [] }

// Sends each feed at this many bits, with none to spare.
fn perform(bits: Int, feeds: [List<Block>], switches: [Switch]) -> List<Take> {
  guarantees = List.filled(feeds.size, bits)
  var tape = Tape(Sender(links.smallest_size(guarantees), guarantees), feeds)
  for number in 0..feeds[0].size {
    for (before, is_active) in switches {
      if before == number {
        tape.sender.set_active(0, is_active)
        expect tape.sender.is_active(0) == is_active
      }
    }

    tape.send_next()
  }

  List.filled_by(feeds.size, feed => Take {
    heard: hear(feed, tape.packets),
    bits: tape.packets.map(packet => codec_model.bits_in(packet, feed)),
  })
}

fn alone(bits: Int, samples: [Int], switches: [Switch]) -> Take {
  perform(bits, [sounds.in_blocks(samples)], switches)[0]
}

fn steady(sample: Int, switches: [Switch]) -> Take {
  alone(15, List.filled(32 * 60, sample), switches)
}

test "a whole fade takes eight packets, and a muted feed has its bits for one more" {
  Take { heard, bits } = steady(512, [(10, false), (40, true)])
  expect [343, 344, 471, 598, 1304].map(at => heard[at]) == [512, 510, 256, 2, 2]
  expect heard[599..1304].all(sample => sample == 0)
  expect heard[1559..].all(sample => sample == 512)
  expect bits == List.filled(19, 480) + List.filled(21, 0) + List.filled(20, 480)
}

test "a faded sample is rounded towards zero" {
  heard = steady(-300, [(10, false), (40, true)]).heard
  expect heard[343..347] == [-300, -298, -297, -296]
  expect [598, 599, 1304].map(at => heard[at]) == [-1, 0, -1]
}

test "a second mute changes nothing, and a change of mind turns the fade round" {
  Take { heard, bits } = steady(512, [(10, false), (11, false), (13, true)])
  expect heard[438..441] == [322, 320, 322]
  expect heard[535..].all(sample => sample == 512)
  expect bits == List.filled(60, 480)
}

test "a feed that's muted before the first packet starts silent, with no bits" {
  Take { heard, bits } = steady(512, [(0, false), (5, true)])
  expect heard[..184].all(sample => sample == 0) and heard[184] == 2
  expect heard[439..].all(sample => sample == 512)
  expect bits == List.filled(5, 0) + List.filled(55, 480)
}

test "a switch that's undone before the next packet changes nothing" {
  number = PacketNumber(each(0, 5, 14, 18, 19))
  was_active = number < 10
  expect steady(512, [(10, false), (number, not was_active), (number, was_active)])
    == steady(512, [(10, false)])
}

test "a quiet feed keeps its bits beside a loud one until it has faded out" {
  takes = perform(4, sounds.soft_tone_and_noise(60), [(10, false)])
  expect takes[0].bits == List.filled(19, 128) + List.filled(41, 0)
  expect takes[1].bits == List.filled(19, 128) + List.filled(41, 256)
}

test "muting a clipped tone doesn't make it louder" {
  clipped = sounds.tone(2900.0, 32_000.0, turns: 60).map(sample => sample.clamp(-8000, 8000))
  expect alone(6, clipped, [(25, false)]).heard.filter(sample => sample.abs() > 8500) == []
}

test "a tone doesn't jump when it's muted or brought back" {
  heard = alone(6, sounds.tone(440.0, 8000.0, turns: 60), [(10, false), (40, true)]).heard
  for at in 64..heard.size { expect (heard[at] - heard[at - 1]).abs() <= 500 }
}

// Sound this soft is coded exactly, so all that changes it is the fade.
test "no switches make a tone louder, later or suddenly different" (
  hertz: Pitch,
  switches: List<Switch>,
) {
  sent = sounds.tone(F64(hertz), 768.0, turns: 60)
  heard = copy alone(15, sent, switches).heard[24..]
  for at in 1..heard.size {
    expect min(sent[at], 0) <= heard[at] <= max(sent[at], 0)
    expect (heard[at] - heard[at - 1]).abs() <= (sent[at] - sent[at - 1]).abs() + 768 / 256
  }
}
