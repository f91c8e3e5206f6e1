import earpiece { BadLink, Sender }
import ./codec_model
import ./links { Feeds }
import ./sounds

// The packets before the next switch, which may be too few for a fade, or more than enough.
type Hold = Int where 1 <= it <= 12

test "packets match the model" (feeds: Feeds<1, 4>, spare: u8, seed: u8) {
  bits = links.guarantees(feeds)
  size = links.smallest_size(bits) + spare
  recordings = links.recordings(feeds, 6, seed)
  (expected, _) = codec_model.send(
    size,
    (_, feed) => bits[feed],
    recordings.map(blocks => sounds.joined(blocks)),
    (_, _) => true,
  )

  // Unlike a tape, this writes each packet over the last, as a desk does.
  var sender = Sender(size, bits), packet = List.filled(size, u8(0xff))
  for number in 0..6 {
    sender.encode(recordings.map(blocks => blocks[number]), edit packet)
    expect packet == expected[number]
  }
}

test "every packet fits, and every feed has its bits until it has faded out" (
  feeds: Feeds<1, 4>,
  spare: u8,
  switches: List<(u8, Hold)>,
) {
  var now = List.filled(feeds.size, true), turns = List<List<Bool>>()
  for (switch, hold) in switches {
    switched = Int(switch) % feeds.size
    now[switched] = not now[switched]
    turns.grow_by(hold, now)
  }

  has_bits = List.filled_by(
    feeds.size,
    feed => codec_model.packets_with_bits(turns.map(active => active[feed])),
  )
  bits = links.guarantees(feeds)
  size = links.smallest_size(bits) + spare
  recordings = feeds.map(((sound, _)) => sounds.blocks(sound, turns.size))
  var sender = Sender(size, bits), packet = List.filled(size, u8(0xff))
  for number, active in turns {
    for feed in 0..feeds.size { sender.set_active(feed, active[feed]) }
    sender.encode(recordings.map(blocks => blocks[number]), edit packet)

    var total = 0, sharing = 0
    for feed in 0..feeds.size {
      sent = codec_model.bits_in(packet, feed)
      expect sent == sender.bits_sent(feed) and sender.bits_guaranteed(feed) == 32 * bits[feed]
      expect if has_bits[feed][number] { sent >= 32 * bits[feed] } else { sent == 0 }
      total += sent
      sharing += Int(has_bits[feed][number])
    }

    // No bit is wasted that one of those feeds could use.
    expect total == min(8 * (size - 7 - 5 * feeds.size), 32 * 15 * sharing)
  }
}

test "a link that couldn't keep its promises is refused" {
  expect Sender(48, [4, 4]) fails :packet_too_small(49)
  expect Sender(49, [4, 4]) succeeds
  expect Sender(23, [3]) fails :packet_too_small(24)
  expect Sender(24, [3]) succeeds
  expect Sender(0, []) fails :packet_too_small(7)
  expect Sender(500, [4, each(0, 1, 2, 16, -1, Int.max_value())]) fails :bad_guarantee(1)
  expect Sender(9000, List.filled(256, 3)) fails :too_many_feeds
}

expect "{BadLink.packet_too_small(49)}" == "these guarantees need a packet of at least 49 bytes"
expect "{BadLink.bad_guarantee(1)}" == "feed 1's guarantee has to be from 3 to 15 bits a sample"

// The sum of a mix, and its sample.
test earpiece.clip {
  1234           => 1234
  32_768         => 32_767
  -32_769        => -32_768
  10_000_000_000 => 32_767
}
