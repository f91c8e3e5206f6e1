// Runs the built package on the most feeds that a link can have, and on more packets than their
// numbers can count. Every feed has bits to spare, so each sample has to come back exactly.
import earpiece { Block, Receiver, Sender, block_size, filter_delay }

// A sawtooth with a different pitch for each feed.
fn sample(feed: Int, at: Int) -> i16 {
  if at < 0 { 0 } else { i16(at * (feed + 3) % 4001 - 2000) }
}

fn block_at(feed: Int, start: Int) -> Block {
  var block = [i16(0); block_size]
  for i in 0..block_size { block[i] = sample(feed, start + i) }
  block
}

fn check_link(feeds: Size, turns: Size) {
  var sender = Sender(7 + 65 * feeds, List.filled(feeds, earpiece.max_bits))
  var receivers = List.filled_by(feeds, feed => Receiver(feed))
  var packet = List.filled(sender.packet_size, u8(0))
  for turn in 0..turns {
    sender.encode(List.filled_by(feeds, feed => block_at(feed, turn * block_size)), edit packet)
    for feed, edit receiver in receivers {
      if receiver.decode(packet) != block_at(feed, turn * block_size - filter_delay) {
        panic("feed {feed} of {feeds} is wrong in turn {turn}")
      }
    }
  }
}

// Mutes every feed of a steady sound before one turn, and brings them all back 20 turns later.
fn check_fades(feeds: Size, muted_at: Size) {
  var sender = Sender(7 + 65 * feeds, List.filled(feeds, earpiece.max_bits))
  var receivers = List.filled_by(feeds, feed => Receiver(feed))
  var packet = List.filled(sender.packet_size, u8(0))
  blocks = List.filled(feeds, [i16(256); block_size])
  for turn in 0..muted_at + 30 {
    for feed in 0..feeds {
      sender.set_active(feed, not (muted_at <= turn < muted_at + 20))
    }

    sender.encode(blocks, edit packet)
    for feed, edit receiver in receivers {
      for i, heard in receiver.decode(packet) {
        steps = (turn - muted_at) * block_size + i + 1 - filter_delay
        level = max(256 - steps, steps - 20 * block_size).clamp(0, 256)
        if turn > 0 and heard != level {
          panic("feed {feed} of {feeds} fades wrongly in turn {turn}")
        }
      }
    }
  }
}

fn main() {
  check_link(earpiece.max_feeds, 1500)
  check_link(2, 70_000)
  check_fades(earpiece.max_feeds, 5)
  check_fades(2, 65_536 - 4)
}
