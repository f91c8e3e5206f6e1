// Runs the built package on the most feeds that a link can have, and on more packets than their
// numbers can count. Every feed has bits to spare, so each sample has to come back exactly.
import earpiece { Block, Receiver, Sender, block_size, filter_delay }

// A sawtooth with a different pitch for each feed.
fn sample(feed: Int, at: Int) -> i16 {
  if at < 0 { 0 } else { i16(at * (feed + 3) % 4001 - 2000) }
}

fn block_at(feed: Int, start: Int) -> Block {
  var block = [i16(0); block_size]
  for i in 0..block_size { block[i] = sample(feed, start + i) }
  block
}

fn check_link(feeds: Size, turns: Size) {
  var sender = Sender(7 + 65 * feeds, List.filled(feeds, earpiece.max_bits))
  var receivers = List.filled_by(feeds, feed => Receiver(feed))
  var packet = List.filled(sender.packet_size, u8(0))
  for turn in 0..turns {
    sender.encode(List.filled_by(feeds, feed => block_at(feed, turn * block_size)), edit packet)
    for feed, edit receiver in receivers {
      if receiver.decode(packet) != block_at(feed, turn * block_size - filter_delay) {
        panic("feed {feed} of {feeds} is wrong in turn {turn}")
      }
    }
  }
}

fn main() {
  check_link(earpiece.max_feeds, 1500)
  check_link(2, 70_000)
}
