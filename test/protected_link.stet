// Runs the built package on protected links with the most feeds, and with more packets than their
// numbers can count. Every feed has 15 bits, so each sample has to come back exactly.
import earpiece { Mark, Player, Sender, block_size }
import /tests/sounds { ramp_block }

// The link has a repair of 3. The first packet mustn't be lost, nor more than three in a row.
fn check_link(feeds: Size, cushion: Int, turns: Size, is_lost: fn(Int) -> Bool) {
  size = 8 + 4 * (7 + 65 * feeds)
  var sender = Sender.protected(size, List.filled(feeds, 15), cushion, repair: 3)
  var players = List.filled_by(feeds, feed => Player(feed)), packet = List.filled(size, u8(0))
  for turn in 0..turns {
    blocks = List.filled_by(feeds, feed => ramp_block(turn * block_size, head_start: feed))
    sender.encode(blocks, edit packet)
    played = turn - cushion
    mark: Mark = if played < 0 {
      :concealed
    } else if is_lost(played) {
      :repaired
    } else {
      :arrived
    }

    for feed, edit player in players {
      if not is_lost(turn) and player.offer(packet) != cushion {
        panic("feed {feed} of {feeds} has drifted by turn {turn}")
      }

      if player.take_block() != (ramp_block(played * block_size - 24, head_start: feed), mark) {
        panic("feed {feed} of {feeds} is wrong in turn {turn}")
      }
    }
  }
}

fn main() {
  check_link(earpiece.max_feeds, earpiece.max_cushion, 1500, turn => turn % 7 >= 4)
  check_link(1, 3, 70_000, turn => 65_534 <= turn <= 65_536)
}
