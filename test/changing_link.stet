// Runs the built package with a solo that's handed on before every packet, on the most feeds, and
// on more packets than their numbers can count. The last feed has 15 bits and is never changed, so
// each of its samples has to come back exactly, though three packets in every seven are lost.
import earpiece { Player, Sender, block_size }
import /tests/sounds

const cushion = earpiece.max_cushion

fn is_refused(edit sender: Sender, feed: Size, bits: Int) -> Bool {
  sender.set_guarantee(feed, bits) catch _ { return true }
  false
}

// There's room for just one singer to have the solo's 15 bits, and the rest have 3.
fn check_link(singers: Size, turns: Size) {
  bits = List.filled_by(singers + 1, feed => if feed == 0 or feed == singers { 15 } else { 3 })
  size = 8 + 4 * (7 + 5 * bits.size + 4 * bits.sum())
  var sender = Sender.protected(size, bits, cushion, repair: 3)
  var player = Player(singers), packet = List.filled(size, u8(0))
  for turn in 0..turns {
    soloist = (turn + 1) % singers
    if not is_refused(edit sender, soloist, 4) { panic("a full link took more in turn {turn}") }
    sender.set_guarantee(turn % singers, 3)
    sender.set_guarantee(soloist, 15)
    sender.encode(List.filled(bits.size, sounds.ramp_block(turn * block_size)), edit packet)
    for feed in 0..singers {
      if sender.bits_sent(feed) != if feed == soloist { 480 } else { 96 } {
        panic("singer {feed} of {singers} has the wrong bits in turn {turn}")
      }
    }

    if turn % 7 < 4 { _ = player.offer(packet) }
    if player.take_block().0 != sounds.ramp_block((turn - cushion) * block_size - 24) {
      panic("the feed beside {singers} singers is wrong in turn {turn}")
    }
  }
}

fn main() {
  check_link(earpiece.max_feeds - 1, 1500)
  check_link(2, 70_000)
}
