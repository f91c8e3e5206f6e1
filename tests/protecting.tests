// The sending end of a protected link.
import earpiece { BadLink, Receiver, Sender }
import ./links { Bits, Feeds, Repair }
import ./protection_model
import ./sounds
import ./tapes { Tape }

test "a protected link needs 8 bytes, and a plain packet for each turn that it carries" {
  (cushion, repair, needed, delay) = each((2, 1, 164, 120), (3, 2, 242, 152), (8, 0, 86, 312))
  sender = Sender.protected(needed, [6, 4, 4], cushion, repair)
  expect sender.delay() == delay and sender.packet_size == needed
  expect sender.cushion() == cushion and sender.repair() == repair
  for size in [0, 7, needed - 1] {
    expect refusal(size, [6, 4, 4], cushion, repair) == BadLink.packet_too_small(needed)
  }
}

fn refusal(size: Size, bits: [Int], cushion: Int, repair: Int) -> BadLink? {
  _ = Sender.protected(size, bits, cushion, repair) catch reason { return reason }
  none
}

expect Sender(78, [6, 4, 4]).delay() == 56

test "a cushion or a repair that's out of range is refused, after the feeds and before the size" {
  (cushion, repair) =
    each((0, 0), (9, 1), (8, 4), (1, 2), (2, -1), (-1, -1), (Int.max_value(), Int.max_value()))
  expect Sender.protected(each(10, 1000), [6, 4, 4], cushion, repair) fails :bad_protection
  expect Sender.protected(10, [6, 2], cushion, repair) fails :bad_guarantee(1)
  expect Sender.protected(10, List.filled(256, 2), cushion, repair) fails :too_many_feeds
}

expect "{BadLink.bad_protection}"
  == "the cushion has to be from 1 to 8 turns, and the repair from 0 to 3 packets and no more than "
    + "the cushion"

type Cushion = Int where 1 <= it <= 8

// A feed, and a guarantee that may not fit.
type Change = (u8, Bits)

fn ask(edit sender: Sender, feed: Size, bits: Int) -> BadLink? {
  sender.set_guarantee(feed, bits) catch reason { return reason }
  none
}

test "a protected link sends a smaller plain link's packets and bits, through mutes and changes" (
  feeds: Feeds<0, 4>,
  spare: u8,
  cushion: Cushion,
  most_repair: Repair,
  turns: List<([Bool; 4], List<Change>)>,
) {
  repair = min(most_repair, cushion)
  var bits = links.guarantees(feeds)
  size = links.protected_size(links.smallest_size(bits), repair) + spare
  recordings = feeds.map(((sound, _)) => sounds.blocks(sound, turns.size))
  var protected = Tape(Sender.protected(size, bits, cushion, repair), recordings)
  var plain = Tape(Sender((size - 8) / (repair + 1), bits), recordings, filler: 0)
  for turn, (active, changes) in turns {
    for feed in 0..feeds.size {
      protected.sender.set_active(feed, active[feed])
      plain.sender.set_active(feed, active[feed])
    }

    if not feeds.is_empty() {
      for (named, wanted) in changes {
        feed = Int(named) % feeds.size
        answer = ask(edit protected.sender, feed, wanted)
        if ask(edit plain.sender, feed, wanted) is :packet_too_small(needed) {
          expect answer == BadLink.packet_too_small(links.protected_size(needed, repair))
        } else {
          expect answer is none
          bits[feed] = wanted
        }
      }
    }

    protected.send_next()
    plain.send_next()
    for feed, sent in protected.bits[turn] { expect not active[feed] or sent >= 32 * bits[feed] }
  }

  expect protected.bits == plain.bits
  expect protected.packets == protection_model.protect(size, cushion, repair, plain.packets)
}

test "a receiver refuses protected packets as damaged" {
  sender = Sender.protected(296, [15], cushion: 3, repair: each(0..4))
  var receiver = Receiver(0)
  for packet in tapes.send(sender, [sounds.blocks(:chord, 6)]) {
    expect receiver.decode(packet) fails :damaged
  }
}
