// Laws about a whole protected link. The first says what a sender's packets are, and the second
// what a player makes of any such packets.
part of proved

// Whether packet n is whole, has its own number, and carries the very turns that came before it.
spec fn is_in_link(sent: [List<u8>], n: Int, link: Protection, feeds: Int) -> Bool {
  require 0 <= n < sent.size

  bundles.is_whole(sent[n])
    and bundles.protection_in(sent[n]) == link
    and packets.feeds_in(own_turn(sent[n])) == feeds
    and packets.number_in(own_turn(sent[n])) == n % 65_536
    and bundles.carried_in(sent[n]) == min(n, link.repair)
    and every age in 1..=min(n, link.repair) {
      bundles.turn_in(sent[n], age) == own_turn(sent[n - age])
    }
}

// Through any sound, mutes and changes of guarantee, each packet carries its own turn and the
// `repair` turns before it, except any before the first. This returns them all.
pub fn send_protected(
  guaranteed_bits: [Int],
  link: Protection,
  edit packet: [u8],
  events: [Event],
) -> List<List<u8>> fails BadLink {
  require every event in events { event.suits(guaranteed_bits.size) }
  claim if succeeds {
    every n in 0..result.size { is_in_link(result, n, link, guaranteed_bits.size) }
  }

  var sender = Sender.protected(packet.size, guaranteed_bits, link.cushion, link.repair)
  var sent = List<List<u8>>()
  for event in events {
    invariant sender.protection() == link and sender.next_number() == sent.size % 65_536
    invariant every n in 0..sent.size { is_in_link(sent, n, link, guaranteed_bits.size) }
    invariant sender.turns_kept() == min(sent.size, link.repair)
    invariant every age in 1..=min(sent.size, link.repair) {
      sender.kept(age) == own_turn(sent[sent.size - age])
    }

    match event {
      :arrives(blocks) | :lost(blocks) => {
        sender.encode(blocks, edit packet)
        sent.push(copy packet)
      }
      :set_active(feed, is_active) => sender.set_active(feed, is_active)
      :set_guarantee(feed, bits) => sender.set_guarantee(feed, bits) catch _ {}
      :restart => {}
    }
  }

  sent
}

// What a player's host can do. An offer says which of the sender's packets it is.
pub type Call = offer(Size) | take_block

// A new or restarted player is offered a sender's packets, in any order and number. The first fixes
// each block's turn. A block is then that turn's own sound if any accepted packet carried it, and
// is concealed if none did. The turns here are counted from the calls alone, and don't wrap. This
// holds until a packet is offered that's 22 seconds out of turn, which the host has to prevent.
pub fn plays_each_turn_in_its_turn(
  sent: [List<u8>],
  link: Protection,
  feeds: Size,
  edit player: Player,
  calls: [Call],
) -> ProofOnly<Bool> {
  require player.feed() < feeds
  require every call in calls {
    if call is :offer(n) { n < sent.size }
  }

  proved require player.is_fresh()
  proved require every n in 0..sent.size { is_in_link(sent, n, link, feeds) }
  claim result

  feed = player.feed()
  var has_joined = false, next = 0, accepted = Set<Int>()
  spec var is_kept = true
  for call in calls {
    invariant is_kept and player.feed() == feed
    invariant if has_joined { player.is_at(link, next) } else { player.is_fresh() }
    invariant every n in accepted { has_joined and 0 <= n < sent.size and n < next + 32 }
    invariant every ahead in 0..32 {
      player.held_at(ahead)
        == to_hold(sent, feed, next + ahead, mark_of(accepted, link, next + ahead))
    }

    match call {
      :offer(n) => {
        if not has_joined { (has_joined, next) = (true, n - link.cushion) }
        if not (-33_000 < n - next < 33_000) { break }

        answer: Size? = player.offer(sent[n]) catch _ { none }
        spec is_kept = is_kept
          and if 0 <= n - next <= 31 and not accepted.has(n) {
            answer == n - next
          } else {
            answer is none
          }

        if answer is not none { accepted.add(n) }
      }
      :take_block => {
        spec last = player.listener()
        (block, mark) = player.take_block()
        spec is_kept = is_kept
          and mark == mark_of(accepted, link, next)
          and if mark == :concealed {
            player.listener().did_play(last, [], block)
          } else {
            0 <= next < sent.size and player.listener().did_play(last, own_turn(sent[next]), block)
          }

        next += 1
      }
    }
  }

  proof_only(is_kept)
}

spec fn mark_of(accepted: Set<Int>, link: Protection, turn: Int) -> Mark {
  if accepted.has(turn) { return :arrived }
  is_carried = turn >= 0 and any age in 1..4 { age <= link.repair and accepted.has(turn + age) }
  if is_carried { :repaired } else { :concealed }
}

// What a player should have for a turn with this mark.
spec fn to_hold(sent: [List<u8>], feed: Int, turn: Int, mark: Mark) -> Held {
  if mark == :concealed or not (0 <= turn < sent.size) { return Held {} }
  earpiece.part_of(own_turn(sent[turn]), feed, mark)
}
