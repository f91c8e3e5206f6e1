// A receiving end that holds packets until their turns, and repairs those that don't come.
part of earpiece

// A player holds the turns of its next 32 blocks. That divides 65,536, so a turn's place in the
// ring carries on across a wrap of packet numbers.
const held_turns = 32

// Where a block came from: its own packet, a later one that carried it, or neither.
pub type Mark = arrived | repaired | concealed

// Why a player didn't accept a packet. An early or a late one says by how many turns, counted from
// the next block's.
pub type OfferRefusal = damaged | no_such_feed | another_link | early(Size) | late(Size) | repeat

OfferRefusal is Shown {
  fn text(self) -> Text {
    match self {
      :damaged => "{Refusal.damaged}"
      :no_such_feed => "{Refusal.no_such_feed}"
      :another_link => "the packet is from a link with another cushion or repair"
      :early(count) => "{Refusal.early(count)}"
      :late(count) => "{Refusal.late(count)}"
      :repeat => "the packet is a repeat"
    }
  }
}

// What a player has of one turn, which is just its own feed's part.
internal data Held { mark: Mark = :concealed, setup: Setup = Setup {}, codes: Codes = [[0; 4]; 8] }

// The receiving end of one feed, on a protected link or a plain one. Offer it packets as they come,
// and take one block in each turn. The first packet that it accepts fixes the turn of every other,
// so nothing that the link does after that can change the delay.
pub type Player {
  // This plays each turn when it comes, and knows which is next.
  receiver: Receiver,
  protection: Protection? = none,
  held: [Held; held_turns] = [Held {}; held_turns],
}
  claim (@protection is none) == (@receiver.due is none)
  claim if @protection is none {
    every place in 0..held_turns { @held[place] == Held {} }
  }

// A player can join at any time, and learns the rest of the link from its packets.
pub fn Player.new(feed: Size) -> Player {
  claim result.feed() == feed and result.is_fresh()

  Player { receiver: Receiver(feed) }
}

pub fn Player.feed(self) -> Size { @receiver.feed }

// The link's delay in samples, or none until a packet has been accepted.
pub fn Player.delay(self) -> Size? {
  claim never allocates
  claim if @protection is some(link) { result == 56 + 32 * link.cushion } else { result is none }

  delay_with(try @protection)
}

// Holds a packet's turn, and any earlier ones that it can repair. Returns how many blocks will come
// before its own, from 0 to 31. That's the cushion for a packet that's as prompt as the first was.
pub simd fn Player.offer(edit self, packet: [u8]) -> Size fails OfferRefusal {
  claim never allocates
  claim never frees
  claim terminates
  claim if fails { identical(self, old self) }
  claim succeeds == ((old self).refusal(packet) is none)
  claim if fails reason { (old self).refusal(packet) == reason }
  claim if succeeds { result == (old self).blocks_before(packet) }
  claim if succeeds {
    every ahead in 0..32 { @held_at(ahead) == (old self).held_with(packet, ahead) }
  }

  // The first packet fixes the turns and the delay. No other moves them, or touches the sound.
  claim if succeeds {
    @is_at(bundles.protection_in(packet), packets.number_in(own_turn(packet)) - result)
  }

  claim identical(@receiver, Receiver { ..old @receiver, due: @receiver.due })
  claim (old self).is_fresh()
    or (@receiver.due == old @receiver.due and @protection == old @protection)

  bundle = bundles.open(packet) else fail :damaged
  own = bundle.turn(0)
  if @feed() >= own.feeds { fail :no_such_feed }
  if @protection is some(fixed) and fixed != bundle.protection { fail :another_link }

  due = @receiver.due else (own.number -% u16(bundle.protection.cushion))
  ahead = Int(i16.wrap(own.number -% due))
  if ahead >= held_turns { fail :early(ahead) }
  if ahead < 0 { fail :late(-ahead) }
  if @held[place_of(own.number)].mark == :arrived { fail :repeat }

  prove ahead == @blocks_before(packet) and place_of(own.number) == (due + ahead) % held_turns
  @protection = bundle.protection
  @receiver.due = due
  @held[place_of(own.number)] = Held(:arrived, own, @feed())

  // A turn that has gone is left out, since its place now belongs to one that's to come.
  for age in 1..min(bundle.carried, ahead) + 1 {
    // The packet has been taken in from its own turn back to this one.
    invariant every i in 0..held_turns {
      @held_at(i)
        == if i > ahead - age { (old self).held_with(packet, i) } else { (old self).held_at(i) }
    }

    turn = bundle.turn(age)
    place = place_of(turn.number)
    prove place == (due + ahead - age) % held_turns
    if @held[place].mark == :concealed { @held[place] = Held(:repaired, turn, @feed()) }
  }

  ahead
}

inline fn place_of(number: u16) -> Size { Int(number) % held_turns }

inline fn Held.new(mark: Mark, turn: packets.Packet, feed: Size) -> Held {
  proved require packets.has_feed(turn.bytes, feed)

  Held { mark, setup: turn.setup(feed), codes: turn.codes(feed) else never }
}

// Returns this turn's block, and where it came from. Call it once in each turn, whatever has come.
pub simd fn Player.take_block(edit self) -> (Block, Mark) {
  claim never allocates
  claim never frees
  claim terminates

  // It plays what's held for this turn, and then moves on by exactly one.
  claim result.1 == (old self).held_at(0).mark
  claim @receiver.did_play_held(old @receiver, (old self).held_at(0), result.0)
  claim @feed() == (old self).feed() and @protection == old @protection
  claim if old @receiver.due is some(due) { @receiver.due == due +% 1 }
  claim every ahead in 0..32 {
    @held_at(ahead) == if ahead < 31 { (old self).held_at(ahead + 1) } else { Held {} }
  }

  due = @receiver.due else return (@receiver.conceal(), :concealed)
  turn = replace(edit @held[place_of(due)], Held {})
  if turn.mark == :concealed { return (@receiver.conceal(), :concealed) }
  (@receiver.play(due, turn.setup, turn.codes), turn.mark)
}

// Forgets the turns, the cushion, the repair and all that's held, as is needed after the sender has
// been restarted. If the next packet is late, so is all the sound from then on.
pub fn Player.restart(edit self) {
  claim never allocates
  claim never frees
  claim @is_fresh() and identical(@receiver, Receiver { ..old @receiver, due: none })

  @receiver.restart()
  self = Player { receiver: @receiver }
}
