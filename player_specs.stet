// What a player holds, and what it makes of a packet, in the words of the claims. None of this
// runs.
part of earpiece

// Whether a player is as a new one is, apart from the sound that's dying away.
internal spec fn Player.is_fresh(self) -> Bool { @protection is none }

// Whether a player has joined a link, and its next block is that of a turn.
internal spec fn Player.is_at(self, protection: Protection, turn: Int) -> Bool {
  @protection == protection and @receiver.due is some(due) and due == turn.floor_mod(65_536)
}

internal spec fn Player.listener(self) -> Receiver { @receiver }

// What's held for the block that has `ahead` others before it.
internal spec fn Player.held_at(self, ahead: Int) -> Held {
  if @receiver.due is some(due) { @held[(due + ahead).floor_mod(32)] } else { Held {} }
}

// A feed's part of a plain packet.
internal spec fn part_of(turn: [u8], feed: Int, mark: Mark) -> Held {
  Held { mark, setup: packets.setup_in(turn, feed), codes: packets.codes_in(turn, feed) }
}

// How many blocks come before a packet's own. It's negative if that has gone.
internal spec fn Player.blocks_before(self, packet: [u8]) -> Int {
  due = @receiver.due else return bundles.protection_in(packet).cushion
  (packets.number_in(own_turn(packet)) - due + 32_768).floor_mod(65_536) - 32_768
}

// The first reason to refuse a packet, if there is any.
internal spec fn Player.refusal(self, packet: [u8]) -> OfferRefusal? {
  ahead = @blocks_before(packet)
  if not bundles.is_whole(packet) { return :damaged }
  if @feed() >= packets.feeds_in(own_turn(packet)) { return :no_such_feed }
  if not @is_fresh() and @protection != bundles.protection_in(packet) { return :another_link }
  if ahead > 31 { return :early(ahead) }
  if ahead < 0 { return :late(-ahead) }
  if @held_at(ahead).mark == :arrived { :repeat } else { none }
}

// What will be held for a block once a packet has been accepted.
internal spec fn Player.held_with(self, packet: [u8], ahead: Int) -> Held {
  age = @blocks_before(packet) - ahead
  if age == 0 { return part_of(own_turn(packet), @feed(), :arrived) }
  if 0 < age <= bundles.carried_in(packet) and @held_at(ahead).mark == :concealed {
    part_of(bundles.turn_in(packet, age), @feed(), :repaired)
  } else {
    @held_at(ahead)
  }
}

// Whether the block is what was held, decoded and merged from where `last` left off.
internal spec fn Receiver.did_play_held(self, last: Receiver, held: Held, block: Block) -> Bool {
  if held.mark == :concealed { return @did_play(last, [], block) }
  @predictor.follows(last.predictor, held.setup, held.codes)
    and @merger.did_merge(last.merger, last.predictor.bands_of(held.setup, held.codes), block)
}
