// The proofs that a receiver's sound heals after a loss, and dies away when it gets no bits. None
// of this runs.
part of earpiece

// What's true of any two receivers of a feed whose last few turns played the same packets.
internal spec fn Receiver.is_near(self, other: Receiver, turns: Int) -> Bool {
  @feed == other.feed
    and @predictor.is_near(other.predictor, turns)
    and @merger.is_near(other.merger, 1, turns - 11)
}

internal proof fn turn_heals(
  a: Receiver,
  next_a: Receiver,
  block_a: Block,
  b: Receiver,
  next_b: Receiver,
  block_b: Block,
  packet: [u8],
  turns: Int,
) {
  require next_a.did_play(a, packet, block_a), next_b.did_play(b, packet, block_b)
  require next_a.feed == next_b.feed, turns >= 0, a.is_near(b, turns)
  claim next_a.is_near(next_b, turns + 1)
  claim if turns >= 13 {
    every t in 0..32 { (Int(block_a[t]) - block_b[t]).abs() <= 16 }
  }

  (setup, codes) = (packets.setup_in(packet, a.feed), packets.codes_in(packet, a.feed))
  differences.block_heals(
    a.predictor, next_a.predictor, b.predictor, next_b.predictor, setup, codes, turns,
  )
  if turns >= 11 {
    filters.merges_stay_near(
      a.merger,
      next_a.merger,
      a.bands_in(packet),
      block_a,
      b.merger,
      next_b.merger,
      b.bands_in(packet),
      block_b,
      1,
      turns - 11,
    )
  }
}

// What's true of any receiver whose last few turns had no bits.
internal spec fn Receiver.has_died_away(self, turns: Int) -> Bool {
  @is_near(Receiver { feed: @feed }, turns)
}

// Dying away is healing towards a receiver that has only ever been silent.
internal proof fn turn_dies_away(
  last: Receiver,
  next: Receiver,
  block: Block,
  packet: [u8],
  turns: Int,
) {
  require next.did_play(last, packet, block), packets.bytes_given(packet, last.feed) == 0
  require next.feed == last.feed, turns >= 0, last.has_died_away(turns)
  claim next.has_died_away(turns + 1)
  claim if turns >= 13 {
    every t in 0..32 { Int(block[t]).abs() <= 16 }
  }

  silent = Receiver { feed: last.feed }
  differences.silence_lasts(
    packets.setup_in(packet, last.feed),
    packets.codes_in(packet, last.feed),
  )
  turn_heals(last, next, block, silent, silent, [0; 32], packet, turns)
}
