// Laws about several calls. This file is only here for its proofs, and users can't import it.

part proved_repairs

import ./codec/bundles { Protection }
import ./codec/differences
import ./codec/packets
import ./codec/filters { Block, Merger, Splitter }
import ./earpiece { BadLink, Held, Mark, Player, Receiver, Refusal, Sender, own_turn }

// New filters give back any sound exactly, after 24 samples of silence. This returns the last
// block.
pub fn split_and_merge(blocks: [Block]) -> Block {
  claim every t in 0..32 {
    result[t] == sample_at(blocks, 32 * (blocks.size - 1) + t - 24)
  }

  var splitter = Splitter(), merger = Merger(), merged = [i16(0); 32]
  for index, block in blocks {
    // The merger never falls behind or gets ahead, which is why the delay can't change.
    invariant filters.are_in_step(splitter, merger)
    invariant every t in 0..32 { splitter.input(t) == sample_at(blocks, 32 * (index - 1) + t) }

    spec last_splitter = splitter
    spec last_merger = merger
    bands = splitter.split(block)
    merged = merger.merge(bands)
    proof filters.merge_undoes_split(
      last_splitter, splitter, last_merger, merger, block, bands, merged,
    )
  }

  merged
}

spec fn sample_at(blocks: [Block], at: Int) -> Int {
  if 0 <= at < 32 * blocks.size { Int(blocks[at / 32][at % 32]) } else { 0 }
}

// What can happen on a link. The first two are turns, with a block for every feed.
pub type Event =
  | arrives(List<Block>)
  | lost(List<Block>)
  | set_active(Size, Bool)
  | set_guarantee(Size, Int)
  | restart

fn Event.suits(self, feeds: Size) -> Bool {
  match self {
    :arrives(blocks) | :lost(blocks) => blocks.size == feeds
    :set_active(feed, _) | :set_guarantee(feed, _) => feed < feeds
    :restart => true
  }
}

// A new or restarted receiver can join any plain link at any time, and plays every packet that
// arrives in its turn.
pub fn play_all_that_arrives(
  edit sender: Sender,
  edit receiver: Receiver,
  edit packet: [u8],
  events: [Event],
) fails Refusal {
  require receiver.feed < sender.feed_count(), packet.size == sender.packet_size
  require every event in events { event.suits(sender.feed_count()) }
  require receiver.due is none, sender.cushion() == 0
  claim succeeds

  for event in events {
    invariant receiver.due is none or receiver.due == sender.next_number()

    match event {
      :arrives(blocks) => {
        sender.encode(blocks, edit packet)
        _ = receiver.decode(packet)
      }
      :lost(blocks) => {
        sender.encode(blocks, edit packet)
        _ = receiver.conceal()
      }
      :set_active(feed, is_active) => sender.set_active(feed, is_active)
      :set_guarantee(feed, bits) => sender.set_guarantee(feed, bits) catch _ {}
      :restart => receiver.restart()
    }
  }
}

// However a feed is switched, its level moves by one in each sample, what's coded is never louder
// than what was put in, and it has the last guarantee that was accepted until a packet after it has
// faded out. The level and the guarantee here are worked out from the calls alone, so this doesn't
// take the sender's word for them.
pub fn fades_and_keeps_its_bits(
  guaranteed_bits: [Int],
  cushion: Int,
  repair: Int,
  feed: Size,
  edit packet: [u8],
  events: [Event],
) -> ProofOnly<Bool> fails BadLink {
  require feed < guaranteed_bits.size
  require every event in events { event.suits(guaranteed_bits.size) }
  claim if succeeds { result }

  var sender = if cushion == 0 {
    Sender(packet.size, guaranteed_bits)
  } else {
    Sender.protected(packet.size, guaranteed_bits, cushion, repair)
  }

  var guarantee = guaranteed_bits[feed]
  spec var is_active = true
  spec var has_started = false
  spec var level = 256
  spec var was_fading = false
  spec var is_kept = true
  for event in events {
    invariant is_kept and sender.bits_guaranteed(feed) == 32 * guarantee
    invariant sender.is_active(feed) == is_active
    invariant sender.state_of(feed).fader.is_at(level, has_started, was_fading)

    match event {
      :arrives(blocks) | :lost(blocks) => {
        sender.encode(blocks, edit packet)

        spec step = if is_active { 1 } else { -1 }
        spec is_fading = not is_active and level > 0
        spec bits = 8 * packets.bytes_given(earpiece.own_turn(packet), feed)
        spec is_kept = is_kept
          and is_faded(sender.state_of(feed).splitter, blocks[feed], level, step)
          and if is_active or is_fading or was_fading { bits >= 32 * guarantee } else { bits == 0 }

        spec level = (level + 32 * step).clamp(0, 256)
        spec was_fading = is_fading
        spec has_started = true
      }
      :set_active(other, is_on) => {
        sender.set_active(other, is_on)
        spec is_active = if other == feed { is_on } else { is_active }
        spec level = if has_started { level } else if is_active { 256 } else { 0 }
      }
      :set_guarantee(other, wanted) => {
        sender.set_guarantee(other, wanted) catch _ { continue }
        if other == feed { guarantee = wanted }
      }
      :restart => {}
    }
  }

  proof_only(is_kept)
}

// Whether the filters were last given the block at a level that took a step before each sample.
spec fn is_faded(splitter: Splitter, block: Block, level: Int, step: Int) -> Bool {
  every t in 0..32 {
    splitter.input(t) == block[t] * (level + (t + 1) * step).clamp(0, 256) / 256
      and splitter.input(t).abs() <= Int(block[t]).abs()
  }
}

// What `decode` gives out is what `encode` was given 24 samples earlier, at the level that it had
// then, whatever has happened since the link was made. The coding loses detail, so this says how
// much that can hide: if the last three turns' bands were decoded to within `error`, each sample is
// within 16 times that.
pub fn keeps_its_delay(
  guaranteed_bits: [Int],
  edit receiver: Receiver,
  edit packet: [u8],
  events: [Event],
  error: Size,
) -> ProofOnly<Bool> fails BadLink | Refusal {
  require receiver.feed < guaranteed_bits.size
  require every event in events { event.suits(guaranteed_bits.size) }
  claim if succeeds { result }

  var sender = Sender(packet.size, guaranteed_bits)
  feed = receiver.feed

  // This merger is given every turn's bands, before they're coded.
  spec var ideal = Merger()
  spec var earlier = [i16(0); 32]
  spec var near_turns = 0
  spec var is_kept = true
  for event in events {
    invariant is_kept and receiver.feed == feed
    invariant filters.are_in_step(sender.state_of(feed).splitter, ideal)
    invariant every t in 0..32 { sender.state_of(feed).splitter.input(t) == earlier[t] }

    // The real merger stays near the ideal one, whose delay is exact.
    invariant receiver.filters().is_near(ideal, error, near_turns)

    match event {
      :arrives(blocks) | :lost(blocks) => {
        spec last = sender.state_of(feed)
        spec last_receiver = receiver
        sender.encode(blocks, edit packet)
        heard = if event is :arrives(_) { receiver.decode(packet) } else { receiver.conceal() }

        spec sent = last.fader.faded(blocks[feed])
        spec now = sender.state_of(feed)
        spec decoded = last_receiver.bands_in(packet)
        spec is_near = event is :arrives(_) and filters.are_near(decoded, now.bands, error)
        spec merged = ideal.merged(now.bands)
        proof {
          filters.merge_undoes_split(
            last.splitter, now.splitter, ideal, merged.0, sent, now.bands, merged.1,
          )
          if is_near {
            filters.merges_stay_near(
              last_receiver.filters(),
              receiver.filters(),
              decoded,
              heard,
              ideal,
              merged.0,
              now.bands,
              merged.1,
              error,
              near_turns,
            )
          }
        }

        spec near_turns = if is_near { near_turns + 1 } else { 0 }
        spec is_kept = is_kept and (near_turns < 3 or is_delayed(heard, earlier, sent, 16 * error))
        spec ideal = merged.0
        spec earlier = sent
      }
      :set_active(other, is_active) => sender.set_active(other, is_active)
      :set_guarantee(other, bits) => sender.set_guarantee(other, bits) catch _ {}
      :restart => receiver.restart()
    }
  }

  proof_only(is_kept)
}

// With a guarantee of 15 bits, a feed that stays within 800 of silence is heard exactly, 24 samples
// later, however loud the others are, and however they're muted or their guarantees are changed.
pub fn soft_sound_is_exact(
  guaranteed_bits: [Int],
  feed: Size,
  edit packet: [u8],
  events: [Event],
) -> ProofOnly<Bool> fails BadLink | Refusal {
  require guaranteed_bits.get(feed) == 15
  require every event in events { event.suits(guaranteed_bits.size) and event.spares(feed) }
  claim if succeeds { result }

  var sender = Sender(packet.size, guaranteed_bits), receiver = Receiver(feed)
  spec var ideal = Merger()
  spec var earlier = [i16(0); 32]
  spec var is_exact = true
  for event in events {
    spec state = sender.state_of(feed)

    invariant sender.is_active(feed) and sender.bits_guaranteed(feed) == 32 * 15
    invariant state.fader.level() == 256
    invariant every t in 0..32 { state.splitter.input(t) == earlier[t] }
    invariant receiver.coder() == state.predictor

    // Soft sound keeps every difference small enough for a step of 1.
    invariant state.splitter.is_soft() and state.predictor.is_soft()

    // Nothing has been lost, so the real merger is as good as one that was given the bands uncoded.
    invariant filters.are_in_step(state.splitter, ideal) and receiver.filters().is_near(ideal, 0, 2)

    if event is :set_active(other, is_active) { sender.set_active(other, is_active) }
    if event is :set_guarantee(other, bits) {
      sender.set_guarantee(other, bits) catch _ {}
    }

    :arrives(blocks) = event else continue

    spec last = sender.state_of(feed)
    spec last_receiver = receiver
    sender.encode(blocks, edit packet)
    heard = receiver.decode(packet)

    spec now = sender.state_of(feed)
    spec merged = ideal.merged(now.bands)
    proof {
      prove last.fader.faded(blocks[feed]) == blocks[feed]
      filters.split_stays_soft(last.splitter, now.splitter, blocks[feed], now.bands)
      differences.soft_block_is_exact(
        last.predictor,
        now.predictor,
        packets.setup_in(packet, feed),
        now.bands,
        packets.codes_in(packet, feed),
      )
      filters.merge_undoes_split(
        last.splitter,
        now.splitter,
        ideal,
        merged.0,
        blocks[feed],
        now.bands,
        merged.1,
      )
      filters.merges_stay_near(
        last_receiver.filters(),
        receiver.filters(),
        last_receiver.bands_in(packet),
        heard,
        ideal,
        merged.0,
        now.bands,
        merged.1,
        0,
        2,
      )
    }

    spec is_exact = is_exact and is_delayed(heard, earlier, blocks[feed], 0)
    spec ideal = merged.0
    spec earlier = blocks[feed]
  }

  proof_only(is_exact)
}

// Whether it's a turn that arrives with soft sound for the feed, or a change to another feed.
fn Event.spares(self, feed: Size) -> Bool {
  match self {
    :arrives(blocks) => every t in 0..32 { -800 <= blocks[feed][t] <= 800 }
    :set_active(other, _) | :set_guarantee(other, _) => other != feed
    :lost(_) | :restart => false
  }
}

// Whether each sample that's heard is near the one that was sent 24 before it.
spec fn is_delayed(heard: Block, earlier: Block, sent: Block, error: Int) -> Bool {
  every t in 0..32 {
    (Int(heard[t]) - if t < 24 { earlier[8 + t] } else { sent[t - 24] }).abs() <= error
  }
}

// Losses heal. Two receivers of a feed may have lost, concealed or played anything at all. From the
// 14th packet in a row that both play, their sound is within 16. This returns their last blocks.
pub fn play_on_both(first: Receiver, second: Receiver, arrived: [List<u8>]) -> (Block, Block)
    fails Refusal {
  require first.feed == second.feed
  claim if succeeds and arrived.size >= 14 {
    every t in 0..32 { (Int(result.0[t]) - result.1[t]).abs() <= 16 }
  }

  var a = first, b = second, heard_a = [i16(0); 32], heard_b = [i16(0); 32]
  for played, packet in arrived {
    // The predictors come together in 11 packets, and the mergers in two more.
    invariant a.is_near(b, played)
    invariant if played >= 14 {
      every t in 0..32 { (Int(heard_a[t]) - heard_b[t]).abs() <= 16 }
    }

    spec last_a = a
    spec last_b = b
    heard_a = a.decode(packet)
    heard_b = b.decode(packet)
    proof earpiece.turn_heals(last_a, a, heard_a, last_b, b, heard_b, packet, played)
  }

  (heard_a, heard_b)
}

// Nothing is left ringing in a singer's ear. Whatever a receiver has played, its sound is within 16
// of silence from the 14th turn in a row that's lost or has no bits. This returns its last block.
pub fn fall_silent(
  edit sender: Sender,
  edit receiver: Receiver,
  edit packet: [u8],
  turns: [(List<Block>, Bool)],
) -> Block fails Refusal {
  require receiver.feed < sender.feed_count(), packet.size == sender.packet_size
  require every (blocks, _) in turns { blocks.size == sender.feed_count() }
  require sender.cushion() == 0
  proved require every (_, is_lost) in turns { is_lost or sender.has_faded_out(receiver.feed) }
  proved require receiver.due is none or receiver.due == sender.next_number()
  claim succeeds
  claim if succeeds and turns.size >= 14 {
    every t in 0..32 { Int(result[t]).abs() <= 16 }
  }

  var heard = [i16(0); 32]
  for taken, (blocks, is_lost) in turns {
    invariant receiver.due is none or receiver.due == sender.next_number()
    invariant if (old sender).has_faded_out(receiver.feed) { sender.has_faded_out(receiver.feed) }

    // Each turn brings it closer to a receiver that has only ever been silent.
    invariant receiver.has_died_away(taken)
    invariant if taken >= 14 {
      every t in 0..32 { Int(heard[t]).abs() <= 16 }
    }

    spec last = receiver
    sender.encode(blocks, edit packet)
    heard = if is_lost { receiver.conceal() } else { receiver.decode(packet) }
    proof earpiece.turn_dies_away(last, receiver, heard, if is_lost { [] } else { packet }, taken)
  }

  heard
}
