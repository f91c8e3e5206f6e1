// Laws about several calls. This file is only here for its proofs, and users can't import it.
import ./codec/filters { Block, Merger, Splitter }
import ./earpiece { Receiver, Refusal }

// New filters give back any sound exactly, after 24 samples of silence. This returns the last
// block.
pub fn split_and_merge(blocks: [Block]) -> Block {
  claim every t in 0..32 {
    result[t] == sample_at(blocks, 32 * (blocks.size - 1) + t - 24)
  }

  var splitter = Splitter(), merger = Merger(), merged = [i16(0); 32]
  for index, block in blocks {
    // The merger never falls behind or gets ahead, which is why the delay can't change.
    invariant filters.are_in_step(splitter, merger)
    invariant every t in 0..32 { splitter.input(t) == sample_at(blocks, 32 * (index - 1) + t) }

    spec last_splitter = splitter
    spec last_merger = merger
    bands = splitter.split(block)
    merged = merger.merge(bands)
    proof filters.merge_undoes_split(
      last_splitter, splitter, last_merger, merger, block, bands, merged,
    )
  }

  merged
}

spec fn sample_at(blocks: [Block], at: Int) -> Int {
  if 0 <= at < 32 * blocks.size { Int(blocks[at / 32][at % 32]) } else { 0 }
}

// Losses heal. Two receivers of a feed may have lost, concealed or played anything at all. From the
// 14th packet in a row that both play, their sound is within 16. This returns their last blocks.
pub fn play_on_both(first: Receiver, second: Receiver, packets: [List<u8>]) -> (Block, Block)
    fails Refusal {
  require first.feed == second.feed
  claim if succeeds and packets.size >= 14 {
    every t in 0..32 { (Int(result.0[t]) - result.1[t]).abs() <= 16 }
  }

  var a = first, b = second, heard_a = [i16(0); 32], heard_b = [i16(0); 32]
  for played, packet in packets {
    invariant a.is_near(b, played)
    invariant if played >= 14 {
      every t in 0..32 { (Int(heard_a[t]) - heard_b[t]).abs() <= 16 }
    }

    spec last_a = a
    spec last_b = b
    heard_a = a.decode(packet)
    heard_b = b.decode(packet)
    proof earpiece.turn_heals(last_a, a, heard_a, last_b, b, heard_b, packet, played)
  }

  (heard_a, heard_b)
}
