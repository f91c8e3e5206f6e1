// Laws about several calls. This file is only here for its proofs, and users can't import it.
import ./codec/filters { Block, Merger, Splitter }

// New filters give back any sound exactly, after 24 samples of silence. This returns the last
// block.
pub fn split_and_merge(blocks: [Block]) -> Block {
  claim every t in 0..32 {
    result[t] == sample_at(blocks, 32 * (blocks.size - 1) + t - 24)
  }

  var splitter = Splitter(), merger = Merger(), merged = [i16(0); 32]
  for index, block in blocks {
    // The merger never falls behind or gets ahead, which is why the delay can't change.
    invariant filters.are_in_step(splitter, merger)
    invariant every t in 0..32 { splitter.input(t) == sample_at(blocks, 32 * (index - 1) + t) }

    spec last_splitter = splitter
    spec last_merger = merger
    bands = splitter.split(block)
    merged = merger.merge(bands)
    proof filters.merge_undoes_split(
      last_splitter, splitter, last_merger, merger, block, bands, merged,
    )
  }

  merged
}

spec fn sample_at(blocks: [Block], at: Int) -> Int {
  if 0 <= at < 32 * blocks.size { Int(blocks[at / 32][at % 32]) } else { 0 }
}
