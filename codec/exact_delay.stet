// The proof that merging undoes splitting, exactly 24 samples later. None of this runs.
//
// A stage keeps its last rows whole, so all that it read and wrote in a block can be worked out
// from its states before and after.
part of filters

// Whether the merger has merged all that the splitter has split, and nothing else.
pub spec fn are_in_step(splitter: Splitter, merger: Merger) -> Bool {
  trails(splitter.lower, merger.lower, 0)
    and trails(splitter.upper, merger.upper, 0)
    and trails(splitter.whole, merger.whole, 8)
    and (every t in 0..32 { splitter.input(t) <= 32_767 })
    and every t in 8..16 {
      splitter.lower.input(t) == splitter.whole.low(splitter.whole, t)
        and splitter.upper.input(t) == splitter.whole.highs[t]
    }
}

// A sample of the last block that was split.
pub spec fn Splitter.input(self, t: Int) -> Int { @whole.input(t) }

// What `merge` would leave and return.
pub spec fn Merger.merged(self, bands: Bands) -> (Merger, Block) {
  opaque

  claim result.0.did_merge(self, bands, result.1)

  var merger = self
  block = merger.merge(bands)
  (merger, block)
}

pub proof fn merge_undoes_split(
  splitter: Splitter,
  next_splitter: Splitter,
  merger: Merger,
  next_merger: Merger,
  block: Block,
  bands: Bands,
  merged: Block,
) {
  require are_in_step(splitter, merger)
  require next_splitter.did_split(splitter, block, bands),
    next_merger.did_merge(merger, bands, merged)
  claim are_in_step(next_splitter, next_merger)
  claim every t in 0..32 {
    merged[t] == if t < 24 { splitter.input(8 + t) } else { Int(block[t - 24]) }
  }

  stage_undoes(splitter.lower, next_splitter.lower, merger.lower, next_merger.lower, 0)
  stage_undoes(splitter.upper, next_splitter.upper, merger.upper, next_merger.upper, 0)
  stage_undoes(splitter.whole, next_splitter.whole, merger.whole, next_merger.whole, 8)
}

pub spec fn Splitter.did_split(self, last: Splitter, block: Block, bands: Bands) -> Bool {
  opaque

  @whole.follows(last.whole)
    and @lower.follows(last.lower)
    and @upper.follows(last.upper)
    and (every t in 0..32 { @whole.input(t) == block[t] })
    and (every t in 0..16 {
      @lower.input(t) == @whole.low(last.whole, t) and @upper.input(t) == @whole.highs[t]
    })
    and every i in 0..8 {
      bands[i][0] == @lower.low(last.lower, i)
        and bands[i][1] == @lower.highs[i]
        and bands[i][3] == @upper.low(last.upper, i)
        and bands[i][2] == @upper.highs[i]
    }
}

pub spec fn Merger.did_merge(self, last: Merger, bands: Bands, block: Block) -> Bool {
  (every t in 0..32 {
    block[t] == @whole.output(last.whole, t).clamp(-32_768, 32_767)
  })
    and (every t in 0..16 {
      @whole.low(last.whole, t) == @lower.output(last.lower, t)
        and @whole.highs[t] == @upper.output(last.upper, t)
    })
    and every i in 0..8 {
      bands[i][0] == @lower.low(last.lower, i)
        and bands[i][1] == @lower.highs[i]
        and bands[i][3] == @upper.low(last.upper, i)
        and bands[i][2] == @upper.highs[i]
    }
}

// If a merge gets a split's bands `lag` samples late, it gives back the input 8 + 2 * lag late.
proof fn stage_undoes<a, b, n>(
  split: Split<a, n>,
  next_split: Split<a, n>,
  merge: Merge<b, n>,
  next_merge: Merge<b, n>,
  lag: Int,
) {
  require lag == n - 8, trails(split, merge, lag), next_split.follows(split)
  require every i in 0..n {
    next_merge.highs[i] == back(split.highs, next_split.highs, i - lag)
      and next_merge.low(merge, i)
        == if i < lag { split.low(split, n + i - lag) } else { next_split.low(split, i - lag) }
  }

  claim trails(next_split, next_merge, lag)
  claim every t in 0..2 * n {
    next_merge.output(merge, t)
      == if t < 8 + 2 * lag { split.input(8 + t) } else { next_split.input(t - 8 - 2 * lag) }
  }

  prove every i in 0..n {
    next_merge.odds[i] == back(split.odds, next_split.odds, i - lag - 3)
  } by {
    cases i
  }
}

// Whether a merge's latest samples are those that a split had `lag` samples ago.
spec fn trails<a, b, n>(split: Split<a, n>, merge: Merge<b, n>, lag: Int) -> Bool {
  lag == n - 8
    and (every i in 3..n { split.highs[i] == split.high(split, i) })
    and every i in n - 3..n {
      merge.highs[i] == split.highs[i - lag] and merge.odds[i] == split.odds[i - lag - 3]
    }
}

spec fn Split.input(self, t: Int) -> Int {
  back(@evens, if t % 2 == 0 { @evens } else { @odds }, t / 2)
}

spec fn Split.high(self, last: Split<limit, n>, i: Int) -> Int {
  back(last.evens, @evens, i - 1) - (taps(last.odds, @odds, i) + 8).floor_div(16)
}

spec fn Split.low(self, last: Split<limit, n>, i: Int) -> Int {
  back(last.odds, @odds, i - 3) + (taps(last.highs, @highs, i) + 16).floor_div(32)
}

spec fn Split.follows(self, last: Split<limit, n>) -> Bool {
  every i in 0..n { @highs[i] == @high(last, i) }
}

// The low band that a merge was given.
spec fn Merge.low(self, last: Merge<limit, n>, i: Int) -> Int {
  back(last.odds, @odds, i) + (taps(last.highs, @highs, i) + 16).floor_div(32)
}

spec fn Merge.output(self, last: Merge<limit, n>, t: Int) -> Int {
  if t % 2 == 1 { return back(last.odds, @odds, t / 2 - 1) }
  back(last.highs, @highs, t / 2 - 3) + (taps(last.odds, @odds, t / 2) + 8).floor_div(16)
}

spec fn taps<limit, n>(last: Row<limit, n>, row: Row<limit, n>, i: Int) -> Int {
  9 * (back(last, row, i - 1) + back(last, row, i - 2))
    - back(last, row, i)
    - back(last, row, i - 3)
}

spec fn back<limit, n>(last: Row<limit, n>, row: Row<limit, n>, i: Int) -> Int {
  if -n <= i < 0 { Int(last[n + i]) } else if 0 <= i < n { Int(row[i]) } else { 0 }
}
