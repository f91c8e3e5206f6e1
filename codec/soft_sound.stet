// The proof that soft sound splits into soft bands. None of this runs.
part of filters

// These are low enough that codes of 15 bits reach every difference with a step of 1.
pub const soft_limit = 800
pub const soft_band_limit = soft_limit * 25 / 4

pub spec fn is_soft(block: Block) -> Bool {
  every t in 0..block_size { Int(block[t]).abs() <= soft_limit }
}

pub spec fn are_soft(bands: Bands) -> Bool {
  every i in 0..band_size {
    every k in 0..band_count { bands[i][k].abs() <= soft_band_limit }
  }
}

// What's true of a splitter that has only been given soft blocks.
pub spec fn Splitter.is_soft(self) -> Bool {
  @whole.is_within(soft_limit)
    and @lower.is_within(soft_limit * 5 / 2)
    and @upper.is_within(soft_limit * 5 / 2)
}

pub proof fn split_stays_soft(last: Splitter, next: Splitter, block: Block, bands: Bands) {
  require last.is_soft(), is_soft(block), next.did_split(last, block, bands)
  claim next.is_soft() and are_soft(bands)

  stage_stays_within(last.whole, next.whole, soft_limit)
  stage_stays_within(last.lower, next.lower, soft_limit * 5 / 2)
  stage_stays_within(last.upper, next.upper, soft_limit * 5 / 2)
}

spec fn Split.is_within(self, peak: Int) -> Bool {
  every i in 0..n {
    @evens[i].abs() <= peak and @odds[i].abs() <= peak and 4 * @highs[i].abs() <= 9 * peak + 2
  }
}

proof fn stage_stays_within<limit, n>(last: Split<limit, n>, next: Split<limit, n>, peak: Int) {
  require peak >= soft_limit, last.is_within(peak), next.follows(last)
  require every t in 0..2 * n { next.input(t).abs() <= peak }
  claim next.is_within(peak) and every i in 0..n { 2 * next.low(last, i).abs() <= 5 * peak }

  prove every i in 0..n {
    next.evens[i] == next.input(2 * i) and next.odds[i] == next.input(2 * i + 1)
  }

  prove every i in 0..n { next.evens[i].abs() <= peak and next.odds[i].abs() <= peak }
  prove every i in 0..n { 4 * next.highs[i].abs() <= 9 * peak + 2 }
}
