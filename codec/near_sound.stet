// The proof that nearly the same bands merge into nearly the same sound. None of this runs.
part of filters

pub spec fn are_near(a: Bands, b: Bands, error: Int) -> Bool {
  every i in 0..band_size {
    every k in 0..band_count { (a[i][k] - b[i][k]).abs() <= error }
  }
}

// What's true of any two mergers whose last few blocks of bands were within `error` of each other.
pub spec fn Merger.is_near(self, other: Merger, error: Int, blocks: Int) -> Bool {
  (blocks < 1 or (@lower.is_near(other.lower, error) and @upper.is_near(other.upper, error)))
    and (blocks < 2 or @whole.is_near(other.whole, 4 * error))
}

// A merger forgets all but its last two blocks, and makes an error at most 16 times larger.
pub proof fn merges_stay_near(
  a: Merger,
  next_a: Merger,
  bands_a: Bands,
  block_a: Block,
  b: Merger,
  next_b: Merger,
  bands_b: Bands,
  block_b: Block,
  error: Int,
  blocks: Int,
) {
  require next_a.did_merge(a, bands_a, block_a), next_b.did_merge(b, bands_b, block_b)
  require are_near(bands_a, bands_b, error), a.is_near(b, error, blocks)
  claim next_a.is_near(next_b, error, blocks + 1)
  claim if blocks >= 2 {
    every t in 0..32 { (Int(block_a[t]) - block_b[t]).abs() <= 16 * error }
  }

  stages_stay_near(a.lower, next_a.lower, b.lower, next_b.lower, error)
  stages_stay_near(a.upper, next_a.upper, b.upper, next_b.upper, error)
  if blocks >= 1 {
    stages_stay_near(a.whole, next_a.whole, b.whole, next_b.whole, 4 * error)
  }
}

spec fn Merge.is_near(self, other: Merge<limit, n>, error: Int) -> Bool {
  every i in 3..n {
    (@highs[i] - other.highs[i]).abs() <= error and (@odds[i] - other.odds[i]).abs() <= 2 * error
  }
}

proof fn stages_stay_near<limit, n>(
  a: Merge<limit, n>,
  next_a: Merge<limit, n>,
  b: Merge<limit, n>,
  next_b: Merge<limit, n>,
  error: Int,
) {
  require every i in 0..n {
    (next_a.low(a, i) - next_b.low(b, i)).abs() <= error
      and (next_a.highs[i] - next_b.highs[i]).abs() <= error
  }

  claim next_a.is_near(next_b, error)
  claim if a.is_near(b, error) {
    every t in 0..2 * n {
      (next_a.output(a, t) - next_b.output(b, t)).abs() <= 4 * error
    }
  }

  prove every i in 0..n {
    if i >= 3 or a.is_near(b, error) { (next_a.odds[i] - next_b.odds[i]).abs() <= 2 * error }
  } by {
    cases i
  }
}
