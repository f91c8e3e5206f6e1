// The proof that two predictors which decode the same codes come together. None of this runs.
part of differences

// The gap that rounding can keep open, which is under half of a sample's lowest bit.
const rounding_gap = 96

// What's true of any two predictors whose last few blocks had the same setups and codes.
pub spec fn Predictor.is_near(self, other: Predictor, blocks: Int) -> Bool {
  every k in 0..band_count {
    gap((@levels[k], @trends[k]), (other.levels[k], other.trends[k]))
      <= rounding_gap + gap_left(blocks)
  }
}

// It starts above any gap that there can be, and each block leaves a fifth.
spec fn gap_left(blocks: Int) -> Int {
  claim result >= 0

  if blocks <= 0 { 66 * level_limit } else { gap_left(blocks - 1) / 5 }
}

// After 11 blocks, two predictors' samples are never more than 1 apart.
pub proof fn block_heals(
  a: Predictor,
  next_a: Predictor,
  b: Predictor,
  next_b: Predictor,
  setup: Setup,
  codes: Codes,
  blocks: Int,
) {
  require next_a.follows(a, setup, codes), next_b.follows(b, setup, codes)
  require blocks >= 0, a.is_near(b, blocks)
  claim next_a.is_near(next_b, blocks + 1)
  claim if blocks >= 11 {
    filters.are_near(a.bands_of(setup, codes), b.bands_of(setup, codes), 1)
  }

  left = gap_left(blocks)
  prove every k in 0..band_count {
    5 * (gap_after(a, b, setup, codes, k, band_size) - rounding_gap) <= left
      and every i in 0..=band_size { gap_after(a, b, setup, codes, k, i) <= rounding_gap + left }
  } by {
    band_heals(a, b, setup, codes, k, left)
  }

  if blocks >= 11 { little_is_left(blocks) }
}

// A silent predictor stays silent through a block that has no bits, whatever its modes.
pub proof fn silence_lasts(setup: Setup, codes: Codes) {
  require setup.bytes() == 0
  claim Predictor().follows(Predictor(), setup, codes)
  claim Predictor().bands_of(setup, codes) == [[0; band_count]; band_size]

  prove every k in 0..band_count {
    every i in 0..=band_size { is_silent(Predictor().track(setup, codes, k, i)) }
  }
}

spec fn is_silent(track: Track) -> Bool {
  track.level == 0 and track.trend == 0 and track.sample() == 0
}

proof fn little_is_left(blocks: Int) {
  require blocks >= 11
  claim rounding_gap + gap_left(blocks) < 1 << fraction_bits

  if blocks > 11 { little_is_left(blocks - 1) }
}

proof fn band_heals(a: Predictor, b: Predictor, setup: Setup, codes: Codes, k: Int, left: Int) {
  require 0 <= k < band_count, left >= 0, gap_after(a, b, setup, codes, k, 0) <= rounding_gap + left
  claim every i in 0..=band_size { gap_after(a, b, setup, codes, k, i) <= rounding_gap + left }
  claim 5 * (gap_after(a, b, setup, codes, k, band_size) - rounding_gap) <= left

  // Eight times 13/16 leaves under a fifth.
  sample_heals(a, b, setup, codes, k, 0)
  sample_heals(a, b, setup, codes, k, 1)
  sample_heals(a, b, setup, codes, k, 2)
  sample_heals(a, b, setup, codes, k, 3)
  sample_heals(a, b, setup, codes, k, 4)
  sample_heals(a, b, setup, codes, k, 5)
  sample_heals(a, b, setup, codes, k, 6)
  sample_heals(a, b, setup, codes, k, 7)
}

proof fn sample_heals(a: Predictor, b: Predictor, setup: Setup, codes: Codes, k: Int, i: Int) {
  require 0 <= k < band_count, 0 <= i < band_size
  claim 16 * gap_after(a, b, setup, codes, k, i + 1)
    <= 13 * gap_after(a, b, setup, codes, k, i) + 3 * rounding_gap

  (x, y) = (a.track(setup, codes, k, i), b.track(setup, codes, k, i))
  steps_agree(a, b, setup, codes, k, i)
  difference = dequantize(codes[i][k], x.step, setup.widths[k])
  gap_shrinks(
    (x.level, x.trend),
    (y.level, y.trend),
    keeps[k],
    carries[setup.modes[k]][k],
    difference,
  )
}

// The steps come from the packet alone, so a loss can't put them wrong.
proof fn steps_agree(a: Predictor, b: Predictor, setup: Setup, codes: Codes, k: Int, count: Int) {
  require 0 <= k < band_count, 0 <= count <= band_size
  claim a.track(setup, codes, k, count).step == b.track(setup, codes, k, count).step
}

spec fn gap_after(
  a: Predictor,
  b: Predictor,
  setup: Setup,
  codes: Codes,
  k: Int,
  count: Int,
) -> Int {
  opaque

  require 0 <= k < band_count, 0 <= count <= band_size

  (x, y) = (a.track(setup, codes, k, count), b.track(setup, codes, k, count))
  gap((x.level, x.trend), (y.level, y.trend))
}

// Why a loss heals. However far apart two predictors are, a sample that both get takes 3/16 off the
// gap, until only `rounding_gap` is left.
proof fn gap_shrinks(
  a: (Level, Trend),
  b: (Level, Trend),
  keep: Keep,
  carry: Carry,
  difference: Difference,
) {
  spec next_a = advance(a.0, a.1, keep, carry, difference)
  spec next_b = advance(b.0, b.1, keep, carry, difference)

  claim 16 * gap(next_a, next_b) <= 13 * gap(a, b) + 3 * rounding_gap

  // Each part shrinks by itself, and clipping never moves two values further apart.
  prove 16 * (sixteenths(a.0, keep) - sixteenths(b.0, keep)).abs() <= 13 * (a.0 - b.0).abs() + 16

  // The trend shrinks a little faster, which makes up for what it adds to the level.
  prove 16 * (sixteenths(a.1, carry) - sixteenths(b.1, carry)).abs() <= 12 * (a.1 - b.1).abs() + 16
}

spec fn gap(a: (Level, Trend), b: (Level, Trend)) -> Int {
  (a.0 - b.0).abs() + 16 * (a.1 - b.1).abs()
}
