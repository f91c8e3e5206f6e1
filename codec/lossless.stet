// The proof that the widest codes lose nothing of soft sound. Only the build runs any of this.
part of differences

const soft_level_limit = (filters.soft_band_limit + 1) << fraction_bits

// What's true of a predictor that has only followed soft bands.
pub spec fn Predictor.is_soft(self) -> Bool {
  every k in 0..band_count { is_soft(@levels[k], @trends[k]) }
}

// A trend is one level less 13/16 of another.
spec fn is_soft(level: Level, trend: Trend) -> Bool {
  level.abs() <= soft_level_limit and 16 * trend.abs() <= 29 * soft_level_limit
}

pub proof fn soft_block_is_exact(
  last: Predictor,
  next: Predictor,
  setup: Setup,
  bands: Bands,
  codes: Codes,
) {
  require last.is_soft(), filters.are_soft(bands), next.did_encode(last, setup, bands, codes)
  require setup.bytes() == band_count * max_width, setup == last.survey(bands).setup(setup.widths)
  claim next.is_soft() and filters.are_near(last.bands_of(setup, codes), bands, 0)

  prove every k in 0..band_count {
    every i in 0..band_size { last.track(setup, codes, k, i + 1).sample() == bands[i][k] }
  } by {
    soft_band_is_exact(last, next, setup, bands, codes, k, band_size)
  }

  prove every k in 0..band_count { is_soft(next.levels[k], next.trends[k]) } by {
    soft_band_is_exact(last, next, setup, bands, codes, k, band_size)
  }
}

proof fn soft_band_is_exact(
  last: Predictor,
  next: Predictor,
  setup: Setup,
  bands: Bands,
  codes: Codes,
  k: Int,
  count: Int,
) {
  spec track = last.track(setup, codes, k, count)

  require 0 <= k < band_count, 0 <= count <= band_size
  require last.is_soft(), filters.are_soft(bands), next.did_encode(last, setup, bands, codes)
  require setup.widths[k] == max_width, setup.octaves[k] == 0

  claim is_soft(track.level, track.trend) and track.step == 1
  claim every i in 0..count { last.track(setup, codes, k, i + 1).sample() == bands[i][k] }

  if count > 0 {
    i = count - 1
    soft_band_is_exact(last, next, setup, bands, codes, k, i)
    soft_sample_is_exact(last.track(setup, codes, k, i), setup, k, bands[i][k], codes[i][k])
  }
}

proof fn soft_sample_is_exact(track: Track, setup: Setup, k: Int, sample: BandSample, code: Code) {
  spec next = track.after(setup, k, code)

  require 0 <= k < band_count, setup.widths[k] == max_width, track.step == 1
  require is_soft(track.level, track.trend), sample.abs() <= filters.soft_band_limit
  require code == quantize(sample - track.predicted(setup, k), track.step, setup.widths[k])

  claim next.sample() == sample and is_soft(next.level, next.trend) and next.step == 1

  unit_step_is_exact(sample - track.predicted(setup, k))
}

// The prover doesn't know when a float is exact, so the build tries every difference.
const exact_differences: ExactDifferences = try_every_difference()

// A step of 1 codes each difference below `end` exactly.
type ExactDifferences { end: Int } where end <= 16_384
  claim every n in -16_384..@end { unit_code(n) == n + 16_384 }

fn try_every_difference() -> ExactDifferences {
  for n in -16_384..16_384 {
    if unit_code(n) != n + 16_384 { return ExactDifferences { end: n } }
  }

  ExactDifferences { end: 16_384 }
}

fn unit_code(difference: Int) -> Int {
  require -16_384 <= difference < 16_384

  quantize(i32(difference), 1, max_width)
}

proof fn unit_step_is_exact(difference: i32) {
  require -16_384 <= difference < 16_384
  claim quantize(difference, 1, max_width) == difference + 16_384

  prove exact_differences.end == 16_384
}
