// Splits a feed into four bands, and merges them again with no error at all.
//
// One stage halves a signal by two lifting steps, each a four-tap filter (the 13/7 wavelet). Half
// of the samples are replaced by how far they are from a curve through the other half, which is the
// high band. That's then used to smooth the other half, which is the low band. A merge repeats the
// same sums with the opposite sign, so their rounding cancels. Three stages make four bands.

must not panic

pub const block_size = 32
pub const band_count = 4
pub const band_size = block_size / band_count

// A stage delays its signal by 8 samples, and the inner stages run at half of the rate.
pub const delay = 8 + 2 * 8

// A stage's output is at most 5/2 of its input.
pub const band_limit = (1 << 15) * 25 / 4

pub type Block = [i16; block_size]
pub type BandSample = Within<band_limit>

// From the lowest band to the highest.
pub type Bands = [[BandSample; band_size]; band_count]

pub type Within<limit> = i32 where -limit <= it <= limit

// Splits one feed. Each stage's limit is the largest sample that it can be given.
pub type Splitter {
  whole: Split<1 << 15> = Split {},
  lower: Split<5 << 14> = Split {},
  upper: Split<5 << 14> = Split {},
}

pub simd fn Splitter.split(edit self, block: Block) -> Bands {
  var samples: [Within<1 << 15>; block_size] = [0; block_size]
  for i in 0..block_size { samples[i] = block[i] }
  (low, high) = @whole.run<16>(samples)
  (first, second) = @lower.run<8>(low)

  // Halving the rate turns the upper half's frequencies upside down.
  (fourth, third) = @upper.run<8>(high)
  [first, second, third, fourth]
}

// Merges one feed. The stages have room for any bands at all, so nothing is clipped until the end.
pub type Merger {
  whole: Merge<4 * band_limit> = Merge {},
  lower: Merge<band_limit> = Merge {},
  upper: Merge<band_limit> = Merge {},
}

pub simd fn Merger.merge(edit self, bands: Bands) -> Block {
  samples = @whole.run<16>(@lower.run<8>(bands[0], bands[1]), @upper.run<8>(bands[3], bands[2]))
  var block = [i16(0); block_size]
  for i in 0..block_size { block[i] = clip(samples[i]) }
  block
}

// Returns the nearest sample that fits in 16 bits.
pub inline fn clip(sample: i32) -> i16 { i16(sample.clamp(-32_768, 32_767)) }

// The latest samples that a stage of a split has seen or made, oldest first.
type Split<limit> {
  even: Within<limit> = 0,
  odds: [Within<limit>; 3] = [0; 3],
  highs: [Within<limit * 9 / 4>; 3] = [0; 3],
}

type Half<limit, n> = [Within<limit * 5 / 2>; n]

// Returns the low band and the high band.
inline fn Split.run<limit, n>(
  edit self,
  samples: [Within<limit>; 2 * n],
) -> (Half<limit, n>, Half<limit, n>) {
  var evens: [Within<limit>; n + 1] = [@even; n + 1]
  var odds: [Within<limit>; n + 3] = [0; n + 3]
  var highs: [Within<limit * 9 / 4>; n + 3] = [0; n + 3]
  for i in 0..3 { (odds[i], highs[i]) = (@odds[i], @highs[i]) }
  for i in 0..n {
    (evens[i + 1], odds[i + 3]) = (samples[2 * i], samples[2 * i + 1])
  }

  var low: Half<limit, n> = [0; n], high: Half<limit, n> = [0; n]
  for i in 0..n {
    highs[i + 3] = evens[i] - curve(odds[i], odds[i + 1], odds[i + 2], odds[i + 3])
  }

  for i in 0..n {
    low[i] = odds[i] + half_curve(highs[i], highs[i + 1], highs[i + 2], highs[i + 3])
    high[i] = highs[i + 3]
  }

  @even = evens[n]
  for i in 0..3 { (@odds[i], @highs[i]) = (odds[n + i], highs[n + i]) }
  (low, high)
}

// The latest samples that a stage of a merge has seen or made, oldest first.
type Merge<limit> { highs: [Within<limit>; 3] = [0; 3], odds: [Within<2 * limit>; 3] = [0; 3] }

inline fn Merge.run<limit, n>(
  edit self,
  low: [Within<limit>; n],
  high: [Within<limit>; n],
) -> [Within<4 * limit>; 2 * n] {
  var highs: [Within<limit>; n + 3] = [0; n + 3], odds: [Within<2 * limit>; n + 3] = [0; n + 3]
  for i in 0..3 { (highs[i], odds[i]) = (@highs[i], @odds[i]) }
  for i in 0..n { highs[i + 3] = high[i] }
  for i in 0..n {
    odds[i + 3] = low[i] - half_curve(highs[i], highs[i + 1], highs[i + 2], highs[i + 3])
  }

  var samples: [Within<4 * limit>; 2 * n] = [0; 2 * n]
  for i in 0..n {
    samples[2 * i] = highs[i] + curve(odds[i], odds[i + 1], odds[i + 2], odds[i + 3])
    samples[2 * i + 1] = odds[i + 2]
  }

  for i in 0..3 { (@highs[i], @odds[i]) = (highs[n + i], odds[n + i]) }
  samples
}

// The value halfway between b and c, on the cubic curve through all four.
inline fn curve(a: i32, b: i32, c: i32, d: i32) -> i32 { (9 * (b + c) - (a + d) + 8) >> 4 }

inline fn half_curve(a: i32, b: i32, c: i32, d: i32) -> i32 { (9 * (b + c) - (a + d) + 16) >> 5 }
