// Splits a feed into four bands, and merges them again with no error at all.
//
// One stage halves a signal by two lifting steps, each a four-tap filter (the 13/7 wavelet). Half
// of the samples are replaced by how far they are from a curve through the other half, which is the
// high band. That's then used to smooth the other half, which is the low band. A merge repeats the
// same sums with the opposite sign, so their rounding cancels. Three stages make four bands.

must not panic

part exact_delay, near_sound, soft_sound

pub const block_size = 32
pub const band_count = 4
pub const band_size = block_size / band_count

// A stage delays its signal by 8 samples, and the inner stages run at half of the rate.
pub const delay = 8 + 2 * 8

// A stage's output is at most 5/2 of its input.
pub const band_limit = (1 << 15) * 25 / 4

pub type Block = [i16; block_size]
pub type BandSample = Within<band_limit>

// A row for each moment, with a lane for each band from the lowest to the highest.
pub type Bands = [[BandSample; band_count]; band_size]

pub type Within<limit> = i32 where -limit <= it <= limit

// Splits one feed. Each stage's limit is the largest sample that it can be given.
pub type Splitter {
  whole: Split<1 << 15, 16> = Split {},
  lower: Split<5 << 14, 8> = Split {},
  upper: Split<5 << 14, 8> = Split {},
}

pub fn Splitter.new() -> Splitter { Splitter {} }

pub simd fn Splitter.split(edit self, block: Block) -> Bands {
  claim @did_split(old self, block, result)

  var samples: [Within<1 << 15>; block_size] = [0; block_size]
  for i in 0..block_size { samples[i] = block[i] }
  (low, high) = @whole.run(samples)
  (first, second) = @lower.run(low)

  // Halving the rate turns the upper half's frequencies upside down.
  (fourth, third) = @upper.run(high)
  var bands: Bands = [[0; band_count]; band_size]
  for i in 0..band_size { bands[i] = [first[i], second[i], third[i], fourth[i]] }
  bands
}

// Merges one feed. The stages have room for any bands at all, so nothing is clipped until the end.
pub type Merger {
  whole: Merge<4 * band_limit, 16> = Merge {},
  lower: Merge<band_limit, 8> = Merge {},
  upper: Merge<band_limit, 8> = Merge {},
}

pub fn Merger.new() -> Merger { Merger {} }

pub simd fn Merger.merge(edit self, bands: Bands) -> Block {
  claim @did_merge(old self, bands, result)

  var rows: [Row<band_limit, band_size>; band_count] = [[0; band_size]; band_count]
  for band in 0..band_count {
    for i in 0..band_size { rows[band][i] = bands[i][band] }
  }

  samples = @whole.run(@lower.run(rows[0], rows[1]), @upper.run(rows[3], rows[2]))
  var block = [i16(0); block_size]
  for i in 0..block_size { block[i] = clip(samples[i]) }
  block
}

// Returns the nearest sample that fits in 16 bits.
pub inline fn clip(sample: i32) -> i16 { i16(sample.clamp(-32_768, 32_767)) }

type Row<limit, n> = [Within<limit>; n]

// A stage that makes n samples of each band at a time. It keeps its rows from the last block whole,
// since that's faster than picking out the three samples of each that it needs.
type Split<limit, n> {
  evens: Row<limit, n> = [0; n],
  odds: Row<limit, n> = [0; n],
  highs: Row<limit * 9 / 4, n> = [0; n],
}

// Returns the low band and the high band.
inline fn Split.run(
  edit self,
  samples: Row<limit, 2 * n>,
) -> (Row<limit * 5 / 2, n>, Row<limit * 5 / 2, n>) {
  claim @follows(old self)
  claim every t in 0..2 * n { @input(t) == samples[t] }
  claim every i in 0..n {
    result.0[i] == @low(old self, i) and result.1[i] == @highs[i]
  }

  var evens: Row<limit, n> = [0; n], odds: Row<limit, n> = [0; n]
  for i in 0..n { (evens[i], odds[i]) = (samples[2 * i], samples[2 * i + 1]) }

  var highs: Row<limit * 9 / 4, n> = [0; n]
  for i in 0..n {
    highs[i] = at(@evens, evens, i - 1) - ((filtered(@odds, odds, i) + 8) >> 4)
  }

  var low: Row<limit * 5 / 2, n> = [0; n], high: Row<limit * 5 / 2, n> = [0; n]
  for i in 0..n {
    low[i] = at(@odds, odds, i - 3) + ((filtered(@highs, highs, i) + 16) >> 5)
    high[i] = highs[i]
  }

  (@evens, @odds, @highs) = (evens, odds, highs)
  (low, high)
}

type Merge<limit, n> { highs: Row<limit, n> = [0; n], odds: Row<2 * limit, n> = [0; n] }

inline fn Merge.run(edit self, lows: Row<limit, n>, highs: Row<limit, n>) -> Row<4 * limit, 2 * n> {
  claim every i in 0..n { @low(old self, i) == lows[i] and @highs[i] == highs[i] }
  claim every t in 0..2 * n { result[t] == @output(old self, t) }

  var odds: Row<2 * limit, n> = [0; n], samples: Row<4 * limit, 2 * n> = [0; 2 * n]
  for i in 0..n { odds[i] = lows[i] - ((filtered(@highs, highs, i) + 16) >> 5) }
  for i in 0..n {
    samples[2 * i] = at(@highs, highs, i - 3) + ((filtered(@odds, odds, i) + 8) >> 4)
    samples[2 * i + 1] = at(@odds, odds, i - 1)
  }

  (@highs, @odds) = (highs, odds)
  samples
}

// The filter -1, 9, 9, -1 on the four samples that end at i. That's 16 times the value halfway
// between the middle two, on the cubic curve through all four.
inline fn filtered<limit, n>(last: Row<limit, n>, row: Row<limit, n>, i: Int) -> i32 {
  9 * (at(last, row, i - 1) + at(last, row, i - 2)) - (row[i] + at(last, row, i - 3))
}

// A negative position reaches back into the last block's row.
inline fn at<limit, n>(last: Row<limit, n>, row: Row<limit, n>, i: Int) -> i32 {
  if i < 0 { last[n + i] } else { row[i] }
}
