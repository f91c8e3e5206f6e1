// Codes each band as its differences from a prediction (ADPCM).
//
// Every block starts from its own Setup, which is sent with it. So the predictor is all that a
// receiver carries from one block to the next, and the predictor forgets. The four bands are coded
// side by side, one in each lane of a vector.

must not panic

part decoding, healing, lossless

import ./filters { BandSample, Bands, Within, band_count, band_limit, band_size }

pub const max_width = 15
const max_octave = 15
const max_step = 1 << max_octave

// The bits in each of a band's codes. A block has eight codes, so it's also the band's bytes.
pub type Width = i32 where 0 <= it <= max_width
pub type Widths = [Width; band_count]

pub type Code = i32 where 0 <= it < 1 << max_width

// A row for each moment, with a lane for each band.
pub type Codes = [[Code; band_count]; band_size]

pub type Octave = i32 where 0 <= it <= max_octave
pub type Mode = i32 where 0 <= it <= 3

// How each band of a block is coded. Its first step is 2 to the power of its octave, and its mode
// says how much of its last trend is expected to carry on.
pub data Setup {
  widths: Widths = [0; band_count],
  octaves: [Octave; band_count] = [0; band_count],
  modes: [Mode; band_count] = [0; band_count],
}

// The size of a block's codes.
pub inline fn Setup.bytes(self) -> Int { @widths[0] + @widths[1] + @widths[2] + @widths[3] }

pub inline fn Setup.bytes_before(self, band: Int) -> Int {
  var bytes = 0
  for k in 0..band_count {
    bytes += if k < band { @widths[k] } else { 0 }
  }

  bytes
}

// Whether each code fits in its band's width.
pub spec fn Setup.fits(self, codes: Codes) -> Bool {
  every i in 0..band_size {
    every k in 0..band_count { codes[i][k] < 1 << @widths[k] }
  }
}

// What the predictor keeps from one sample to the next, in sixteenths. Each has to be less than a
// whole, or a lost packet would never heal. Keeping more than this hardly lowers the noise, and
// makes the thump after a loss louder.
type Keep = i32 where 0 <= it <= 13
type Carry = i32 where -12 <= it <= 12

// Only the lowest band holds its level.
const keeps: [Keep; band_count] = [13, 0, 0, 0]

// A row for each mode, with a lane for each band.
const carries: [[Carry; band_count]; 4] = [
  [0, 0, 0, 0],
  [7, 8, 8, 8],
  [12, -6, -6, -6],
  [-6, -12, -12, -12],
]

// The mode that carries the most in each band makes the loudest thump after a loss, so it has to
// beat the modes before it by a clear margin. For a tone near the middle of the band, it would
// otherwise win by the luck of a block's phase.
const ringing_modes: [Mode; band_count] = [2, 3, 3, 3]

// The predictor works in 256ths of a sample, so that what its rounding leaves can't be heard.
const fraction_bits = 8
const level_limit = band_limit << fraction_bits
const trend_limit = 2 * level_limit
const difference_limit = 4 * band_limit

type Level = Within<level_limit>
type Trend = Within<trend_limit>
type Difference = Within<difference_limit>
type Step = i32 where 1 <= it <= max_step

// For each band, the last sample, and how far that was from what was kept of the one before.
pub type Predictor {
  levels: [Level; band_count] = [0; band_count],
  trends: [Trend; band_count] = [0; band_count],
}

pub fn Predictor.new() -> Predictor { Predictor {} }

// The best mode for each band of a block, and the largest difference that's expected with it.
pub data Survey { modes: [Mode; band_count], peaks: [Peak; band_count] }

pub type Peak = i32 where 0 <= it <= difference_limit

// Tries every mode on a block, as if it would be coded exactly.
pub simd fn Predictor.survey(self, bands: Bands) -> Survey {
  claim if @is_soft() and filters.are_soft(bands) {
    every k in 0..band_count { result.peaks[k] < middle_code(max_width) }
  }

  var levels: [BandSample; band_count] = [0; band_count]
  var trends: [Within<2 * band_limit>; band_count] = [0; band_count]
  for k in 0..band_count {
    (levels[k], trends[k]) = (rounded(@levels[k]), rounded(@trends[k]))
  }

  var peaks: [[Peak; band_count]; 4] = [[0; band_count]; 4]
  for i in 0..band_size {
    invariant if @is_soft() and filters.are_soft(bands) {
      every k in 0..band_count {
        levels[k].abs() <= filters.soft_band_limit + 1 and peaks[0][k] < middle_code(max_width)
      }
    }

    for k in 0..band_count {
      trend = bands[i][k] - sixteenths(levels[k], keeps[k])
      for mode in 0..4 {
        difference = trend - sixteenths(trends[k], carries[mode][k])
        peaks[mode][k] = max(peaks[mode][k], max(difference, -difference))
      }

      (levels[k], trends[k]) = (bands[i][k], trend)
    }
  }

  var best = Survey { modes: [0; band_count], peaks: peaks[0] }
  for mode in 1..4 {
    for k in 0..band_count {
      peak = peaks[mode][k]
      margin = if Mode(mode) == ringing_modes[k] { peak >> 2 } else { 0 }
      is_better = peak + margin < best.peaks[k]
      best.modes[k] = if is_better { Mode(mode) } else { best.modes[k] }
      best.peaks[k] = if is_better { peak } else { best.peaks[k] }
    }
  }

  best
}

// Starts each band on the smallest step at which codes of its width reach past its peak.
pub inline fn Survey.setup(self, widths: Widths) -> Setup {
  var octaves: [Octave; band_count] = [0; band_count]
  for k in 0..band_count {
    octaves[k] = Octave((@peaks[k].bit_width() + 1 - widths[k]).clamp(0, max_octave))
  }

  Setup { widths, octaves, modes: @modes }
}

// Codes a block, and leaves the predictor as decoding those codes will leave the receiver's.
pub simd fn Predictor.encode(edit self, setup: Setup, bands: Bands) -> Codes {
  claim setup.fits(result) and @did_encode(old self, setup, bands, result)

  @follow(
    setup,
    (i, k, predicted, step) => quantize(bands[i][k] - predicted, step, setup.widths[k]),
  ).0
}

pub simd fn Predictor.decode(edit self, setup: Setup, codes: Codes) -> Bands {
  claim @follows(old self, setup, codes) and result == (old self).bands_of(setup, codes)

  (used, bands) = @follow(setup, (i, k, _, _) => codes[i][k])
  prove used == codes
  bands
}

// Stands in for a lost block. It has no differences and carries no trend, which could overshoot.
pub fn Predictor.coast(edit self) -> Bands { @decode(Setup {}, [[0; band_count]; band_size]) }

// Runs through a block as a receiver does. `code_for` is given a moment, a band, the predicted
// sample and the step. Both ends use this one loop, so they can't drift apart.
inline fn Predictor.follow(
  edit self,
  setup: Setup,
  code_for: pure fn(Int, Int, i32, Step) -> Code,
) -> (Codes, Bands) {
  claim @follows(old self, setup, result.0) and result.1 == (old self).bands_of(setup, result.0)
  claim every i in 0..band_size {
    every k in 0..band_count {
      track = (old self).track(setup, result.0, k, i)
      result.0[i][k] == code_for(i, k, track.predicted(setup, k), track.step)
    }
  }

  var levels = @levels, trends = @trends
  var steps: [Step; band_count] = [1; band_count], carry: [Carry; band_count] = carries[0]
  for k in 0..band_count { steps[k] = i32(1) << setup.octaves[k] }
  for mode in 1..4 {
    for k in 0..band_count {
      carry[k] = if setup.modes[k] == Mode(mode) { carries[mode][k] } else { carry[k] }
    }
  }

  prove every k in 0..band_count { carry[k] == carries[setup.modes[k]][k] }
  var codes: Codes = [[0; band_count]; band_size], bands: Bands = [[0; band_count]; band_size]
  for i in 0..band_size {
    invariant every k in 0..band_count {
      @track(setup, codes, k, i) == Track { level: levels[k], trend: trends[k], step: steps[k] }
    }

    invariant every j in 0..i {
      every k in 0..band_count {
        track = @track(setup, codes, k, j)
        codes[j][k] == code_for(j, k, track.predicted(setup, k), track.step)
      }
    }

    invariant every j in 0..i {
      every k in 0..band_count { bands[j][k] == @track(setup, codes, k, j + 1).sample() }
    }

    spec earlier = codes
    for k in 0..band_count {
      codes[i][k] = code_for(i, k, predict(levels[k], trends[k], keeps[k], carry[k]), steps[k])
      difference = dequantize(codes[i][k], steps[k], setup.widths[k])
      (levels[k], trends[k]) = advance(levels[k], trends[k], keeps[k], carry[k], difference)
      steps[k] = next_step(steps[k], codes[i][k], setup.widths[k])
      bands[i][k] = rounded(levels[k])
    }

    prove every k in 0..band_count {
      track = @track(setup, earlier, k, i)
      next = Track { level: levels[k], trend: trends[k], step: steps[k] }
      codes[i][k] == code_for(i, k, track.predicted(setup, k), track.step)
        and next == track.after(setup, k, codes[i][k])
        and bands[i][k] == next.sample()
    }

    prove every k in 0..band_count {
      every j in 0..=i { @track(setup, codes, k, j) == @track(setup, earlier, k, j) }
    } by {
      later_codes_are_ignored(self, setup, codes, earlier, k, i)
    }
  }

  (@levels, @trends) = (levels, trends)
  (codes, bands)
}

inline fn predict(level: Level, trend: Trend, keep: Keep, carry: Carry) -> i32 {
  rounded(sixteenths(level, keep) + sixteenths(trend, carry))
}

// Moves one band's predictor on by a sample. An overload clips here.
inline fn advance(
  level: Level,
  trend: Trend,
  keep: Keep,
  carry: Carry,
  difference: Difference,
) -> (Level, Trend) {
  next =
    (sixteenths(trend, carry) + difference * (1 << fraction_bits)).clamp(-trend_limit, trend_limit)
  ((sixteenths(level, keep) + next).clamp(-level_limit, level_limit), next)
}

// Returns the code for the step that a difference falls in, or the nearest code if it's beyond
// them.
inline fn quantize(difference: i32, step: Step, width: Width) -> Code {
  // Vectors can only divide floats. These numbers have under 22 bits, so the floor is exact.
  steps = i32((F32(difference) / F32(step)).floor().to_int_clamped(-max_step, max_step))
  (steps + middle_code(width)).clamp(0, top_code(width))
}

// Returns the middle of a code's step. A step of 1 loses nothing.
inline fn dequantize(code: Code, step: Step, width: Width) -> Difference {
  difference = (code - middle_code(width)) * step + (step >> 1)
  if width == 0 { 0 } else { difference.clamp(-difference_limit, difference_limit) }
}

// The step grows when a code reaches the end of its range, and shrinks when one is next to zero.
// Only narrow codes shrink it, since a wide one gains little and would be ruined by the next peak.
inline fn next_step(step: Step, code: Code, width: Width) -> Step {
  is_outermost = (code == 0) | (code == top_code(width))
  is_innermost = (code == middle_code(width)) | (code == middle_code(width) - 1)
  grown = if is_outermost & (width >= 3) { min(step + (step >> 2), max_step) } else { step }
  if is_innermost & (width >= 2) & (width <= 3) { step - (step >> 3) } else { grown }
}

inline fn middle_code(width: Width) -> i32 { (i32(1) << width) >> 1 }

inline fn top_code(width: Width) -> i32 { (i32(1) << width) - 1 }

inline fn sixteenths(value: i32, count: i32) -> i32 { (value * count + 8) >> 4 }

inline fn rounded(value: i32) -> i32 { (value + (1 << (fraction_bits - 1))) >> fraction_bits }
