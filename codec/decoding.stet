// What a block's codes do to a predictor, in the words that both ends' claims share. None of this
// runs.
part of differences

// Whether decoding the codes takes the predictor from `last` to this one.
pub spec fn Predictor.follows(self, last: Predictor, setup: Setup, codes: Codes) -> Bool {
  every k in 0..band_count {
    @levels[k] == last.track(setup, codes, k, band_size).level
      and @trends[k] == last.track(setup, codes, k, band_size).trend
  }
}

// Whether each code is the one for its sample, and the predictor has followed them.
pub spec fn Predictor.did_encode(
  self,
  last: Predictor,
  setup: Setup,
  bands: Bands,
  codes: Codes,
) -> Bool {
  opaque

  @follows(last, setup, codes) and every i in 0..band_size {
    every k in 0..band_count {
      track = last.track(setup, codes, k, i)
      codes[i][k] == quantize(bands[i][k] - track.predicted(setup, k), track.step, setup.widths[k])
    }
  }
}

// The bands that the codes stand for, starting from this predictor.
pub spec fn Predictor.bands_of(self, setup: Setup, codes: Codes) -> Bands {
  opaque

  claim every i in 0..band_size {
    every k in 0..band_count { result[i][k] == @track(setup, codes, k, i + 1).sample() }
  }

  var bands: Bands = [[0; band_count]; band_size]
  for i in 0..band_size {
    for k in 0..band_count { bands[i][k] = @track(setup, codes, k, i + 1).sample() }
  }

  bands
}

// One band, partway through a block.
spec data Track { level: Level, trend: Trend, step: Step }

// Band k after its first few codes.
spec fn Predictor.track(self, setup: Setup, codes: Codes, k: Int, count: Int) -> Track {
  require 0 <= k < band_count, 0 <= count <= band_size
  decreases count

  if count == 0 {
    return Track { level: @levels[k], trend: @trends[k], step: i32(1) << setup.octaves[k] }
  }

  @track(setup, codes, k, count - 1).after(setup, k, codes[count - 1][k])
}

spec fn Track.after(self, setup: Setup, k: Int, code: Code) -> Track {
  opaque

  require 0 <= k < band_count

  difference = dequantize(code, @step, setup.widths[k])
  (level, trend) = advance(@level, @trend, keeps[k], carries[setup.modes[k]][k], difference)
  Track { level, trend, step: next_step(@step, code, setup.widths[k]) }
}

spec fn Track.sample(self) -> BandSample {
  opaque

  rounded(@level)
}

spec fn Track.predicted(self, setup: Setup, k: Int) -> i32 {
  require 0 <= k < band_count

  predict(@level, @trend, keeps[k], carries[setup.modes[k]][k])
}

// A band doesn't depend on its later codes, or on those of other bands.
proof fn later_codes_are_ignored(
  start: Predictor,
  setup: Setup,
  a: Codes,
  b: Codes,
  k: Int,
  count: Int,
) {
  require 0 <= k < band_count, 0 <= count <= band_size, every i in 0..count { a[i][k] == b[i][k] }
  claim every i in 0..=count { start.track(setup, a, k, i) == start.track(setup, b, k, i) }
}
