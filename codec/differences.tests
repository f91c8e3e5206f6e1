import ../tests/codec_model
import ../tests/sounds { Sound }
import ./filters { Splitter }

fn band_of(bands: Bands, k: Int) -> List<Int> { bands.map(row => Int(row[k])) }

test "any blocks in any setup match the model" (blocks: List<(Setup, Bands)>) {
  var sender = Predictor {}, receiver = Predictor {}
  var models = List.filled_by(4, index => codec_model.Band { index })
  for (setup, bands) in blocks {
    survey = sender.survey(bands)
    codes = sender.encode(setup, bands)
    heard = receiver.decode(setup, codes)
    expect sender == receiver
    for k in 0..4 {
      samples = band_of(bands, k)
      mode = models[k].best_mode(samples)
      expect survey.modes[k] == mode and survey.peaks[k] == models[k].peak(samples, mode)
      expect (codes.map(row => Int(row[k])), band_of(heard, k))
        == models[k].code(samples, setup.widths[k], setup.octaves[k], setup.modes[k])
    }
  }
}

test "a difference at the edge of a step gets the exact code" (step: Step, steps: Within<16_384>) {
  difference = (steps * step).clamp(-difference_limit, difference_limit) + each(-1, 0, 1)
  expect quantize(difference, step, 15) == (difference.floor_div(step) + 16_384).clamp(0, 32_767)
}

// The step, the code and the width.
test next_step {
  100, 7, 3    => 125
  100, 0, 8    => 125
  100, 4, 3    => 88
  100, 1, 2    => 88
  100, 5, 3    => 100
  100, 128, 8  => 100
  1, 4, 3      => 1
  32_768, 7, 3 => 32_768
}

// Returns the energy of the error in the lowest band.
fn error_at(sound: Sound, width: Width) -> Int {
  var splitter = Splitter(), sender = Predictor {}, receiver = Predictor {}, error = 0
  for block in sounds.blocks(sound, 40) {
    bands = splitter.split(block)
    setup = sender.survey(bands).setup([width; 4])
    heard = receiver.decode(setup, sender.encode(setup, bands))
    error += sounds.energy(List.filled_by(8, i => Int(heard[i][0]) - bands[i][0]))
  }

  error
}

test "each further bit at least halves the noise" {
  sound = each(Sound.tone, :chord, :noise)
  width = Width(each(3..9))
  expect 2 * error_at(sound, width + 1) < error_at(sound, width)
}

test "with bits to spare, nothing is lost" {
  expect error_at(each(Sound.silence, :hiss, :tone, :chord), 15) == 0
}

test "a predictor that's given no differences is silent after 12 blocks" (
  start: Predictor,
  modes: [Mode; 4],
) {
  var predictor = start
  for _ in 0..12 { _ = predictor.decode(Setup { modes }, [[0; 4]; 8]) }
  expect predictor.decode(Setup { modes }, [[0; 4]; 8]) == [[0; 4]; 8]
}
