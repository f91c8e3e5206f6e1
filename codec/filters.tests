import ../tests/codec_model
import ../tests/sounds { Sound }

fn split_all(blocks: [Block]) -> List<Bands> {
  var splitter = Splitter {}
  blocks.map(block => splitter.split(block))
}

fn merge_all(pieces: [Bands]) -> List<Int> {
  var merger = Merger {}
  sounds.joined(pieces.map(bands => merger.merge(bands)))
}

fn by_band(pieces: [Bands]) -> List<List<Int>> {
  List.filled_by(4, band => pieces.flat_map(bands => bands.map(row => Int(row[band]))))
}

test "merging undoes splitting, 24 samples later" (blocks: List<Block>) {
  expect merge_all(split_all(blocks)) == sounds.delayed(sounds.joined(blocks), 24)
}

test "every kind of sound comes back exactly" {
  blocks = sounds.blocks(each(Sound.all), 20)
  expect merge_all(split_all(blocks)) == sounds.delayed(sounds.joined(blocks), delay)
}

test "splitting matches the model" (blocks: List<Block>) {
  expect by_band(split_all(blocks)) == codec_model.split(sounds.joined(blocks))
}

test "merging any bands matches the model" (pieces: List<Bands>) {
  expect merge_all(pieces) == codec_model.merge(by_band(pieces))
}

test "a tone is strongest in its own band" {
  band = each(0..4)
  tone = sounds.tone(3000.0 + 6000.0 * F64(band), 10_000.0, turns: 20)
  energies = by_band(split_all(sounds.in_blocks(tone))).map(samples => sounds.energy(samples))
  expect energies.find_max_by(energy => energy) == band
}

test "bands that are too loud are clipped" {
  (level, clipped) = each((band_limit, 32_767), (32_768, 32_767), (-32_769, -32_768))
  bands: Bands = [[BandSample(level), 0, 0, 0]; 8]
  expect merge_all([bands, bands, bands])[64..].all(sample => sample == clipped)
}
