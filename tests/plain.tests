// A slow and plain version of the codec, which the tests compare with the real one. It calls
// nothing of the package's, and has to stay that way.

fn at(samples: [Int], index: Int) -> Int {
  if index < 0 { 0 } else { samples[index] }
}

// The filter -1, 9, 9, -1 on the four samples that end at `last`, divided and rounded.
fn filtered(samples: [Int], last: Int, divisor: Int) -> Int {
  inner = at(samples, last - 1) + at(samples, last - 2)
  outer = at(samples, last) + at(samples, last - 3)
  (9 * inner - outer + divisor / 2).floor_div(divisor)
}

fn halve(samples: [Int]) -> (List<Int>, List<Int>) {
  size = samples.size / 2
  odds = List.filled_by(size, i => samples[2 * i + 1])
  high = List.filled_by(size, i => at(samples, 2 * i - 2) - filtered(odds, i, 16))
  (List.filled_by(size, i => at(odds, i - 3) + filtered(high, i, 32)), high)
}

fn join(low: [Int], high: [Int]) -> List<Int> {
  odds = List.filled_by(low.size, i => low[i] - filtered(high, i, 32))
  List.filled_by(2 * low.size, index => {
    i = index / 2
    if index % 2 == 0 { at(high, i - 3) + filtered(odds, i, 16) } else { at(odds, i - 1) }
  })
}

// Splits a whole recording into four bands.
pub fn split(samples: [Int]) -> List<List<Int>> {
  (low, high) = halve(samples)
  (first, second) = halve(low)
  (fourth, third) = halve(high)
  [first, second, third, fourth]
}

pub fn merge(bands: [List<Int>]) -> List<Int> {
  join(join(bands[0], bands[1]), join(bands[3], bands[2])).map(x => x.clamp(-32_768, 32_767))
}
