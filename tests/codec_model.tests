// A slow and simple model of the codec, which the tests compare with the real one. It calls
// nothing of the package's, and has to stay that way.
import crc

fn at(samples: [Int], index: Int) -> Int {
  if index < 0 { 0 } else { samples[index] }
}

// The filter -1, 9, 9, -1 on the four samples that end at `last`, divided and rounded.
fn filtered(samples: [Int], last: Int, divisor: Int) -> Int {
  inner = at(samples, last - 1) + at(samples, last - 2)
  outer = at(samples, last) + at(samples, last - 3)
  (9 * inner - outer + divisor / 2).floor_div(divisor)
}

fn halve(samples: [Int]) -> (List<Int>, List<Int>) {
  size = samples.size / 2
  odds = List.filled_by(size, i => samples[2 * i + 1])
  high = List.filled_by(size, i => at(samples, 2 * i - 2) - filtered(odds, i, 16))
  (List.filled_by(size, i => at(odds, i - 3) + filtered(high, i, 32)), high)
}

fn join(low: [Int], high: [Int]) -> List<Int> {
  odds = List.filled_by(low.size, i => low[i] - filtered(high, i, 32))
  List.filled_by(2 * low.size, index => {
    i = index / 2
    if index % 2 == 0 { at(high, i - 3) + filtered(odds, i, 16) } else { at(odds, i - 1) }
  })
}

// Splits a whole recording into four bands.
pub fn split(samples: [Int]) -> List<List<Int>> {
  (low, high) = halve(samples)
  (first, second) = halve(low)
  (fourth, third) = halve(high)
  [first, second, third, fourth]
}

pub fn merge_unclipped(bands: [List<Int>]) -> List<Int> {
  join(join(bands[0], bands[1]), join(bands[3], bands[2]))
}

pub fn merge(bands: [List<Int>]) -> List<Int> {
  merge_unclipped(bands).map(x => x.clamp(-32_768, 32_767))
}

// One band's predictor, in 256ths of a sample.
pub data Band { index: Int, level: Int = 0, trend: Int = 0 }

fn divided(n: Int, divisor: Int) -> Int { (n + divisor / 2).floor_div(divisor) }

fn Band.kept(self, level: Int) -> Int {
  if @index == 0 { divided(13 * level, 16) } else { 0 }
}

fn Band.carried(self, trend: Int, mode: Int) -> Int {
  divided(trend * if @index == 0 { [0, 7, 12, -6][mode] } else { [0, 8, -6, -12][mode] }, 16)
}

// The largest difference in a block, if it's coded exactly in this mode.
pub fn Band.peak(self, samples: [Int], mode: Int) -> Int {
  var level = divided(@level, 256), trend = divided(@trend, 256), peak = 0
  for sample in samples {
    peak = max(peak, (sample - @kept(level) - @carried(trend, mode)).abs())
    (level, trend) = (sample, sample - @kept(level))
  }

  peak
}

// The mode with the lowest peak. The one that rings longest is only tried if it's clearly better
// than those before it.
pub fn Band.best_mode(self, samples: [Int]) -> Int {
  peaks = List.filled_by(4, mode => @peak(samples, mode))
  ringing = if @index == 0 { 2 } else { 3 }
  may_ring = peaks[..ringing].all(peak => 5 * peaks[ringing] / 4 < peak)
  modes = [0, 1, 2, 3].filter(mode => mode != ringing or may_ring)
  modes.min_by(mode => peaks[mode]) else panic("there are modes")
}

// Codes a block, and returns the codes and the samples that they stand for.
pub fn Band.code(
  edit self,
  samples: [Int],
  width: Int,
  octave: Int,
  mode: Int,
) -> (List<Int>, List<Int>) {
  count = 2.pow(width)
  var step = 2.pow(octave), codes = List<Int>(), heard = List<Int>()
  for sample in samples {
    predicted = divided(@kept(@level) + @carried(@trend, mode), 256)
    code = ((sample - predicted).floor_div(step) + count / 2).clamp(0, count - 1)
    codes.push(code)
    heard.push(@play(code, edit step, width, mode))
  }

  (codes, heard)
}

// Returns the sample that a code stands for, and adjusts the step for the next one.
fn Band.play(edit self, code: Int, edit step: Int, width: Int, mode: Int) -> Int {
  count = 2.pow(width)
  difference = if width == 0 { 0 } else { (code - count / 2) * step + step / 2 }
  @trend = (@carried(@trend, mode) + 256 * difference).clamp(-409_600 * 256, 409_600 * 256)
  @level = (@kept(@level) + @trend).clamp(-204_800 * 256, 204_800 * 256)
  if width >= 3 and (code == 0 or code == count - 1) { step = min(step + step / 4, 32_768) }
  if (width == 2 and code is 1 | 2) or (width == 3 and code is 3 | 4) { step -= step / 8 }
  divided(@level, 256)
}

// Returns a sample for which no code came.
fn Band.die_away(edit self) -> Int {
  (@level, @trend) = (@kept(@level), 0)
  divided(@level, 256)
}

// A band's need, given what it was and the next block's peak difference.
pub fn next_need(need: Int, peak: Int, band: Int) -> Int {
  var quarters = 0
  while 4 * peak >= (4 + (quarters + 1) % 4) * 2.pow((quarters + 1) / 4) { quarters += 1 }
  max(quarters + [7, 4, 0, 0][band], need - 1)
}

// Hands out bytes one at a time. The needs and the widths have four numbers for each feed.
pub fn widths(needs: [Int], guarantees: [Int], sharing: [Bool], bytes: Int) -> List<Int> {
  var given = List.filled(needs.size, 0)
  for feed, guarantee in guarantees {
    if sharing[feed] {
      for _ in 0..guarantee { widen(edit given, needs, band => band / 4 == feed) }
    }
  }

  for _ in 0..bytes - given.sum() { widen(edit given, needs, band => sharing[band / 4]) }
  given
}

fn widen(edit given: List<Int>, needs: [Int], may_grow: fn(Int) -> Bool) {
  open =
    List.filled_by(needs.size, band => band).filter(band => may_grow(band) and given[band] < 15)
  if open.min_by(band => (4 * given[band] - needs[band], band % 4)) is some(band) {
    given[band] += 1
  }
}

// One feed's part of a packet, with an item for each band.
pub data Part { widths: List<Int>, octaves: List<Int>, modes: List<Int>, codes: List<List<Int>> }

fn put_bits(edit bits: List<Int>, number: Int, count: Int) {
  for bit in 0..count { bits.push((number >> bit) & 1) }
}

// Writes a packet a bit at a time.
pub fn packet(size: Size, number: Int, parts: [Part]) -> List<u8> {
  var bits = List<Int>()
  put_bits(edit bits, number, 16)
  put_bits(edit bits, parts.size, 8)
  for part in parts {
    for field in part.widths + part.octaves { put_bits(edit bits, field, 4) }
    for mode in part.modes { put_bits(edit bits, mode, 2) }
  }

  for part in parts {
    for band, codes in part.codes {
      for code in codes { put_bits(edit bits, code, part.widths[band]) }
    }
  }

  var bytes = List.filled(size - 4, u8(0))
  for index, bit in bits { bytes[index / 8] += u8(bit << (index % 8)) }
  with_checksum(bytes)
}

pub fn with_checksum(bytes: [u8]) -> List<u8> { concat([bytes, crc.crc32c(0, bytes).le_bytes()]) }

// A feed's level at each sample, given whether it's active in each packet.
fn levels(active: [Bool]) -> List<Int> {
  var level = if active.first() == true { 256 } else { 0 }, all = List<Int>()
  for sample in 0..32 * active.size {
    if active[sample / 32] and level < 256 { level += 1 }
    if not active[sample / 32] and level > 0 { level -= 1 }
    all.push(level)
  }

  all
}

// Which packets give a feed bits: those in which it's active or fading, and one more after a fade.
pub fn packets_with_bits(active: [Bool]) -> List<Bool> {
  all = levels(active)
  fading = List.filled_by(active.size, n => n > 0 and all[32 * n] < all[32 * n - 1])
  List.filled_by(active.size, n => active[n] or fading[n] or (n > 0 and fading[n - 1]))
}

// Whether packets of this size can have these guarantees.
pub fn allows(size: Size, guaranteed_bits: [Int]) -> Bool {
  guaranteed_bits.all(bits => bits is 3..=15)
    and 7 + 5 * guaranteed_bits.size + 4 * guaranteed_bits.sum() <= size
}

// Sends whole recordings of 32 samples for each packet. Both closures are given a packet's number
// and a feed. It returns the packets, and what each feed's listener hears if none is lost.
pub fn send(
  size: Size,
  guaranteed_bits: fn(Int, Int) -> Int,
  feeds: [List<Int>],
  is_active: fn(Int, Int) -> Bool,
) -> (List<List<u8>>, List<List<Int>>) {
  var bands = List<List<Int>>(), has_bits = List<List<Bool>>()
  for feed, samples in feeds {
    active = List.filled_by(samples.size / 32, number => is_active(number, feed))
    level = levels(active)
    bands.append(split(List.filled_by(samples.size, i => samples[i] * level[i] / 256)))
    has_bits.push(packets_with_bits(active))
  }

  var coders = List.filled_by(bands.size, band => Band { index: band % 4 })
  var needs = List.filled(bands.size, 0), heard = List.filled(bands.size, List<Int>())
  var packets = List<List<u8>>()
  for number in 0..feeds[0].size / 32 {
    blocks = bands.map(samples => copy samples[8 * number..8 * number + 8])
    var modes = List<Int>(), peaks = List<Int>()
    for band, block in blocks {
      mode = coders[band].best_mode(block)
      modes.push(mode)
      peaks.push(coders[band].peak(block, mode))
      needs[band] = next_need(needs[band], peaks[band], band % 4)
    }

    guarantees = List.filled_by(feeds.size, feed => 4 * guaranteed_bits(number, feed))
    sharing = has_bits.map(by_packet => by_packet[number])
    given = widths(needs, guarantees, sharing, size - 7 - 5 * feeds.size)
    var parts = feeds.map(_ => Part { widths: [], octaves: [], modes: [], codes: [] })
    for band, block in blocks {
      var octave = 0
      while octave < 15 and 2.pow(octave + given[band]) <= max(2 * peaks[band], 1) { octave += 1 }
      (codes, samples) = coders[band].code(block, given[band], octave, modes[band])
      heard[band].extend(samples)
      edit part = parts[band / 4]
      part.widths.push(given[band])
      part.octaves.push(octave)
      part.modes.push(modes[band])
      part.codes.push(codes)
    }

    packets.push(packet(size, number, parts))
  }

  (packets, List.filled_by(feeds.size, feed => merge(heard[4 * feed..4 * feed + 4])))
}

// The bits of codes that a packet says that a feed has.
pub fn bits_in(packet: [u8], feed: Int) -> Int {
  8 * packet[3 + 5 * feed..5 + 5 * feed].sum(byte => Int(byte) % 16 + Int(byte) / 16)
}

fn get_bits(bytes: [u8], start: Int, count: Int) -> Int {
  var number = 0
  for bit in reverse start..start + count {
    number = 2 * number + ((Int(bytes[bit / 8]) >> (bit % 8)) & 1)
  }

  number
}

pub type Verdict = played | damaged | no_such_feed | early(Int) | late(Int)

// The receiving end of one feed. It keeps all of its bands, and merges them when it's asked.
pub data Listener {
  feed: Int,
  due: Int? = none,
  missed: Int = 0,
  coders: List<Band> = List.filled_by(4, index => Band { index }),
  bands: List<List<Int>> = [[], [], [], []],
}

pub fn Listener.offer(edit self, bytes: [u8]) -> Verdict {
  if bytes.size < 7 or bytes != with_checksum(bytes[..bytes.size - 4]) { return :damaged }
  (number, feeds) = (get_bits(bytes, 0, 16), get_bits(bytes, 16, 8))
  if bytes.size < 7 + 5 * feeds { return :damaged }
  if @feed >= feeds { return :no_such_feed }
  ahead = (number - (@due else number)).floor_mod(65_536)
  if ahead >= 32_768 { return :late(65_536 - ahead) }
  if ahead > 0 { return :early(ahead) }

  var start = 24 + 40 * feeds
  for earlier in 0..@feed { start += bits_in(bytes, earlier) }
  if start + bits_in(bytes, @feed) > 8 * (bytes.size - 4) { return :damaged }

  setup = 24 + 40 * @feed
  for band in 0..4 {
    width = get_bits(bytes, setup + 4 * band, 4)
    mode = get_bits(bytes, setup + 32 + 2 * band, 2)
    var step = 2.pow(get_bits(bytes, setup + 16 + 4 * band, 4))
    for _ in 0..8 {
      @bands[band].push(@coders[band].play(get_bits(bytes, start, width), edit step, width, mode))
      start += width
    }
  }

  @due = (number + 1) % 65_536
  @missed = 0
  :played
}

pub fn Listener.conceal(edit self) {
  @due = @due.map(number => (number + 1) % 65_536)
  @missed += 1
  for band in 0..4 {
    for _ in 0..8 { @bands[band].push(@coders[band].die_away()) }
  }
}

pub fn Listener.restart(edit self) { @due = none }

pub fn Listener.heard(self) -> List<Int> { merge(@bands) }
