// Shares a packet's bytes among feeds and bands.
//
// Each byte goes to the band that needs it most, which is the one whose noise would be loudest.
// That's first done inside each active feed until it has its guarantee, and then among all of them
// with what's left. The code doesn't go a byte at a time, but searches for the level of noise that
// the bytes can bring every band down to.

must not panic

import ./differences { Peak, Widths, max_width }
import ./filters { band_count }

pub const max_bytes = band_count * max_width

// A feed's bytes of codes in one packet.
pub type FeedBytes = Int where 0 <= it <= max_bytes

// Needs and levels of noise are in quarters of a bit, or about 1.5 dB.
type Need = i32 where 0 <= it <= 100
type Level = i32 where -129 <= it <= 127

// Noise in the lower bands comes out of the merge louder, and is easier to hear.
const weights: [Need; band_count] = [7, 4, 0, 0]

// One feed's part of the budget.
pub type Share {
  pub readonly guarantee: FeedBytes,
  pub is_active: Bool = true,
  needs: [Need; band_count] = [0; band_count],
  pub readonly widths: Widths = [0; band_count],
}

pub fn Share.new(guarantee: FeedBytes) -> Share { Share { guarantee } }

// What the feed was given by the last `divide`.
pub inline fn Share.bytes(self) -> FeedBytes { @widths[0] + @widths[1] + @widths[2] + @widths[3] }

// Takes in the peak differences of the next block. A need rises at once, so that a drum hit gets
// its bits in the same packet, and falls by one in each packet.
pub inline fn Share.listen(edit self, peaks: [Peak; band_count]) {
  for k in 0..band_count {
    @needs[k] = max(quarter_bits(peaks[k]) + weights[k], @needs[k] - 1)
  }
}

// About four times the logarithm, from the highest bit and the two after it.
inline fn quarter_bits(peak: Peak) -> i32 {
  highest = (peak | 1).bit_width() - 1
  i32(4 * highest) + (((peak * 4) >> highest) & 3)
}

// Sets each share's widths.
pub simd fn divide(edit shares: [Share], bytes: Size) {
  require shares.sum(share => share.guarantee) <= bytes

  for i in 0..shares.size {
    shares[i].widths = [0; band_count]
    pour(edit shares[i..i + 1], shares[i].guarantee)
  }

  pour(edit shares, bytes)
}

// Widens the neediest bands until the shares have that many bytes in all, or can't take any more.
inline fn pour(edit shares: [Share], bytes: Size) {
  var level: Level = 127
  for power in reverse 0..8 {
    lower = level - (i32(1) << power)
    level = if bytes_at(shares, lower) <= bytes { lower } else { level }
  }

  // One level lower would take too many bytes. The last few go round the feeds, a band at a time,
  // so that two feeds with the same needs get nearly the same.
  var left = bytes - bytes_at(shares, level)
  for k in 0..band_count {
    for edit share in shares {
      width = share.width_at(k, level)
      extra = if left > 0 { share.width_at(k, level - 1) - width } else { 0 }
      share.widths[k] = width + extra
      left -= extra
    }
  }
}

inline fn bytes_at(shares: [Share], level: Level) -> Int {
  var bytes = 0
  for share in shares {
    var own: i32 = 0
    for k in 0..band_count { own += share.width_at(k, level) }
    bytes += own
  }

  bytes
}

// The width that brings a band's noise down to a level, or the width that it has if that's more.
inline fn Share.width_at(self, k: Int, level: Level) -> i32 {
  widest: i32 = if @is_active { max_width } else { 0 }
  max(@widths[k], min((@needs[k] - level + 3) >> 2, widest))
}
