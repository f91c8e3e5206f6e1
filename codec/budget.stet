// Shares a packet's bytes among feeds and bands.
//
// Each byte goes to the band that needs it most, which is the one whose noise would be loudest.
// That's first done inside each sharing feed until it has its guarantee, and then among all of them
// with what's left. The code doesn't go a byte at a time, but searches for the level of noise that
// the bytes can bring every band down to.

must not panic

import ./differences { Peak, Widths, max_width }
import ./filters { band_count }

pub const max_bytes = band_count * max_width

// A feed's bytes of codes in one packet.
pub type FeedBytes = Int where 0 <= it <= max_bytes

// Needs and levels of noise are in quarters of a bit, or about 1.5 dB.
type Need = i32 where 0 <= it <= 100
type Level = i32 where -129 <= it <= 127

// Noise in the lower bands comes out of the merge louder, and is easier to hear.
const weights: [Need; band_count] = [7, 4, 0, 0]

// One feed's part of the budget. A feed is sharing unless it has faded out.
pub type Share {
  pub guarantee: FeedBytes,
  pub is_sharing: Bool = true,
  needs: [Need; band_count] = [0; band_count],
  pub readonly widths: Widths = [0; band_count],
}

pub fn Share.new(guarantee: FeedBytes) -> Share { Share { guarantee } }

// What the feed was given by the last `divide`.
pub inline fn Share.bytes(self) -> FeedBytes { @widths[0] + @widths[1] + @widths[2] + @widths[3] }

// Takes in the peak differences of the next block. A need rises at once, so that a drum hit gets
// its bits in the same packet, and falls by one in each packet.
pub inline fn Share.listen(edit self, peaks: [Peak; band_count]) {
  for k in 0..band_count {
    @needs[k] = max(quarter_bits(peaks[k]) + weights[k], @needs[k] - 1)
  }
}

// About four times the logarithm, from the highest bit and the two after it.
inline fn quarter_bits(peak: Peak) -> i32 {
  highest = (peak | 1).bit_width() - 1
  i32(4 * highest) + (((peak * 4) >> highest) & 3)
}

// Whether the feed has its guarantee, or nothing at all if it isn't sharing.
pub spec fn Share.is_served(self) -> Bool {
  if @is_sharing { @bytes() >= @guarantee } else { @bytes() == 0 }
}

// Whether two shares differ in nothing but their widths.
spec fn Share.is_like(self, other: Share) -> Bool {
  @guarantee == other.guarantee and @is_sharing == other.is_sharing and @needs == other.needs
}

// Whether nothing has changed since `last`, except perhaps the guarantee.
pub spec fn Share.carries_on_from(self, last: Share) -> Bool {
  self == Share { ..last, guarantee: @guarantee }
}

spec fn Share.is_full(self) -> Bool { not @is_sharing or @bytes() == max_bytes }

spec fn Share.noise(self, k: Int) -> Int {
  require 0 <= k < band_count

  @needs[k] - 4 * @widths[k]
}

// Whether no band that could take another byte is noisier than a level.
spec fn Share.is_down_to(self, level: Int) -> Bool {
  not @is_sharing or every k in 0..band_count { @widths[k] == max_width or @noise(k) <= level }
}

// Whether some band here needs its last byte as much as any of the other feed's bands would.
spec fn Share.outranks(self, other: Share) -> Bool {
  any k in 0..band_count { @widths[k] > 0 and other.is_down_to(@noise(k) + 4) }
}

// Sets each share's widths.
pub simd fn divide(edit shares: [Share], bytes: Size) {
  proved require shares.sum(share => share.guarantee) <= bytes
  claim every i in 0..shares.size { shares[i].is_like(old shares[i]) and shares[i].is_served() }
  claim shares.sum(share => share.bytes()) <= bytes

  // No byte is left over that a sharing feed could use.
  claim shares.sum(share => share.bytes()) == bytes or every share in shares { share.is_full() }

  // No feed gets spare bytes ahead of one that needs them more.
  claim every i in 0..shares.size {
    every j in 0..shares.size {
      shares[i].bytes() <= shares[i].guarantee or shares[i].outranks(shares[j])
    }
  }

  for i in 0..shares.size {
    invariant every j in 0..i {
      shares[j].is_served() and shares[j].bytes() <= shares[j].guarantee
    }

    shares[i].widths = [0; band_count]
    pour(edit shares[i..i + 1], shares[i].guarantee)
  }

  pour(edit shares, bytes)
}

// Widens the neediest bands until the shares have that many bytes in all, or can't take any more.
inline fn pour(edit shares: [Share], bytes: Size) {
  proved require shares.sum(share => share.bytes()) <= bytes
  claim every i in 0..shares.size { shares[i].grew_from(old shares[i]) }
  claim shares.sum(share => share.bytes()) <= bytes
  claim shares.sum(share => share.bytes()) == bytes or every share in shares { share.is_full() }
  claim every i in 0..shares.size {
    every j in 0..shares.size {
      shares[i].widths == old shares[i].widths or shares[i].outranks(shares[j])
    }
  }

  level = lowest_level(shares, bytes)

  // One level lower would take too many bytes. The last few go round the feeds, a band at a time,
  // so that two feeds with the same needs get nearly the same.
  var left = bytes - bytes_at(shares, level)
  for k in 0..band_count {
    // Each byte is either given out or still left, which is why the packet can't overflow.
    invariant left >= 0 and shares.sum(share => share.bytes_at(level)) + left == bytes
    invariant every j in 0..shares.size { shares[j].grew_by_need(old shares[j], level) }

    invariant every j in 0..shares.size {
      shares[j].reaches(k, if left > 0 { level - 1 } else { level })
    }

    for i, edit share in shares {
      invariant left >= 0 and shares.sum(each => each.bytes_at(level)) + left == bytes
      invariant every j in 0..shares.size { shares[j].grew_by_need(old shares[j], level) }
      invariant every j in 0..shares.size {
        shares[j].bytes_at(level - 1) == (old shares[j]).bytes_at(level - 1)
      }

      invariant every j in 0..shares.size {
        shares[j].reaches(if j < i { k + 1 } else { k }, if left > 0 { level - 1 } else { level })
      }

      width = share.width_at(k, level)
      extra = if left > 0 { share.width_at(k, level - 1) - width } else { 0 }
      share.widths[k] = width + extra
      left -= extra
    }
  }

  spec reached = if left > 0 { level - 1 } else { level }
  proof sum_same(shares, share => share.bytes(), share => share.bytes_at(level))
  proof sum_same(shares, share => share.bytes(), share => share.bytes_at(reached))
  prove left == 0 or level == -128
  prove every j in 0..shares.size { shares[j].is_down_to(level) }
}

spec fn Share.grew_from(self, before: Share) -> Bool {
  @is_like(before) and @bytes() >= before.bytes() and (@is_sharing or @bytes() == before.bytes())
}

// Whether each band that has grown would be at or above a level of noise without its last byte.
spec fn Share.grew_by_need(self, before: Share, level: Level) -> Bool {
  every k in 0..band_count {
    @widths[k] == before.widths[k] or (@widths[k] > 0 and @noise(k) + 4 >= level)
  }
}

// Whether the noise of the first few bands is down to a level.
spec fn Share.reaches(self, bands: Int, level: Level) -> Bool {
  every k in 0..band_count { k >= bands or @widths[k] == @width_at(k, level) }
}

// Searches by halves for the lowest level that the bytes can pay for.
inline fn lowest_level(shares: [Share], bytes: Size) -> Level {
  proved require shares.sum(share => share.bytes()) <= bytes
  claim result >= -128 and shares.sum(share => share.bytes_at(result)) <= bytes
  claim result == -128 or shares.sum(share => share.bytes_at(result - 1)) > bytes

  var level: Level = 127
  for power in reverse 0..8 {
    invariant level - (1 << power) >= -129 and shares.sum(share => share.bytes_at(level)) <= bytes
    invariant level - (1 << power) == -129
      or shares.sum(share => share.bytes_at(level - (1 << power))) > bytes

    lower = level - (i32(1) << power)
    level = if bytes_at(shares, lower) <= bytes { lower } else { level }
  }

  level
}

inline fn bytes_at(shares: [Share], level: Level) -> Int {
  claim result == shares.sum(share => share.bytes_at(level))

  var bytes = 0
  for share in shares { bytes += share.bytes_at(level) }
  bytes
}

inline fn Share.bytes_at(self, level: Level) -> i32 {
  claim result
    == @width_at(0, level) + @width_at(1, level) + @width_at(2, level) + @width_at(3, level)

  var bytes: i32 = 0
  for k in 0..band_count { bytes += @width_at(k, level) }
  bytes
}

// The width that brings a band's noise down to a level, or the width that it has if that's more.
inline fn Share.width_at(self, k: Int, level: Level) -> i32 {
  require 0 <= k < band_count

  widest: i32 = if @is_sharing { max_width } else { 0 }
  max(@widths[k], min((@needs[k] - level + 3) >> 2, widest))
}
