// Writes and reads packets. Numbers are little-endian, and fields are packed lowest bit first.
//
//   2 bytes           the packet's number, which goes up by one and wraps
//   1 byte            how many feeds it has
//   5 bytes per feed  its bands' widths (4 bits each), octaves (4 bits each) and modes (2 bits each)
//   the codes         for each band of each feed, eight codes of its width
//   zeros             up to the checksum
//   4 bytes           the CRC-32C of all that's before it
//
// A packet can be read without any that came before it. The checksum is there because one flipped
// bit in an octave would be a loud crack in someone's ear.

must not panic

part layout

import crc
import ./differences { Code, Codes, Mode, Octave, Setup, Width }
import ./filters { band_count, band_size }

pub const max_feeds = 255
const header_size = 3
const setup_size = 5
const checksum_size = 4

pub type FeedCount = Int where 0 <= it <= max_feeds

// The bytes of a packet that can't be used for codes.
pub inline fn overhead(feeds: FeedCount) -> Size { codes_start(feeds) + checksum_size }

pub inline fn codes_start(feeds: FeedCount) -> Size { header_size + setup_size * feeds }

// Starts a packet. Then put each feed in order, and seal it.
pub inline fn put_header(edit packet: [u8], number: u16, feeds: FeedCount) {
  require header_size <= packet.size
  claim number_in(packet) == number and feeds_in(packet) == feeds

  packet.store_le16(0, number)
  packet[2] = u8(feeds)
}

// Writes a feed's setup, and its codes from `start` on.
pub inline fn put_feed(
  edit packet: [u8],
  feed: FeedCount,
  start: Size,
  setup: Setup,
  codes: Codes,
) {
  require codes_start(feed) + setup_size <= packet.size, start + setup.bytes() <= packet.size
  proved require feed < feeds_in(packet), start == start_of(packet, feed), setup.fits(codes)
  claim setup_in(packet, feed) == setup and codes_in(packet, feed) == codes
  claim bytes_given(packet, feed) == setup.bytes()
  claim start_of(packet, feed + 1) == start + setup.bytes()
  claim read_alike(packet, old packet, feed)

  put_setup(edit packet, feed, setup)
  put_codes(edit packet, start, setup, codes)
  proof feeds_are_kept(packet, old packet, feed)
}

inline fn put_setup(edit buffer: [u8], feed: FeedCount, setup: Setup) {
  require codes_start(feed) + setup_size <= buffer.size
  claim setup_in(buffer, feed) == setup
  claim agree(buffer, old buffer, 0, codes_start(feed))
  claim agree(buffer, old buffer, codes_start(feed) + setup_size, buffer.size)

  at = codes_start(feed)
  (widths, octaves, modes) = (setup.widths, setup.octaves, setup.modes)
  buffer[at] = u8(widths[0] + 16 * widths[1])
  buffer[at + 1] = u8(widths[2] + 16 * widths[3])
  buffer[at + 2] = u8(octaves[0] + 16 * octaves[1])
  buffer[at + 3] = u8(octaves[2] + 16 * octaves[3])
  buffer[at + 4] = u8(modes[0] + 4 * modes[1] + 16 * modes[2] + 64 * modes[3])
}

// Writes one feed's codes. It may also write over the eight bytes after them, so feeds have to be
// written in order.
inline fn put_codes(edit buffer: [u8], start: Size, setup: Setup, codes: Codes) {
  require start + setup.bytes() <= buffer.size
  proved require setup.fits(codes)
  claim codes_at(buffer, start, setup) == codes
  claim agree(buffer, old buffer, 0, start)

  var first = [u64(0); band_count], second = [u64(0); band_count]
  for k in 0..band_count {
    first[k] = word_of(codes[0][k], codes[1][k], codes[2][k], codes[3][k], setup.widths[k])
    second[k] = word_of(codes[4][k], codes[5][k], codes[6][k], codes[7][k], setup.widths[k])
  }

  for k in 0..band_count {
    invariant every j in 0..k {
      are_words_of(first[j], second[j], buffer, start + setup.bytes_before(j), setup.widths[j])
    }

    spec before = buffer
    put_band(edit buffer, start + setup.bytes_before(k), setup.widths[k], first[k], second[k])
    prove every j in 0..k {
      are_words_of(first[j], second[j], buffer, start + setup.bytes_before(j), setup.widths[j])
    } by {
      band_is_kept(buffer, before, start + setup.bytes_before(j), setup.widths[j])
    }
  }
}

// Four codes always fit in a word.
inline fn word_of(a: Code, b: Code, c: Code, d: Code, width: Width) -> u64 {
  proved require a < 1 << width, b < 1 << width, c < 1 << width, d < 1 << width
  claim code_in(result, 0, width) == a and code_in(result, 1, width) == b
  claim code_in(result, 2, width) == c and code_in(result, 3, width) == d
  claim result >> (4 * width) == 0

  (((((u64(d) <<% width) | u64(c)) <<% width) | u64(b)) <<% width) | u64(a)
}

inline fn put_band(edit buffer: [u8], at: Size, width: Width, first: u64, second: u64) {
  require at + width <= buffer.size
  proved require first >> (4 * width) == 0
  claim are_words_of(first, second, buffer, at, width)
  claim agree(buffer, old buffer, 0, at)

  put_word(edit buffer, at, first)
  put_word(edit buffer, at + width / 2, overlapped(first, second, width))
  proof halves_join(first, second, width)
  proof halves_read_back(
    buffer,
    at,
    width,
    first | (second <<% (4 * width)),
    overlapped(first, second, width),
  )
}

// At an odd width, the second word starts in the middle of the first one's last byte.
inline fn overlapped(first: u64, second: u64, width: Width) -> u64 {
  (first >> (8 * (width / 2))) | (second <<% (4 * (width % 2)))
}

// Stores as much of the word as there's room for.
inline fn put_word(edit buffer: [u8], at: Size, word: u64) {
  require at <= buffer.size
  claim agree(buffer, old buffer, 0, at)
  claim every i in 0..8 {
    at + i >= buffer.size or buffer[at + i] == u8.wrap(word >> (8 * i))
  }

  if at + 8 <= buffer.size { return buffer.store_le64(at, word) }
  for i in 0..buffer.size - at { buffer[at + i] = u8.wrap(word >> (8 * i)) }
}

// Fills in all that comes after the codes, which end at `codes_end`.
pub inline fn seal(edit packet: [u8], codes_end: Size) {
  require codes_end + checksum_size <= packet.size
  proved require codes_end == start_of(packet, feeds_in(packet))
  claim read_alike(packet, old packet, feeds_in(packet))
  claim is_sealed(packet) and every feed in 0..feeds_in(packet) { has_feed(packet, feed) }

  end = packet.size - checksum_size
  packet[codes_end..end].fill(0)
  packet.store_le32(end, crc.crc32c(0, packet[..end]))
  proof feeds_are_kept(packet, old packet, feeds_in(old packet))
}

// A packet whose checksum was right.
pub type Packet {
  pub readonly number: u16,
  pub readonly feeds: FeedCount,
  pub readonly bytes: [u8],
} where overhead(feeds) <= bytes.size
  claim @number == number_in(@bytes) and @feeds == feeds_in(@bytes)

// Returns none if the packet is damaged.
pub inline fn open(packet: [u8]) -> Packet? {
  claim (result is not none) == is_sealed(packet)
  claim if result is some(opened) { opened.bytes == packet }

  if packet.size < overhead(0) or packet.size < overhead(packet[2]) { return none }
  end = packet.size - checksum_size
  if packet.load_le32(end) != crc.crc32c(0, packet[..end]) { return none }
  reopen(packet)
}

// Opens a packet whose checksum is known to be right.
pub inline fn reopen(packet: [u8]) -> Packet {
  proved require is_sealed(packet)

  Packet { number: packet.load_le16(0), feeds: packet[2], bytes: packet }
}

pub inline fn Packet.setup(self, feed: FeedCount) -> Setup {
  require feed < @feeds
  claim result == setup_in(@bytes, feed)

  fields = @bytes.load_le32(codes_start(feed))
  modes = @bytes[codes_start(feed) + 4]
  var setup = Setup {}
  for k in 0..band_count {
    setup.widths[k] = Width((fields >> (4 * k)) & 15)
    setup.octaves[k] = Octave((fields >> (16 + 4 * k)) & 15)
    setup.modes[k] = Mode((modes >> (2 * k)) & 3)
  }

  setup
}

// Returns none if the widths would put the feed's codes outside the packet.
pub inline fn Packet.codes(self, feed: FeedCount) -> Codes? {
  require feed < @feeds
  claim (result is not none) == has_feed(@bytes, feed)
  claim if result is some(codes) { codes == codes_in(@bytes, feed) }

  start = @start(feed)
  setup = @setup(feed)
  if start + setup.bytes() > @bytes.size - checksum_size { return none }
  get_codes(@bytes, start, setup)
}

// Whether every feed's codes are inside the packet.
pub inline fn Packet.has_all_codes(self) -> Bool {
  claim result == every feed in 0..@feeds { has_feed(@bytes, feed) }

  fits = @start(@feeds) <= @bytes.size - checksum_size

  // The last feed's codes end after all the others.
  proof {
    if fits { feeds_are_kept(@bytes, @bytes, @feeds) }
  }

  fits
}

// Where a feed's codes start, which is where those before it end.
inline fn Packet.start(self, feed: FeedCount) -> Size {
  require feed <= @feeds
  claim result == start_of(@bytes, feed)

  var start = codes_start(@feeds)
  for earlier in 0..feed {
    // The sum so far is where the earlier feed's own codes start.
    invariant start == start_of(@bytes, earlier)

    widths = Int(@bytes.load_le16(codes_start(earlier)))
    start += (widths & 15) + ((widths >> 4) & 15) + ((widths >> 8) & 15) + (widths >> 12)
  }

  start
}

inline fn get_codes(bytes: [u8], start: Size, setup: Setup) -> Codes {
  require start + setup.bytes() <= bytes.size
  claim result == codes_at(bytes, start, setup)

  var first = [u64(0); band_count], second = [u64(0); band_count]
  for k in 0..band_count {
    (first[k], second[k]) = get_band(bytes, start + setup.bytes_before(k), setup.widths[k])
  }

  var codes: Codes = [[0; band_count]; band_size]
  for i in 0..4 {
    for k in 0..band_count {
      codes[i][k] = code_in(first[k], i, setup.widths[k])
      codes[i + 4][k] = code_in(second[k], i, setup.widths[k])
    }
  }

  codes
}

// Returns two words, which start with a band's first four codes and its last four.
inline fn get_band(bytes: [u8], at: Size, width: Width) -> (u64, u64) {
  require at + width <= bytes.size
  claim are_words_of(result.0, result.1, bytes, at, width)

  first = bytes[at..].load_le64_padded()
  second = bytes[at + width / 2..].load_le64_padded()
  proof halves_read_back(bytes, at, width, first, second)
  (first, second >> (4 * (width % 2)))
}

inline fn code_in(word: u64, index: Int, width: Width) -> Code {
  Code((word >> (index * width)) & ((u64(1) << width) - 1))
}
