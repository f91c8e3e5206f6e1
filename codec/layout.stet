// What a packet's bytes mean, in the words that the writer's and the reader's claims share. None of
// this runs.
part of packets

pub spec fn number_in(packet: [u8]) -> Int { byte_at(packet, 0) + 256 * byte_at(packet, 1) }

pub spec fn feeds_in(packet: [u8]) -> Int { byte_at(packet, 2) }

// Whether a packet has room for its setups, and ends with the right checksum.
pub spec fn is_sealed(packet: [u8]) -> Bool {
  end = packet.size - 4
  end >= 3 + 5 * feeds_in(packet) and packet.load_le32(end) == crc.crc32c_of(0, packet[..end])
}

// Whether a packet has a feed, and that feed's codes end before the checksum.
pub spec fn has_feed(packet: [u8], feed: Int) -> Bool {
  feed < feeds_in(packet) and start_of(packet, feed) + bytes_given(packet, feed) <= packet.size - 4
}

// Whether a receiver of any of a packet's feeds could play it.
pub spec fn is_whole(packet: [u8]) -> Bool {
  is_sealed(packet) and every feed in 0..feeds_in(packet) { has_feed(packet, feed) }
}

// The bytes of codes that a packet gives a feed, which is the sum of its four widths.
pub spec fn bytes_given(packet: [u8], feed: Int) -> Int {
  lower = byte_at(packet, 3 + 5 * feed)
  upper = byte_at(packet, 4 + 5 * feed)
  lower % 16 + lower / 16 + upper % 16 + upper / 16
}

// The bytes of codes that a packet gives the feeds before this one.
pub spec fn bytes_before(packet: [u8], feed: Int) -> Int {
  claim result >= 0

  if feed <= 0 {
    0
  } else {
    bytes_before(packet, feed - 1) + bytes_given(packet, feed - 1)
  }
}

// Where a feed's codes start.
pub spec fn start_of(packet: [u8], feed: Int) -> Int {
  3 + 5 * feeds_in(packet) + bytes_before(packet, feed)
}

pub spec fn setup_in(packet: [u8], feed: Int) -> Setup {
  at = 3 + 5 * feed
  modes = byte_at(packet, at + 4)
  Setup {
    widths: nibbles_at(packet, at),
    octaves: nibbles_at(packet, at + 2),
    modes: [Mode(modes % 4), Mode(modes / 4 % 4), Mode(modes / 16 % 4), Mode(modes / 64)],
  }
}

spec fn nibbles_at(packet: [u8], at: Int) -> [Width; 4] {
  (lower, upper) = (byte_at(packet, at), byte_at(packet, at + 1))
  [Width(lower % 16), Width(lower / 16), Width(upper % 16), Width(upper / 16)]
}

pub spec fn codes_in(packet: [u8], feed: Int) -> Codes {
  codes_at(packet, start_of(packet, feed), setup_in(packet, feed))
}

pub spec fn codes_at(bytes: [u8], start: Int, setup: Setup) -> Codes {
  opaque

  claim every i in 0..8 {
    every k in 0..4 {
      result[i][k] == code_at(bytes, start + setup.bytes_before(k), setup.widths[k], i)
    }
  }

  var codes: Codes = [[0; 4]; 8]
  for i in 0..8 {
    for k in 0..4 {
      codes[i][k] = code_at(bytes, start + setup.bytes_before(k), setup.widths[k], i)
    }
  }

  codes
}

// One of the eight codes in a band, whose `width` bytes start at `at`. It can span three of them.
spec fn code_at(bytes: [u8], at: Int, width: Width, index: Int) -> Code {
  opaque

  require 0 <= index < 8

  first = index * width / 8
  field(
    band_byte(bytes, at, width, first),
    band_byte(bytes, at, width, first + 1),
    band_byte(bytes, at, width, first + 2),
    index * width % 8,
    width,
  )
}

spec fn field(low: u8, middle: u8, high: u8, shift: Int, width: Width) -> Code {
  require 0 <= shift < 8

  Code(((u64(low) | (u64(middle) << 8) | (u64(high) << 16)) >> shift) & ((u64(1) << width) - 1))
}

spec fn band_byte(bytes: [u8], at: Int, width: Width, index: Int) -> u8 {
  if index < width { bytes.get(at + index) else 0 } else { 0 }
}

spec fn byte_at(packet: [u8], at: Int) -> Int { Int(packet.get(at) else 0) }

// Whether two words start with a band's first four codes, and with its last four.
spec fn are_words_of(first: u64, second: u64, bytes: [u8], at: Int, width: Width) -> Bool {
  every i in 0..4 {
    code_in(first, i, width) == code_at(bytes, at, width, i)
      and code_in(second, i, width) == code_at(bytes, at, width, i + 4)
  }
}

// Whether a word starts with the bytes at `at` that half of a band touches.
spec fn holds_half(word: u64, bytes: [u8], at: Int, width: Width) -> Bool {
  every j in 0..8 {
    2 * j >= width or u8.wrap(word >> (8 * j)) == (bytes.get(at + j) else 0)
  }
}

// Whether two buffers have the same bytes in a range.
pub spec fn agree(a: [u8], b: [u8], start: Int, end: Int) -> Bool {
  0 <= start and end <= a.size and end <= b.size and every i in start..end { a[i] == b[i] }
}

// Whether two packets have the same header, and the same first few feeds.
pub spec fn read_alike(a: [u8], b: [u8], feeds: Int) -> Bool {
  number_in(a) == number_in(b) and feeds_in(a) == feeds_in(b) and every feed in 0..feeds {
    setup_in(a, feed) == setup_in(b, feed)
      and bytes_given(a, feed) == bytes_given(b, feed)
      and codes_in(a, feed) == codes_in(b, feed)
  }
}

pub proof fn nothing_reads_as_zeros(feed: Int) {
  claim setup_in([], feed) == Setup {} and codes_in([], feed) == [[0; 4]; 8]
}

// The first few feeds only depend on the header, and on their own setups and codes.
proof fn feeds_are_kept(a: [u8], b: [u8], feeds: Int) {
  require feeds >= 0, agree(a, b, 0, 3 + 5 * feeds), agree(a, b, start_of(b, 0), start_of(b, feeds))
  decreases feeds
  claim read_alike(a, b, feeds) and start_of(a, feeds) == start_of(b, feeds)
  claim every feed in 0..feeds {
    start_of(a, feed) + bytes_given(a, feed) <= start_of(a, feeds)
  }

  if feeds > 0 {
    last = feeds - 1
    feeds_are_kept(a, b, last)
    prove setup_in(a, last) == setup_in(b, last)
    codes_are_kept(a, b, start_of(b, last), setup_in(b, last))
  }
}

proof fn codes_are_kept(a: [u8], b: [u8], start: Int, setup: Setup) {
  require agree(a, b, start, start + setup.bytes())
  claim codes_at(a, start, setup) == codes_at(b, start, setup)
}

proof fn band_is_kept(a: [u8], b: [u8], at: Int, width: Width) {
  require agree(a, b, at, at + width)
  claim every i in 0..8 { code_at(a, at, width, i) == code_at(b, at, width, i) }
}

// What the two overlapping stores of a band leave in each of its halves.
proof fn halves_join(first: u64, second: u64, width: Width) {
  spec early = first | (second <<% (4 * width))
  spec late = overlapped(first, second, width)

  require first >> (4 * width) == 0

  claim every j in 0..8 {
    j >= width / 2 or u8.wrap(early >> (8 * j)) == u8.wrap(first >> (8 * j))
  }

  claim u8.wrap(early >> (8 * (width / 2))) == u8.wrap(late)
  claim every i in 0..4 { code_in(early, i, width) == code_in(first, i, width) }
  claim every i in 0..4 {
    code_in(late >> (4 * (width % 2)), i, width) == code_in(second, i, width)
  }
}

proof fn halves_read_back(bytes: [u8], at: Int, width: Width, early: u64, late: u64) {
  require holds_half(early, bytes, at, width), holds_half(late, bytes, at + width / 2, width)
  claim are_words_of(early, late >> (4 * (width % 2)), bytes, at, width)

  prove every i in 0..4 { code_in(early, i, width) == code_at(bytes, at, width, i) } by {
    early_code(bytes, at, width, i, early)
  }

  prove every i in 0..4 {
    code_in(late >> (4 * (width % 2)), i, width) == code_at(bytes, at, width, i + 4)
  } by {
    late_code(bytes, at, width, i, late)
  }
}

proof fn early_code(bytes: [u8], at: Int, width: Width, index: Int, word: u64) {
  require 0 <= index < 4, holds_half(word, bytes, at, width)
  claim code_at(bytes, at, width, index) == code_in(word, index, width)

  first = index * width / 8
  field_of_word(
    band_byte(bytes, at, width, first),
    band_byte(bytes, at, width, first + 1),
    band_byte(bytes, at, width, first + 2),
    word,
    index * width,
    width,
  )
}

proof fn late_code(bytes: [u8], at: Int, width: Width, index: Int, word: u64) {
  require 0 <= index < 4, holds_half(word, bytes, at + width / 2, width)
  claim code_at(bytes, at, width, index + 4) == code_in(word >> (4 * (width % 2)), index, width)

  first = (index + 4) * width / 8
  field_of_word(
    band_byte(bytes, at, width, first),
    band_byte(bytes, at, width, first + 1),
    band_byte(bytes, at, width, first + 2),
    word,
    index * width + 4 * (width % 2),
    width,
  )
  cases index
}

// A field is the same in a word as in the three bytes around it, if those that it touches agree.
proof fn field_of_word(low: u8, middle: u8, high: u8, word: u64, bit: Int, width: Width) {
  require 0 <= bit < 50
  require width == 0 or low == u8.wrap(word >> (8 * (bit / 8)))
  require bit % 8 + width <= 8 or middle == u8.wrap(word >> (8 * (bit / 8 + 1)))
  require bit % 8 + width <= 16 or high == u8.wrap(word >> (8 * (bit / 8 + 2)))
  claim field(low, middle, high, bit % 8, width)
    == ((word >> bit) & ((u64(1) << width) - 1)) by bits
}
