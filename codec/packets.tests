import ../tests/codec_model
import ../tests/links

type Feeds = List<(Setup, Codes)> where it.size <= 5

// Cuts each code down to its band's width.
fn fitted(setup: Setup, any_codes: Codes) -> Codes {
  var codes = any_codes
  for edit row in codes {
    for k in 0..4 { row[k] %= i32(1) << setup.widths[k] }
  }

  codes
}

// Writes over a dirty buffer, to show that nothing of it is left in the packet.
fn written(number: u16, feeds: [(Setup, Codes)], spare: Size) -> List<u8> {
  size = overhead(feeds.size) + feeds.sum(((setup, _)) => setup.bytes()) + spare
  var buffer = List.filled(size, u8(0xff)), at = codes_start(feeds.size)
  put_header(edit buffer, number, feeds.size)
  for feed, (setup, codes) in feeds {
    put_feed(edit buffer, feed, at, setup, codes)
    at += setup.bytes()
  }

  seal(edit buffer, at)
  buffer
}

fn sample() -> List<u8> {
  setup = Setup { widths: [3, 0, 1, 0], octaves: [9, 2, 0, 15], modes: [3, 0, 1, 2] }
  var codes: Codes = [[0; 4]; 8]
  for i in 0..8 { codes[i] = [Code(i), 0, Code(i % 2), 0] }
  written(0x1234, [(setup, codes)], 1)
}

test "the format, worked by hand" {
  expect sample()[..13]
    == [0x34, 0x12, 1, 0x03, 0x01, 0x29, 0xf0, 0b10_01_00_11, 0x88, 0xc6, 0xfa, 0b1010_1010, 0]
  expect sample().size == 17
}

test "a packet matches the model, and reads back" (number: u16, drawn: Feeds, spare: u8) {
  feeds = drawn.map(((setup, codes)) => (setup, fitted(setup, codes)))
  bytes = written(number, feeds, spare)
  expect bytes
    == codec_model.packet(bytes.size, number, feeds.map(((setup, codes)) => codec_model.Part {
      widths: setup.widths.map(n => Int(n)),
      octaves: setup.octaves.map(n => Int(n)),
      modes: setup.modes.map(n => Int(n)),
      codes: List.filled_by(4, k => codes.map(row => Int(row[k]))),
    }))

  packet = open(bytes) else panic("the packet is whole")
  expect packet.number == number and packet.feeds == feeds.size
  for feed, (setup, codes) in feeds {
    expect packet.setup(feed) == setup and packet.codes(feed) == codes
  }
}

test "a packet with a flipped bit, or one that's cut short, is refused" {
  for bit in 0..8 * sample().size {
    expect open(links.with_bit_flipped(sample(), bit)) is none
    expect open(sample()[..bit / 8]) is none
  }
}

test "a right checksum doesn't excuse missing setups or codes" {
  expect open(codec_model.with_checksum([0, 0, 2, 0, 0, 0, 0, 0, 0, 0, 0, 0])) is none
  bytes = codec_model.with_checksum([0, 0, 1, 2, 0, 0, 0, 0, 0xff])
  expect open(bytes) is some(packet) and packet.codes(0) is none
}
