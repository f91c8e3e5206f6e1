import ../tests/codec_model
import ../tests/links
import ../tests/protection_model { bundle }

// A plain packet of 18 bytes, whose last feed asks for `width` bytes of codes. Two feeds leave one.
fn turn(number: Int, feeds: u8 = 2, width: u8 = 1) -> List<u8> {
  setups: List<u8> = [0, 0, 0, 0, 0, width, 0, 0, 0, 0]
  codec_model.with_checksum(concat([u16.wrap(number).le_bytes(), [feeds], setups, [0xa7]]))
}

// Writes over dirty buffers, to show that nothing of them is left in the packets.
fn written(size: Size, protection: Protection, turns: [List<u8>]) -> List<List<u8>> {
  var bundler = Bundler(protection, protection.turn_size(size))
  turns.map(own => {
    var packet = List.filled(size, u8(0xff))
    packet[own_start..own_start + own.size].copy_from(own)
    bundler.finish(edit packet)
    packet
  })
}

test "the format, worked by hand" {
  sent = written(45, Protection { cushion: 2, repair: 1 }, [turn(0), turn(1)])
  expect sent[0][..41] == concat([[2, 1, 0], turn(0), [u8(0); 20]])
  expect sent[1][..41] == concat([[2, 1, 1], turn(1), turn(0), [0, 0]])
}

test "bundles match the model, and read back" {
  (repair, first) = (each(0..4), each(0, 65_533))
  protection = Protection { cushion: each(3, 8), repair }
  size = 8 + 18 * (repair + 1) + each(0, repair)
  turns = List.filled_by(6, n => turn(first + n))
  sent = written(size, protection, turns)
  expect sent == protection_model.protect(size, protection.cushion, repair, turns)
  for n, packet in sent {
    opened = open(packet) else panic("the packet is whole")
    expect opened.protection == protection and opened.carried == min(n, repair)
    for age in 0..=opened.carried { expect opened.turn(age).bytes == turns[n - age] }
    expect packets.open(packet) is none
  }
}

test "a plain packet is a bundle of one turn, even if it starts as a protected one does" {
  packet = turn(each(0, 0x0203))
  opened = open(packet) else panic("the packet is whole")
  expect opened.protection == plain and opened.carried == 0 and opened.turn(0).bytes == packet
}

test "a bundle with a flipped bit, or one that's cut short or padded, is refused" {
  for packet in written(45, Protection { cushion: 2, repair: 1 }, [turn(0), turn(1)]) {
    for bit in 0..8 * packet.size {
      expect open(links.with_bit_flipped(packet, bit)) is none
      expect open(packet[..bit / 8]) is none
      expect open(packet + List.filled(1 + bit / 8, u8(0))) is none
    }
  }
}

test "a right checksum doesn't excuse a header that no sender writes" {
  expect open(bundle(26, 8, 0, [turn(5)])) is not none
  expect open(bundle(26, each(0, 9), 0, [turn(5)])) is none
  expect open(bundle(62, 1, 2, [turn(5)])) is none
  expect open(bundle(98, 8, 4, [turn(5)])) is none
  expect open(protection_model.with_checksum(concat([[1, 0, 1], turn(5), [0]]))) is none
  expect open(bundle(each(7..40), 3, 3, [[]])) is none
}

test "a right checksum doesn't excuse a bad turn" {
  var flipped = turn(4)
  flipped[13] ^= 1
  expect open(bundle(44, 2, 1, [turn(5), turn(4)])) is not none
  for earlier in [flipped, turn(3), turn(5), turn(4, feeds: 1), turn(4, width: 2)] {
    expect open(bundle(44, 2, 1, [turn(5), earlier])) is none
  }

  expect open(bundle(44, 2, 1, [turn(5, width: 2), turn(4)])) is none
  expect open(turn(5, width: 2)) is none
}
