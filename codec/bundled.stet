// What a bundle's bytes mean, in the words that the writer's and the reader's claims share. None of
// this runs.
part of bundles

// Whether a packet has a protected link's header and checksum.
spec fn is_protected(packet: [u8]) -> Bool {
  end = packet.size - 4
  packet.size >= 8
    and 1 <= packet[0] <= 8
    and packet[2] <= packet[1] <= min(packet[0], 3)
    and packet.load_le32(end) == (crc.crc32c_of(0, packet[..end]) ^ 0x5555_5555)
}

pub spec fn protection_in(packet: [u8]) -> Protection {
  opaque

  if is_protected(packet) { Protection { cushion: packet[0], repair: packet[1] } } else { plain }
}

pub spec fn carried_in(packet: [u8]) -> Age {
  opaque

  if is_protected(packet) { Age(packet[2]) } else { 0 }
}

// The plain packet of the turn that's `age` before a packet's own.
pub spec fn turn_in(packet: [u8], age: Int) -> [u8] {
  opaque

  if not is_protected(packet) { return packet }
  piece(packet, 3, (packet.size - 8) / (packet[1] + 1), age)
}

// One of a row of equal pieces that begins at `start`.
spec fn piece(bytes: [u8], start: Int, size: Int, index: Int) -> [u8] {
  at = start + index * size
  if 0 <= at <= at + size <= bytes.size { bytes[at..at + size] } else { [] }
}

// Whether no part of a packet is damaged.
pub spec fn is_whole(packet: [u8]) -> Bool {
  every age in 0..=carried_in(packet) { has_turn(packet, age) }
}

// Whether one of a packet's turns is whole, and belongs where it is.
pub spec fn has_turn(packet: [u8], age: Int) -> Bool {
  (turn, own) = (turn_in(packet, age), turn_in(packet, 0))
  packets.is_whole(turn)
    and packets.feeds_in(turn) == packets.feeds_in(own)
    and (packets.number_in(turn) + age) % 65_536 == packets.number_in(own)
}

pub proof fn plain_is_one_turn(packet: [u8]) {
  require packets.is_sealed(packet)
  claim protection_in(packet) == plain and carried_in(packet) == 0 and turn_in(packet, 0) == packet
}

// Whether bundles of this size have turns of the bundler's size.
pub spec fn Bundler.suits(self, packet_size: Int) -> Bool {
  packet_size >= 8 and @turn_size == (packet_size - 8) / (@protection.repair + 1)
}

// The plain packet that the next bundle will have at this age.
pub spec fn Bundler.kept(self, age: Int) -> [u8] {
  opaque

  piece(@earlier, 0, @turn_size, age - 1)
}

// Whether a bundle carries what `last` had kept, and this bundler has kept its newest turns.
pub spec fn Bundler.did_bundle(self, last: Bundler, packet: [u8]) -> Bool {
  carried_in(packet) == last.carried
    and @carried == min(last.carried + 1, last.protection.repair)
    and every age in 1..=last.protection.repair {
      turn_in(packet, age) == last.kept(age) and @kept(age) == turn_in(packet, age - 1)
    }
}
