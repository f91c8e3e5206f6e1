// Writes and reads a protected link's packets. Each is a bundle of a smaller plain link's packets.
//
//   1 byte            the cushion
//   1 byte            the repair
//   1 byte            how many earlier turns it carries: the repair, or fewer in a sender's first few
//   repair + 1 turns  a whole plain packet for each, newest first, or zeros if it isn't carried
//   zeros             up to the checksum
//   4 bytes           the CRC-32C of all that's before it, with every other bit flipped
//
// So a bundle never has a plain packet's checksum, and any Receiver refuses it, however old. It
// doesn't start with a plain packet either, or cutting it short could leave one.

must not panic

part bundled

import crc
import ./packets { Packet }

pub const max_cushion = 8
pub const max_repair = 3

const header_size = 3
const checksum_size = 4

// The bytes that aren't for turns. One of them is spare.
const overhead = 8

// It has an even number of ones. One flipped bit changes an odd number of a CRC-32C's, so that
// can't turn either kind of packet into the other.
const checksum_mask: u32 = 0x5555_5555

pub type Cushion = Int where 0 <= it <= max_cushion

// A number of turns before a packet's own.
pub type Age = Int where 0 <= it <= max_repair

pub data Protection { cushion: Cushion, repair: Age }

pub const plain = Protection { cushion: 0, repair: 0 }

// Returns none unless a protected link can have them.
pub inline fn protection_of(cushion: Int, repair: Int) -> Protection? {
  if not (1 <= cushion <= max_cushion and 0 <= repair <= min(cushion, max_repair)) { return none }
  Protection { cushion, repair }
}

// The size of the plain packets in a bundle.
pub inline fn Protection.turn_size(self, packet_size: Size) -> Size {
  require packet_size >= overhead

  (packet_size - overhead) / (@repair + 1)
}

// The size of the smallest bundle of such plain packets.
pub inline fn Protection.packet_size(self, turn_size: Size) -> Int {
  overhead + (@repair + 1) * turn_size
}

// Makes one link's bundles. It keeps the plain packets that the next one will carry, newest first.
pub type Bundler {
  pub readonly protection: Protection,
  pub readonly turn_size: Size,
  pub readonly carried: Age = 0,
  earlier: List<u8>,
}
  claim protection_of(@protection.cushion, @protection.repair) is not none
  claim @carried <= @protection.repair and @earlier.size == @protection.repair * @turn_size

pub fn Bundler.new(protection: Protection, turn_size: Size) -> Bundler {
  proved require protection_of(protection.cushion, protection.repair) is not none

  Bundler { protection, turn_size, earlier: List.filled(protection.repair * turn_size, u8(0)) }
}

// Where a bundle's own turn starts.
pub const own_start = header_size

// Fills in the rest of a bundle whose own turn has been written.
pub fn Bundler.finish(edit self, edit packet: [u8]) {
  proved require @suits(packet.size)
  claim @protection == old @protection and @turn_size == old @turn_size
  claim protection_in(packet) == @protection and not packets.is_sealed(packet)
  claim turn_in(packet, 0) == (old packet)[own_start..own_start + @turn_size]
  claim @did_bundle(old self, packet)

  packet[0] = u8(@protection.cushion)
  packet[1] = u8(@protection.repair)
  packet[2] = u8(@carried)

  own_end = own_start + @turn_size
  turns_end = own_end + @earlier.size
  end = packet.size - checksum_size
  packet[own_end..turns_end].copy_from(@earlier)
  packet[turns_end..end].fill(0)
  packet.store_le32(end, checksum(packet[..end]))

  @earlier[..].copy_from(packet[own_start..turns_end - @turn_size])
  @carried = min(@carried + 1, @protection.repair)
}

inline fn checksum(bytes: [u8]) -> u32 { crc.crc32c(0, bytes) ^ checksum_mask }

// A packet of either kind. A plain one carries no earlier turns.
pub type Bundle {
  pub readonly protection: Protection,
  pub readonly carried: Age,
  pub readonly bytes: [u8],
}
  claim @protection == protection_in(@bytes) and @carried == carried_in(@bytes)

// Returns none if any part of the packet is damaged.
pub inline fn open(packet: [u8]) -> Bundle? {
  claim (result is not none) == is_whole(packet)
  claim if result is some(opened) { opened.bytes == packet }

  bundle = read_header(packet) else Bundle { protection: plain, carried: 0, bytes: packet }
  own = try packets.open(bundle.bytes_of(0))
  if not own.has_all_codes() { return none }

  // A CRC can't tell one packet that ends in the same kind of CRC from another. So it's the
  // numbers, and not the bundle's checksum, that show each turn to be in its place.
  for age in 1..bundle.carried + 1 {
    invariant every newer in 0..age { has_turn(packet, newer) }

    turn = try packets.open(bundle.bytes_of(age))
    if turn.number != own.number -% u16(age) or turn.feeds != own.feeds { return none }
    if not turn.has_all_codes() { return none }
  }

  bundle
}

// Returns none unless the packet has a protected link's header and checksum.
inline fn read_header(packet: [u8]) -> Bundle? {
  if packet.size < overhead { return none }
  protection = try protection_of(packet[0], packet[1])
  end = packet.size - checksum_size
  if packet[2] > protection.repair or packet.load_le32(end) != checksum(packet[..end]) {
    return none
  }

  Bundle { protection, carried: packet[2], bytes: packet }
}

// The plain packet of the turn that's `age` before the bundle's own.
pub inline fn Bundle.turn(self, age: Age) -> Packet {
  proved require age <= @carried, has_turn(@bytes, age)
  claim result.bytes == turn_in(@bytes, age)

  packets.reopen(@bytes_of(age))
}

inline fn Bundle.bytes_of(self, age: Age) -> [u8] {
  proved require age <= @carried
  claim result == turn_in(@bytes, age)

  if @protection == plain { return @bytes }
  size = @protection.turn_size(@bytes.size)
  start = own_start + age * size
  @bytes[start..start + size]
}
