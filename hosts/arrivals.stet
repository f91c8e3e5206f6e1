// What the desk puts on the link in each turn. Numbers are little-endian.
//
//   4 bytes     the desk's run
//   the packet
//   4 bytes     the CRC-32 of all that's before it
//
// The run is there because a packet can't show whether its sender has been restarted or it's just
// late. The checksum is there because a belt pack never goes back from a run that it has believed.

import crc

const run_size = 4
const checksum_size = 4

// The bytes that are sent beside a packet.
pub const overhead = run_size + checksum_size

// An arrival whose checksum was right. Only `open` can make one.
pub type Arrival { pub readonly run: u32, pub readonly packet: [u8] }

pub fn write(run: u32, packet: [u8], edit bytes: [u8]) {
  require bytes.size == packet.size + overhead

  end = bytes.size - checksum_size
  bytes.store_le32(0, run)
  bytes[run_size..end].copy_from(packet)
  bytes.store_le32(end, crc.crc32(0, bytes[..end]))
}

// Returns none if the arrival is damaged.
pub fn open(bytes: [u8]) -> Arrival? {
  // It has to have a packet, since eight bytes of all ones have a right checksum.
  if bytes.size <= overhead { return none }

  end = bytes.size - checksum_size
  if bytes.load_le32(end) != crc.crc32(0, bytes[..end]) { return none }
  Arrival { run: bytes.load_le32(0), packet: bytes[run_size..end] }
}
