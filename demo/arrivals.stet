// What the desk puts on the link in each turn. Numbers are little-endian.
//
//   4 bytes     the desk's run
//   the packet
//
// The run is there because a packet can't show whether its sender has been restarted or it's just
// late.

const run_size = 4

// The bytes that are sent beside a packet.
pub const overhead = run_size

pub type Arrival { pub readonly run: u32, pub readonly packet: [u8] }

pub fn write(run: u32, packet: [u8], edit bytes: [u8]) {
  require bytes.size == packet.size + overhead

  bytes.store_le32(0, run)
  bytes[run_size..].copy_from(packet)
}

// Returns none if the bytes are too few to hold a packet.
pub fn open(bytes: [u8]) -> Arrival? {
  if bytes.size <= overhead { return none }
  Arrival { run: bytes.load_le32(0), packet: bytes[run_size..] }
}
