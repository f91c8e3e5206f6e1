// A slow and plain version of a protected link, which the tests compare with the real one. It calls
// nothing of the package's, and has to stay that way.
import crc

// Makes a packet from the plain packets of its own turn and those before it, newest first.
pub fn bundle(size: Size, cushion: Int, repair: Int, turns: [List<u8>]) -> List<u8> {
  var bytes: List<u8> = [u8(cushion), u8(repair), u8(turns.size - 1)]
  for turn in turns { bytes.extend(turn) }
  bytes.grow_to(size - 4, 0)
  with_checksum(bytes)
}

pub fn with_checksum(bytes: [u8]) -> List<u8> {
  concat([bytes, (crc.crc32c(0, bytes) ^ 0x5555_5555).le_bytes()])
}

// Turns all of a plain link's packets into a protected link's.
pub fn protect(size: Size, cushion: Int, repair: Int, turns: [List<u8>]) -> List<List<u8>> {
  List.filled_by(turns.size, turn => {
    bundle(size, cushion, repair, turns[max(turn - repair, 0)..turn + 1].reversed())
  })
}
