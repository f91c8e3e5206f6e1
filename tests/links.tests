// Links for the tests to draw, their sizes, and damage to what they carry. It calls nothing of the
// package's, and has to stay that way.
import ./sounds { Sound }

pub type Bits = Int where 3 <= it <= 15
pub type Repair = Int where 0 <= it <= 3

// Each feed's sound and guarantee.
pub type Feeds<fewest, most> = List<(Sound, Bits)> where fewest <= it.size <= most

pub fn guarantees(feeds: [(Sound, Bits)]) -> List<Int> { feeds.map(((_, bits)) => Int(bits)) }

// Each feed has a seed of its own, so no two have the same noise.
pub fn recordings(feeds: [(Sound, Bits)], turns: Size, seed: Int) -> List<List<[i16; 32]>> {
  List.filled_by(feeds.size, feed => sounds.blocks(feeds[feed].0, turns, feed + seed))
}

// The smallest packet that a plain link with these guarantees can have.
pub fn smallest_size(bits: [Int]) -> Size { 7 + 5 * bits.size + 4 * bits.sum() }

// The smallest protected packet that has the sound of a plain one of this size.
pub fn protected_size(plain_size: Size, repair: Int) -> Size { 8 + (repair + 1) * plain_size }

pub fn with_bit_flipped(take bytes: List<u8>, bit: Size) -> List<u8> {
  bytes[bit / 8] ^= u8(1) << (bit % 8)
  bytes
}
