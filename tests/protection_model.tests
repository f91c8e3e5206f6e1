// A slow and simple model of a protected link, which the tests compare with the real one. It calls
// nothing of the package's, and has to stay that way.
import crc
import ./codec_model { Listener }

// Makes a packet from the plain packets of its own turn and those before it, newest first.
pub fn bundle(size: Size, cushion: Int, repair: Int, turns: [List<u8>]) -> List<u8> {
  var bytes: List<u8> = [u8(cushion), u8(repair), u8(turns.size - 1)]
  for turn in turns { bytes.extend(turn) }
  bytes.grow_to(size - 4, 0)
  with_checksum(bytes)
}

pub fn with_checksum(bytes: [u8]) -> List<u8> {
  concat([bytes, (crc.crc32c(0, bytes) ^ 0x5555_5555).le_bytes()])
}

// Turns all of a plain link's packets into a protected link's.
pub fn protect(size: Size, cushion: Int, repair: Int, turns: [List<u8>]) -> List<List<u8>> {
  List.filled_by(turns.size, turn => {
    bundle(size, cushion, repair, turns[max(turn - repair, 0)..turn + 1].reversed())
  })
}

fn number_of(turn: [u8]) -> Int { Int(turn[0]) + 256 * Int(turn[1]) }

fn is_whole(turn: [u8]) -> Bool {
  if turn.size < 7 or turn != codec_model.with_checksum(turn[..turn.size - 4]) { return false }
  room = turn.size - 7 - 5 * Int(turn[2])
  room >= 0 and List.filled_by(turn[2], feed => codec_model.bits_in(turn, feed)).sum() <= 8 * room
}

// Returns a packet's cushion and repair, and its turns, or none if it's damaged.
fn unpack(bytes: [u8]) -> ((Int, Int), List<List<u8>>)? {
  if is_whole(bytes) { return ((0, 0), [copy bytes]) }
  if bytes.size < 8 or bytes != with_checksum(bytes[..bytes.size - 4]) { return none }
  (cushion, repair, carried) = (Int(bytes[0]), Int(bytes[1]), Int(bytes[2]))
  if cushion is not 1..=8 or repair > 3 or repair > cushion or carried > repair { return none }

  size = (bytes.size - 8) / (repair + 1)
  turns = List.filled_by(carried + 1, age => copy bytes[3 + age * size..][..size])
  for age, turn in turns {
    if not is_whole(turn) or turn[2] != turns[0][2] { return none }
    if (number_of(turn) + age) % 65_536 != number_of(turns[0]) { return none }
  }

  ((cushion, repair), turns)
}

pub type Answer =
  | accepted(Int)
  | damaged
  | no_such_feed
  | another_link
  | early(Int)
  | late(Int)
  | repeat

// One turn of a packet that was accepted. These turns are counted without wrapping.
data Carried { turn: Int, is_own: Bool, bytes: List<u8> }

// A player that keeps all that it has accepted, and searches it for each block.
pub type Hoarder {
  listener: Listener,
  link: (Int, Int)? = none,
  next: Int = 0,
  accepted: List<Carried> = [],
}

pub fn Hoarder.new(feed: Int) -> Hoarder { Hoarder { listener: Listener { feed } } }

pub fn Hoarder.offer(edit self, bytes: [u8]) -> Answer {
  (link, turns) = unpack(bytes) else return :damaged
  if @listener.feed >= turns[0][2] { return :no_such_feed }
  if @link is none { (@link, @next) = (link, number_of(turns[0]) - link.0) }
  if @link != link { return :another_link }

  ahead = (number_of(turns[0]) - @next).floor_mod(65_536)
  if ahead >= 32_768 { return :late(65_536 - ahead) }
  if ahead > 31 { return :early(ahead) }
  if @accepted.any(held => held.is_own and held.turn == @next + ahead) { return :repeat }
  for age, turn in turns {
    @accepted.push(Carried { turn: @next + ahead - age, is_own: age == 0, bytes: turn })
  }

  :accepted(ahead)
}

// Plays a turn, and returns the name of its mark.
pub fn Hoarder.take_block(edit self) -> Text {
  found = @accepted.filter(held => held.turn == @next)
  @next += 1
  best = found.min_by(held => not held.is_own) else {
    @listener.conceal()
    return "concealed"
  }

  expect @listener.offer(best.bytes) == :played
  if best.is_own { "arrived" } else { "repaired" }
}

pub fn Hoarder.restart(edit self) {
  @listener.restart()
  @link = none
  @accepted.clear()
}

pub fn Hoarder.delay(self) -> Int? { @link.map(((cushion, _)) => 56 + 32 * cushion) }

pub fn Hoarder.heard(self) -> List<Int> { @listener.heard() }
