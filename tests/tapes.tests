// Encodes recordings into packets, and plays those back.
import earpiece { Block, Receiver, Sender }
import ./sounds

// A sender, and a recording for each of its feeds.
pub data Tape {
  sender: Sender,
  recordings: List<List<Block>>,

  // Each packet is written over a buffer of this byte, none of which should be left.
  filler: u8,

  // The packets so far, and the bits that the sender reported for each one's feeds.
  packets: List<List<u8>> = [],
  bits: List<List<Int>> = [],
}

pub fn Tape.new(
  take sender: Sender,
  take recordings: List<List<Block>>,
  filler: u8 = 0xff,
) -> Tape {
  Tape { sender, recordings, filler }
}

pub fn Tape.send_next(edit self) {
  var packet = List.filled(@sender.packet_size, @filler)
  @sender.encode(@recordings.map(blocks => blocks[@packets.size]), edit packet)
  @packets.push(packet)
  @bits.push(List.filled_by(@recordings.size, feed => @sender.bits_sent(feed)))
}

// Sends every packet before this one.
pub fn Tape.send_until(edit self, end: Size) {
  while @packets.size < end { @send_next() }
}

// Returns the packets of whole recordings.
pub fn send(take sender: Sender, take recordings: List<List<Block>>) -> List<List<u8>> {
  var tape = Tape(sender, recordings)
  tape.send_until(tape.recordings[0].size)
  tape.packets
}

// Returns the packets, with an empty one in place of each that's lost.
pub fn losing(packets: [List<u8>], is_lost: fn(Int) -> Bool) -> List<List<u8>> {
  List.filled_by(packets.size, turn => if is_lost(turn) { List<u8>() } else { packets[turn] })
}

// What a new receiver makes of a packet for each turn. It has to play all that aren't empty.
pub fn hear(feed: Size, packets: [List<u8>]) -> List<Int> {
  var receiver = Receiver(feed)
  sounds.joined(packets.map(packet => {
    if packet.is_empty() { receiver.conceal() } else { receiver.decode(packet) }
  }))
}
