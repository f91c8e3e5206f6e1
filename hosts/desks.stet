// The host of a link's sender, which keeps README.md's rule for the desk.
import earpiece { Block, Sender, block_size }
import ./arrivals
import ./timing { turns_per_second }

// A run doesn't outlast a longer gap, in which no clock can be trimmed.
const max_missed = turns_per_second

// Made-up storage, which is all that's left of a desk after a power cut.
pub type Flash { run: u32 }

pub fn Flash.blank() -> Flash { Flash { run: 0 } }

// A real desk has to wait here until the number is saved, or a power cut could make it use that
// again.
fn Flash.begin_run(edit self) { @run += 1 }

pub type Desk {
  pub readonly sender: Sender,
  pub readonly flash: Flash,
  pub readonly next_turn: Int? = none,
  silence: List<Block>,
  packet: List<u8>,

  // What to put on the link after each `encode`.
  pub readonly arrival: List<u8>,
}

// Switches a desk on.
pub fn Desk.new(take sender: Sender, take flash: Flash) -> Desk {
  flash.begin_run()
  silence = List.filled(sender.feed_count(), [i16(0); block_size])
  packet = List.filled(sender.packet_size, u8(0))
  arrival = List.filled(sender.packet_size + arrivals.overhead, u8(0))
  Desk { sender, flash, silence, packet, arrival }
}

// Begins a new run with a new sender. It keeps only the flash, just as a power cut does.
pub fn Desk.restart(edit self, take sender: Sender) { self = Desk(sender, @flash) }

// Makes a turn's arrival. Turns are counted by the sound card's clock, so that any that were missed
// show as a gap.
pub fn Desk.encode(edit self, turn: Size, blocks: [Block]) {
  claim never allocates

  @make_up_for(missed: turn - (@next_turn else turn))
  @next_turn = turn + 1
  @sender.encode(blocks, edit @packet)
  arrivals.write(@flash.run, @packet, edit @arrival)
}

// The count is negative if the sound card has lost its place.
fn Desk.make_up_for(edit self, missed: Int) {
  if 0 <= missed <= max_missed { return @encode_silence(missed) }

  // The filters and the repair would otherwise play sound from before the gap.
  @encode_silence(1 + earpiece.max_repair)
  @flash.begin_run()
}

fn Desk.encode_silence(edit self, turns: Size) {
  for _ in 0..turns { @sender.encode(@silence, edit @packet) }
}
