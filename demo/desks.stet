// The host of a link's sender, which keeps README.md's rule for the desk.
import earpiece { Block, Sender }
import ./arrivals

// Made-up storage, which is all that's left of a desk after a power cut.
pub type Flash { run: u32 }

pub fn Flash.blank() -> Flash { Flash { run: 0 } }

// A real desk has to wait here until the number is saved, or a power cut could make it use that
// again.
fn Flash.begin_run(edit self) { @run += 1 }

pub type Desk {
  pub readonly sender: Sender,
  pub readonly flash: Flash,
  packet: List<u8>,

  // What to put on the link after each `encode`.
  pub readonly arrival: List<u8>,
}

// Switches a desk on.
pub fn Desk.new(take sender: Sender, take flash: Flash) -> Desk {
  flash.begin_run()
  packet = List.filled(sender.packet_size, u8(0))
  arrival = List.filled(sender.packet_size + arrivals.overhead, u8(0))
  Desk { sender, flash, packet, arrival }
}

pub fn Desk.restart(edit self, take sender: Sender) { self = Desk(sender, @flash) }

// Makes this turn's arrival.
pub fn Desk.encode(edit self, blocks: [Block]) {
  claim never allocates

  @sender.encode(blocks, edit @packet)
  arrivals.write(@flash.run, @packet, edit @arrival)
}
