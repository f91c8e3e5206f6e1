// The host of a link's sender. It counts its sender's runs, and sends that beside each packet.
import earpiece { Block, Sender }
import ./arrivals

pub type Desk {
  pub readonly sender: Sender,
  run: u32,
  packet: List<u8>,

  // What to put on the link after each `encode`.
  pub readonly arrival: List<u8>,
}

pub fn Desk.new(take sender: Sender, run: u32 = 0) -> Desk {
  packet = List.filled(sender.packet_size, u8(0))
  arrival = List.filled(sender.packet_size + arrivals.overhead, u8(0))
  Desk { sender, run, packet, arrival }
}

pub fn Desk.restart(edit self, take sender: Sender) { self = Desk(sender, @run + 1) }

// Makes this turn's arrival.
pub fn Desk.encode(edit self, blocks: [Block]) {
  claim never allocates

  @sender.encode(blocks, edit @packet)
  arrivals.write(@run, @packet, edit @arrival)
}
