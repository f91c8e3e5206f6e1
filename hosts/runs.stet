// Which arrivals a belt pack lets in, by README.md's "Restarting a belt pack".
import ./arrivals

// The runs that a belt pack has seen since it was switched on.
pub type Runs { pub readonly highest: u32 = 0 }

pub fn Runs.new() -> Runs { Runs {} }

// For a new run, restart the receiver or the player before giving it the packet.
pub data Admitted { packet: [u8], is_new_run: Bool }

// Returns none for an arrival that's damaged, or is from an earlier run.
pub inline fn Runs.admit(edit self, landed: [u8]) -> Admitted? {
  arrival = try arrivals.open(landed)
  if arrival.run < @highest { return none }

  is_new_run = arrival.run > @highest
  @highest = arrival.run
  Admitted { packet: arrival.packet, is_new_run }
}
