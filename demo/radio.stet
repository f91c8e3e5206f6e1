// A made-up radio path to one belt pack, which loses some packets and lets others be overtaken.
import random

pub const loss_percent = 1
pub const late_percent = 2
pub const most_turns_late = 2

data Flight { packet: List<u8>, lands: Int }

pub type Radio { rng: random.Rng, turn: Int = 0, flying: List<Flight> = [] }

// Two radios with one seed treat their packets alike.
pub fn Radio.new(seed: Int) -> Radio { Radio { rng: random.new(seed) } }

// Sends this turn's packet, and returns all that land in this turn, newest first.
pub fn Radio.carry(edit self, packet: [u8]) -> List<List<u8>> {
  // The first is never late, since that would add to the delay until the host trimmed its clock.
  is_late = @turn > 0 and @rng.below(100) < late_percent
  lands = @turn + if is_late { @rng.between(1, most_turns_late) } else { 0 }
  if @rng.below(100) >= loss_percent { @flying.insert(0, Flight { packet, lands }) }

  landed = @flying.filter(flight => flight.lands == @turn).map(flight => flight.packet)
  @flying.retain(flight => flight.lands > @turn)
  @turn += 1
  landed
}
