// A made-up radio path to one belt pack, which loses some arrivals and lets others be overtaken.
import random
import ./air { Air }

pub const loss_percent = 1
pub const late_percent = 2
pub const most_turns_late = 2

pub type Radio { rng: random.Rng, turn: Int = 0, air: Air = Air() }

// Two radios with one seed treat their arrivals alike.
pub fn Radio.new(seed: Int) -> Radio { Radio { rng: random.new(seed) } }

// Sends this turn's arrival, and returns all that land in this turn, newest first.
pub fn Radio.carry(edit self, arrival: [u8]) -> List<List<u8>> {
  // The first is never late, since that would add to the delay until the host trimmed its clock.
  is_late = @turn > 0 and @rng.below(100) < late_percent
  lands = @turn + if is_late { @rng.between(1, most_turns_late) } else { 0 }
  if @rng.below(100) >= loss_percent { @air.hold(arrival, lands) }

  var landed = @air.land(@turn)
  landed.reverse()
  @turn += 1
  landed
}
