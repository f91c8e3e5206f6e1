// The arrivals that a made-up link is holding up.

data Flight { arrival: List<u8>, lands: Int }

pub type Air { flights: List<Flight> = [] }

pub fn Air.new() -> Air { Air {} }

// Holds an arrival until the turn in which it lands.
pub fn Air.hold(edit self, take arrival: List<u8>, lands: Int) {
  @flights.push(Flight { arrival, lands })
}

// Gives up the arrivals that land in this turn, oldest first.
pub fn Air.land(edit self, turn: Int) -> List<List<u8>> {
  var landed = List<List<u8>>()
  while @flights.find_where(flight => flight.lands == turn) is some(at) {
    Flight { arrival, .. } = @flights.remove(at)
    landed.push(arrival)
  }

  landed
}
