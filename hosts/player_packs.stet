// A belt pack with a player, for either kind of link. On a protected one, it has a sample clock of
// its own to trim.
import earpiece { Block, Mark, Player, block_size }
import ./arrivals
import ./pacing { Pace }
import ./runs { Runs }

pub type PlayerPack { pub readonly player: Player, runs: Runs = Runs(), pace: Pace = Pace() }

pub fn PlayerPack.new(feed: Size) -> PlayerPack { PlayerPack { player: Player(feed) } }

// How much faster than by itself the clock should run now, in parts in a million.
pub fn PlayerPack.trim(self) -> Int { @pace.trim }

// Call this as each arrival lands. Returns the player's answer, if there was one.
pub fn PlayerPack.offer(edit self, landed: [u8]) -> Int? {
  claim never allocates

  // Within a run, it keeps its turns, or else moves them so that this packet is heard sooner.
  claim if @runs.highest == old @runs.highest and old @player.delay() is not none {
    @player.delay() == old @player.delay()
  }

  claim if @runs.highest == old @runs.highest {
    if (old self).first_answer(landed) is some(first) {
      result is some(answer) and answer <= first
    } else {
      identical(self, old self)
    }
  }

  arrival = try @runs.admit(landed)
  if arrival.is_new_run { @restart() }

  var answer = try answer_to(edit @player, arrival.packet)
  if @pace.should_catch_up(answer, @cushion()) {
    @restart()
    answer = try answer_to(edit @player, arrival.packet)
  }

  @pace.note(answer)
  answer
}

// Call this once in each turn, and then set the clock by `trim`.
pub fn PlayerPack.take_block(edit self) -> (Block, Mark) {
  claim never allocates

  @pace.count_block(@cushion())
  @player.take_block()
}

fn PlayerPack.restart(edit self) {
  @player.restart()
  @pace.restart()
}

// A player learns the cushion from its packets, but only reports the delay. That's a plain link's,
// and a block for each turn of cushion. This is 0 until a packet has been accepted.
fn PlayerPack.cushion(self) -> Size {
  delay = @player.delay() else return 0
  (delay - earpiece.delay) / block_size
}

// What the player would answer to an arrival of this run, if it were left alone. Only a claim calls
// this.
fn PlayerPack.first_answer(self, landed: [u8]) -> Int? {
  arrival = try arrivals.open(landed)
  if arrival.run != @runs.highest { return none }
  var player = copy @player
  answer_to(edit player, arrival.packet)
}

// Offers a packet, and returns how many blocks come before its own, even if it's early or late.
fn answer_to(edit player: Player, packet: [u8]) -> Int? {
  count = player.offer(packet) catch refusal {
    return match refusal {
      :early(turns) => turns
      :late(turns) => -turns
      :damaged | :no_such_feed | :another_link | :repeat => none
    }
  }

  count
}
