// A made-up stage, where a desk and one singer's player each run by their own clock.
import earpiece { Block, Mark, Sender, block_size }
import ../hosts/desks { Desk, Flash }
import ../hosts/player_packs { PlayerPack }
import ./air { Air }

pub data Stage {
  desk: Desk,
  air: Air = Air(),
  pack: PlayerPack = PlayerPack(0),

  // How much faster the belt pack's clock is than the desk's, before it's trimmed.
  ppm_fast: Int,

  // Times are in the desk's turns. Arrivals land at the start of one.
  turn: Size = 0,
  next_block_at: F64,

  // Every block's mark, and the last block.
  marks: List<Mark> = [],
  heard: Block = [0; block_size],
}

// The sender has to have one feed.
pub fn Stage.new(take sender: Sender, ppm_fast: Int = 0, first_block_at: F64 = 0.5) -> Stage {
  Stage { desk: Desk(sender, Flash.blank()), ppm_fast, next_block_at: first_block_at }
}

// Returns the desk's arrival for this turn, for the caller to land, damage or lose.
pub fn Stage.send(edit self, block: Block = [500; block_size]) -> List<u8> {
  @desk.encode(@turn, [block])
  @desk.arrival
}

// Moves on to the desk's next turn. The singer takes each block that's due before then.
pub fn Stage.end_turn(edit self) {
  @turn += 1
  while @next_block_at < F64(@turn) {
    (block, mark) = @pack.take_block()
    @heard = block
    @marks.push(mark)
    @next_block_at += 1.0 / (1.0 + F64(@ppm_fast + @pack.trim()) / 1_000_000.0)
  }
}

// Takes a turn whose packet is on time, and returns the answer to it.
pub fn Stage.play(edit self, block: Block = [500; block_size]) -> Int? {
  arrival = @send(block)
  answer = @pack.offer(arrival)
  @end_turn()
  answer
}

// Takes a turn whose packet is held up. Call `land_held_up` in the turn when it's due.
pub fn Stage.hold_up(edit self, turns_late: Size) {
  arrival = @send()
  @air.hold(arrival, lands: @turn + turns_late)
  @end_turn()
}

// Offers the held-up arrivals that are due in this turn, and returns the answers to them.
pub fn Stage.land_held_up(edit self) -> List<Int?> {
  landed = @air.land(@turn)
  landed.map(arrival => @pack.offer(arrival))
}

// Takes turns whose packets the link loses.
pub fn Stage.lose(edit self, turns: Size) {
  for _ in 0..turns {
    _ = @send()
    @end_turn()
  }
}

// Takes turns in which the desk has no sound, and sends nothing.
pub fn Stage.miss(edit self, turns: Size) {
  for _ in 0..turns { @end_turn() }
}

pub fn Stage.concealed(self) -> Size { @marks.count(mark => mark == :concealed) }
