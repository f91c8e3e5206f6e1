// A belt pack with a receiver, for a plain link. It has the same sample clock as the desk.
import earpiece { Block, Receiver }
import ./runs { Runs }
import ./timing { turns_per_second }

pub type ReceiverPack { receiver: Receiver, runs: Runs = Runs() }

pub fn ReceiverPack.new(feed: Size) -> ReceiverPack { ReceiverPack { receiver: Receiver(feed) } }

// Takes one turn, with no bytes if nothing has landed. It always has a block to play.
pub fn ReceiverPack.play(edit self, landed: [u8]) -> Block {
  claim never allocates

  // While a sender runs, the singer never falls further behind it.
  claim if @runs.highest <= old @runs.highest and old @receiver.due is some(due) {
    @receiver.due is some(next) and 1 <= next -% due <= 32_768
  }

  arrival = @runs.admit(landed) else return @receiver.conceal()
  if arrival.is_new_run { @receiver.restart() }

  @receiver.decode(arrival.packet) catch refusal {
    // If the first packet was held up, all the rest are early, and would never be played.
    if refusal is :early(_) and @receiver.missed >= turns_per_second {
      // This is a copy, so that a packet that turns out to be damaged leaves the turns alone.
      var sooner = copy @receiver
      sooner.restart()
      block = sooner.decode(arrival.packet) catch _ { return @receiver.conceal() }
      @receiver = sooner
      return block
    }

    @receiver.conceal()
  }
}
