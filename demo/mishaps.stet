// Things that go wrong on a working link, and what each costs a singer.
import earpiece { Sender }
import ../hosts/pacing
import ../hosts/timing { turns_per_second }
import ./stages { Stage }

pub const seconds = 30
pub const cushion = pacing.cushion_for(repair: 1, most_turns_late: 0)

pub table Mishap  | title: Str {
  fast_clock      | "the belt pack's clock is 100 ppm fast"
  slow_clock      | "the belt pack's clock is 100 ppm slow"
  power_cut       | "the desk loses power for 15,000 turns"
  missed_turns    | "the desk misses 300 turns"
  held_up_start   | "the first packet is held up by 30 turns"
  damaged_arrival | "a bit of one arrival's run is flipped"
}

fn new_sender() -> Sender { Sender.protected(88, [4], cushion, repair: 1) }

// Returns the stage as it is when whole packets start to come on time.
fn Mishap.happen(self) -> Stage {
  var stage = Stage(new_sender())
  if self != :held_up_start {
    for _ in 0..turns_per_second { _ = stage.play() }
  }

  match self {
    :fast_clock => stage.ppm_fast = 100
    :slow_clock => stage.ppm_fast = -100
    :power_cut => {
      stage.miss(15_000)
      stage.desk.restart(new_sender())
    }
    :missed_turns => stage.miss(300)
    :held_up_start => {
      stage.hold_up(turns_late: 30)
      stage.lose(29)
      _ = stage.land_held_up()
    }
    :damaged_arrival => {
      var arrival = stage.send()
      arrival[0] ^= 4
      _ = stage.pack.offer(arrival)
      stage.end_turn()
    }
  }

  stage
}

// The blocks that were concealed once it was over, and the range of the answers from two seconds
// on.
pub data Outcome { concealed: Size, lowest: Int, highest: Int }

pub fn Mishap.rehearse(self) -> Outcome {
  var stage = @happen()
  stage.marks.clear()
  answers = List.filled_by(seconds * turns_per_second, _ => {
    stage.play() else panic("a whole packet has an answer")
  })

  settled = answers[2 * turns_per_second..].sorted()
  Outcome { concealed: stage.concealed(), lowest: settled[0], highest: settled[settled.size - 1] }
}
