// Sends four personal mixes over one link, first with no losses and then with some, and reports
// what each musician gets.
import earpiece { Block, Receiver, Sender, block_size }
import random
import ./band { Faders, sample_rate }

const packet_size = 128
const turns_per_second = sample_rate / block_size

data Musician { name: Text, guaranteed_bits: Int, faders: Faders }

const musicians: List<Musician> = [
  Musician {
    name: "lead",
    guaranteed_bits: 6,
    faders: Faders { voice: 100, keys: 40, bass: 20, drums: 20 },
  },
  Musician {
    name: "choir",
    guaranteed_bits: 5,
    faders: Faders { voice: 10, keys: 8, bass: 0, drums: 0 },
  },
  Musician {
    name: "keys",
    guaranteed_bits: 4,
    faders: Faders { voice: 30, keys: 100, bass: 50, drums: 40 },
  },
  Musician {
    name: "drummer",
    guaranteed_bits: 3,
    faders: Faders { voice: 40, keys: 40, bass: 150, drums: 300 },
  },
]

// What a belt pack does in each turn. It always has a block to play.
fn play(edit receiver: Receiver, arrived: [u8]?) -> Block {
  // The singer never falls further behind.
  claim if old receiver.due is some(due) {
    receiver.due is some(next) and i16.wrap(next -% due) > 0
  }

  // After a second with nothing to play, the sender may have been restarted.
  if receiver.missed >= turns_per_second { receiver.restart() }
  packet = arrived else return receiver.conceal()
  receiver.decode(packet) catch _ { receiver.conceal() }
}

fn mixed_block(faders: Faders, turn: Int) -> Block {
  var block = [i16(0); block_size]
  for i in 0..block_size {
    block[i] = earpiece.clip(band.mix(faders, turn * block_size + i))
  }

  block
}

// All that one musician was sent and heard, and the bits of each of their packets.
data Take { sent: List<i16> = [], heard: List<i16> = [], bits: List<Int> = [] }

fn perform(turns: Size, loss: F64) -> List<Take> {
  var sender = Sender(packet_size, musicians.map(musician => musician.guaranteed_bits))
  var receivers = List.filled_by(musicians.size, feed => Receiver(feed))
  var packet = [u8(0); packet_size], rng = random.new(1)
  var takes = List.filled(musicians.size, Take {})
  for turn in 0..turns {
    blocks = musicians.map(musician => mixed_block(musician.faders, turn))
    sender.encode(blocks, edit packet)
    for feed, edit receiver in receivers {
      block = if rng.chance(loss) {
        play(edit receiver, none)
      } else {
        play(edit receiver, packet[..])
      }

      takes[feed].sent.extend(blocks[feed])
      takes[feed].heard.extend(block)
      takes[feed].bits.push(sender.bits_sent(feed))
    }
  }

  takes
}

// How far the sound is above the noise, in decibels, if it's taken to be this many samples late.
fn Take.clarity(self, lag: Size) -> F64 {
  var sound = 0, noise = 0
  for at in lag..@heard.size {
    sound += Int(@sent[at - lag]).pow(2)
    noise += (Int(@heard[at]) - @sent[at - lag]).pow(2)
  }

  10.0 * (F64(sound) / F64(noise)).log10()
}

fn Take.measured_delay(self) -> Int {
  lag = List.filled_by(64, lag => @clarity(lag)).find_max_by(clarity => clarity) else never
  block_size + lag
}

fn per_sample(bits: Int?) -> Text {
  (F64(bits else panic("packets were sent")) / F64(block_size)).to_fixed(2)
}

fn print_row(cells: [Text]) {
  Console.print(cells.map(cell => cell.pad_start(12)).join(""))
}

fn main() {
  clean = perform(2 * turns_per_second, loss: 0.0)
  lossy = perform(2 * turns_per_second, loss: 0.01)
  Console.print(
    "{musicians.size} mixes in packets of {packet_size} bytes, {turns_per_second} times a second\n"
  )
  print_row(["mix", "delay", "guaranteed", "fewest bits", "most bits", "clarity", "at 1% loss"])
  for feed, musician in musicians {
    print_row([
      musician.name,
      "{clean[feed].measured_delay()} samples",
      "{musician.guaranteed_bits}",
      per_sample(clean[feed].bits.min()),
      per_sample(clean[feed].bits.max()),
      "{clean[feed].clarity(earpiece.filter_delay).to_fixed(0)} dB",
      "{lossy[feed].clarity(earpiece.filter_delay).to_fixed(0)} dB",
    ])
  }
}
