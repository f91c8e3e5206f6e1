// Sends four personal mixes over one link, first with no losses and then with some, and reports
// what each musician gets. Then compares a plain link and a protected one on a poor radio, and
// shows the hosts getting over other mishaps.
import earpiece { Block, Mark, Sender, block_size }
import random
import ../hosts/desks { Desk, Flash }
import ../hosts/pacing
import ../hosts/player_packs { PlayerPack }
import ../hosts/receiver_packs { ReceiverPack }
import ../hosts/timing { turns_per_second }
import ./band { Faders }
import ./mishaps { Mishap }
import ./radio { Radio }

const packet_size = 128

data Musician { name: Text, guaranteed_bits: Int, faders: Faders }

const musicians: List<Musician> = [
  Musician {
    name: "lead",
    guaranteed_bits: 6,
    faders: Faders { voice: 100, keys: 40, bass: 20, drums: 20 },
  },
  Musician {
    name: "choir",
    guaranteed_bits: 5,
    faders: Faders { voice: 10, keys: 8, bass: 0, drums: 0 },
  },
  Musician {
    name: "keys",
    guaranteed_bits: 4,
    faders: Faders { voice: 30, keys: 100, bass: 50, drums: 40 },
  },
  Musician {
    name: "drummer",
    guaranteed_bits: 3,
    faders: Faders { voice: 40, keys: 40, bass: 150, drums: 300 },
  },
]

const guarantees: List<Int> = musicians.map(musician => musician.guaranteed_bits)

fn plain_sender() -> Sender { Sender(packet_size, guarantees) }

// This has the plain link's sound. Its cushion leaves time for a repair that's late too.
fn protected_sender() -> Sender {
  cushion = pacing.cushion_for(repair: 1, most_turns_late: radio.most_turns_late)
  Sender.protected(8 + 2 * packet_size, guarantees, cushion, repair: 1)
}

fn mixed_block(faders: Faders, turn: Int) -> Block {
  var block = [i16(0); block_size]
  for i in 0..block_size {
    block[i] = earpiece.clip(band.mix(faders, turn * block_size + i))
  }

  block
}

// All that one musician was sent and heard, and the bits of each of their packets.
data Take { sent: List<i16> = [], heard: List<i16> = [], bits: List<Int> = [] }

// Sends the band's mixes. `hear` is given a feed and an arrival, and returns that musician's block.
fn record(take sender: Sender, turns: Size, hear: fn(Int, [u8]) -> Block) -> List<Take> {
  var desk = Desk(sender, Flash.blank()), takes = List.filled(musicians.size, Take {})
  for turn in 0..turns {
    blocks = musicians.map(musician => mixed_block(musician.faders, turn))
    desk.encode(turn, blocks)
    for feed, edit recorded in takes {
      recorded.sent.extend(blocks[feed])
      recorded.heard.extend(hear(feed, desk.arrival))
      recorded.bits.push(desk.sender.bits_sent(feed))
    }
  }

  takes
}

// Each musician has a receiver, on a plain link that loses this share of its arrivals.
fn perform(turns: Size, loss: F64) -> List<Take> {
  var packs = List.filled_by(musicians.size, feed => ReceiverPack(feed)), rng = random.new(1)
  record(plain_sender(), turns, (feed, arrival) => {
    if rng.chance(loss) { packs[feed].play([]) } else { packs[feed].play(arrival) }
  })
}

// Each musician's take, and their player's marks from the sender's first turn on.
data Broadcast { takes: List<Take>, marks: List<List<Mark>> }

// Each musician has a player, and their own radio path from the desk.
fn broadcast(take sender: Sender, turns: Size) -> Broadcast {
  cushion = sender.cushion()
  var packs = List.filled_by(musicians.size, feed => PlayerPack(feed))
  var radios = List.filled_by(musicians.size, feed => Radio(seed: feed))
  var marks = List.filled(musicians.size, List<Mark>())
  takes = record(sender, turns, (feed, arrival) => {
    for landed in radios[feed].carry(arrival) { _ = packs[feed].offer(landed) }
    (block, mark) = packs[feed].take_block()
    marks[feed].push(mark)
    block
  })

  // The first blocks are from before the sender started.
  Broadcast { takes, marks: marks.map(all => copy all[cushion..]) }
}

// How far the sound is above the noise, in decibels, if it's taken to be this many samples late.
fn Take.clarity(self, lag: Size) -> F64 {
  var sound = 0, noise = 0
  for at in lag..@heard.size {
    sound += Int(@sent[at - lag]).pow(2)
    noise += (Int(@heard[at]) - @sent[at - lag]).pow(2)
  }

  10.0 * (F64(sound) / F64(noise)).log10()
}

fn Take.measured_delay(self) -> Int {
  lag = List.filled_by(5 * block_size, lag => @clarity(lag)).find_max_by(clarity => clarity)
    else never
  block_size + lag
}

fn per_sample(bits: Int?) -> Text {
  (F64(bits else panic("packets were sent")) / F64(block_size)).to_fixed(2)
}

fn print_row(cells: [Text]) {
  Console.print(cells.map(cell => cell.pad_start(12)).join(""))
}

fn print_mixes() {
  clean = perform(2 * turns_per_second, loss: 0.0)
  lossy = perform(2 * turns_per_second, loss: 0.01)
  Console.print(
    "{musicians.size} mixes in packets of {packet_size} bytes, {turns_per_second} times a second\n"
  )
  print_row(["mix", "delay", "guaranteed", "fewest bits", "most bits", "clarity", "at 1% loss"])
  for feed, musician in musicians {
    print_row([
      musician.name,
      "{clean[feed].measured_delay()} samples",
      "{musician.guaranteed_bits}",
      per_sample(clean[feed].bits.min()),
      per_sample(clean[feed].bits.max()),
      "{clean[feed].clarity(earpiece.filter_delay).to_fixed(0)} dB",
      "{lossy[feed].clarity(earpiece.filter_delay).to_fixed(0)} dB",
    ])
  }
}

fn print_broadcast(title: Str, take sender: Sender) {
  Console.print(
    "\n{title}: {sender.packet_size} bytes, cushion {sender.cushion()}, repair {sender.repair()}"
  )
  print_row(["mix", "delay", "repaired", "concealed", "clarity"])
  Broadcast { takes, marks } = broadcast(sender, 2 * turns_per_second)
  for feed, recorded in takes {
    delay = recorded.measured_delay()
    print_row([
      musicians[feed].name,
      "{delay} samples",
      "{marks[feed].count(mark => mark == :repaired)}",
      "{marks[feed].count(mark => mark == :concealed)}",
      "{recorded.clarity(delay - block_size).to_fixed(0)} dB",
    ])
  }
}

fn print_broadcasts() {
  Console.print(
    "\nTwo seconds on a radio that loses {radio.loss_percent}% of packets, and holds "
      + "{radio.late_percent}% back by up to {radio.most_turns_late} turns"
  )
  print_broadcast("Plain", plain_sender())
  print_broadcast("Protected", protected_sender())
}

fn print_mishaps() {
  Console.print("\nThe {mishaps.seconds} seconds after a mishap, with cushion {mishaps.cushion}")
  print_row(["concealed", "answers", "  mishap    "])
  for mishap in Mishap.all {
    outcome = mishap.rehearse()
    print_row(["{outcome.concealed}", "{outcome.lowest} to {outcome.highest}", "  {mishap.title}"])
  }
}

fn main() {
  print_mixes()
  print_broadcasts()
  print_mishaps()
}
