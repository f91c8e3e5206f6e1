// Times both ends of plain and protected links, on as many seconds of sound as the argument says.
import earpiece { Block, Player, Receiver, Sender, block_size }
import random

const turns_per_second = 48_000 / block_size

// The sound goes round in a loop of this many turns.
const loop_turns = 64

fn noise(edit rng: random.Rng) -> Block {
  peak = 1 << rng.between(4, 14)
  var block = [i16(0); block_size]
  for edit sample in block { sample = i16(rng.between(-peak, peak)) }
  block
}

fn time_link<E>(take sender: Sender, seconds: Int, play: fn([u8]) -> Block fails E) {
  feeds = sender.feed_count()
  var rng = random.new(1)
  sound = List.filled_by(loop_turns, _ => List.filled_by(feeds, _ => noise(edit rng)))
  var packets = List.filled(loop_turns, List.filled(sender.packet_size, u8(0)))
  var sending = 0s, receiving = 0s, checksum = 0
  rounds = (seconds * turns_per_second).ceil_div(loop_turns)
  for _ in 0..rounds {
    start = Clock.monotonic()
    for turn, blocks in sound { sender.encode(blocks, edit packets[turn]) }
    middle = Clock.monotonic()
    for packet in packets { checksum += play(packet)[0] }
    sending += middle - start
    receiving += Clock.monotonic() - middle
  }

  send_ns = 1000 * sending.micros() / (rounds * loop_turns)
  play_ns = 1000 * receiving.micros() / (rounds * loop_turns)
  Console.print(
    "feeds {feeds}: {send_ns} ns to send, {play_ns} ns to play one (checksum {checksum})"
  )
}

fn time_links(seconds: Int) {
  feed_counts = [1, 8, 32, earpiece.max_feeds]
  Console.print("Plain")
  for feeds in feed_counts {
    var receiver = Receiver(feeds - 1)
    time_link(Sender(32 * feeds, List.filled(feeds, 4)), seconds, packet => receiver.decode(packet))
  }

  // These have the same sound.
  Console.print("Protected, with cushion 2 and repair 1")
  for feeds in feed_counts {
    var player = Player(feeds - 1)
    sender = Sender.protected(8 + 2 * 32 * feeds, List.filled(feeds, 4), cushion: 2, repair: 1)
    time_link(sender, seconds, packet => {
      _ = player.offer(packet)
      player.take_block().0
    })
  }
}

fn main() -> u8 {
  args = Env.args()
  if args.size == 1 and args[0].to_int() is some(seconds) and 1 <= seconds <= 86_400 {
    time_links(seconds)
    return 0
  }

  Log.line("usage: bench SECONDS, up to a day")
  2
}
