// Times both ends of a link, on as many seconds of sound as the argument says.
import earpiece { Block, Receiver, Sender, block_size }
import random

const turns_per_second = 48_000 / block_size

// The sound goes round in a loop of this many turns.
const loop_turns = 64

fn noise(edit rng: random.Rng) -> Block {
  peak = 1 << rng.between(4, 14)
  var block = [i16(0); block_size]
  for edit sample in block { sample = i16(rng.between(-peak, peak)) }
  block
}

fn time_link(feeds: Size, seconds: Int) {
  var rng = random.new(1)
  sound = List.filled_by(loop_turns, _ => List.filled_by(feeds, _ => noise(edit rng)))
  var sender = Sender(32 * feeds, List.filled(feeds, 4)), receiver = Receiver(feeds - 1)
  var packets = List.filled(loop_turns, List.filled(sender.packet_size, u8(0)))
  var sending = 0s, receiving = 0s, checksum = 0
  rounds = (seconds * turns_per_second).ceil_div(loop_turns)
  for _ in 0..rounds {
    start = Clock.monotonic()
    for turn, blocks in sound { sender.encode(blocks, edit packets[turn]) }
    middle = Clock.monotonic()
    for packet in packets { checksum += receiver.decode(packet)[0] }
    sending += middle - start
    receiving += Clock.monotonic() - middle
  }

  send_ns = 1000 * sending.micros() / (rounds * loop_turns)
  play_ns = 1000 * receiving.micros() / (rounds * loop_turns)
  Console.print(
    "feeds {feeds}: {send_ns} ns to send, {play_ns} ns to play one (checksum {checksum})"
  )
}

fn main() -> u8 {
  args = Env.args()
  if args.size == 1 and args[0].to_int() is some(seconds) and 1 <= seconds <= 86_400 {
    for feeds in [1, 8, 32, earpiece.max_feeds] { time_link(feeds, seconds) }
    return 0
  }

  Log.line("usage: bench SECONDS, up to a day")
  2
}
