import earpiece { Sender, block_size }
import ../tests/links
import ../tests/sounds
import ./desks { Desk, Flash }

fn new_sender() -> Sender { Sender(40, [4]) }

// The desk's next arrivals of a steady sound, after it has missed so many turns.
fn send(edit desk: Desk, turns: Size, sample: i16 = 1000, missed: Size = 0) -> List<List<u8>> {
  first = (desk.next_turn else 0) + missed
  List.filled_by(turns, turn => {
    desk.encode(first + turn, [[sample; block_size]])
    copy desk.arrival
  })
}

// Takes a turn for each arrival, and expects it to be played.
fn ReceiverPack.play_all(edit self, sent: [List<u8>]) {
  for arrival in sent {
    _ = @play(arrival)
    expect @receiver.missed == 0
  }
}

test "a belt pack finds a sender that has been restarted, and leaves the old one" {
  var desk = Desk(new_sender(), Flash.blank()), pack = ReceiverPack(0)
  sent = send(edit desk, 11)
  pack.play_all(sent[..10])
  desk.restart(new_sender())
  pack.play_all(send(edit desk, 10))

  _ = pack.play(sent[10])
  expect pack.receiver.missed == 1
}

test "a belt pack doesn't follow a link that has fallen behind" {
  var desk = Desk(new_sender(), Flash.blank()), pack = ReceiverPack(0)
  sent = send(edit desk, 2 * turns_per_second)
  pack.play_all(sent[..10])

  // The link stalls for a fifth of a second, and then carries on from where it was.
  for _ in 0..turns_per_second / 5 { _ = pack.play([]) }
  for arrival in sent[10..] { expect pack.play(arrival) == [0; block_size] }
}

test "a belt pack whose first packet was held up catches up after a second" {
  var desk = Desk(new_sender(), Flash.blank()), pack = ReceiverPack(0)
  sent = send(edit desk, turns_per_second + 6)
  _ = pack.play(sent[0])
  for turn, arrival in sent[5..] {
    expect pack.receiver.missed == turn
    _ = pack.play(arrival)
  }

  expect pack.receiver.missed == 0
}

// Takes a turn, and expects it to be concealed.
fn ReceiverPack.refuse(edit self, landed: [u8]) {
  missed = @receiver.missed
  _ = @play(landed)
  expect @receiver.missed == missed + 1
}

test "the sound comes back after each power cut, and an arrival from before it costs one block" {
  var desk = Desk(new_sender(), Flash.blank()), pack = ReceiverPack(0)
  for _ in 0..each(0, 1) {
    pack.play_all(send(edit desk, 1500))
    desk.restart(new_sender())
  }

  has_stray = each(false, true)
  pack.play_all(send(edit desk, 1500))
  for _ in 0..2 {
    stray = desk.arrival
    desk.restart(new_sender())
    for _ in 0..15_000 { pack.refuse([]) }
    for turn, arrival in send(edit desk, 3000) {
      if has_stray and turn == 10 { pack.refuse(stray) } else { pack.play_all([arrival]) }
    }
  }
}

// A stray is any earlier arrival that the link delivers now, whether or not it was lost then.
type Event = turn | lost_turn | restart | power_cut | stray(u8)

test "whatever has happened at the desk, every arrival that's on time is played" (
  events: List<Event>,
) {
  var desk = Desk(new_sender(), Flash.blank()), pack = ReceiverPack(0), sent = List<List<u8>>()
  for event in events {
    match event {
      :turn | :stray(_) => {
        sent += send(edit desk, 1)
        pack.play_all(sent.last_items(1))
        if event is :stray(pick) {
          pack.refuse(sent[Int(pick) % sent.size])
          sent += send(edit desk, 1)
        }
      }
      :lost_turn => {
        sent += send(edit desk, 1)
        pack.refuse([])
      }
      :restart | :power_cut => desk.restart(new_sender())
    }
  }
}

test "any one flipped bit costs one block, and a restarted sender is still found" {
  set_time_limit(120s)
  var desk = Desk(new_sender(), Flash.blank()), pack = ReceiverPack(0)
  sent = send(edit desk, 4501)
  desk.restart(new_sender())
  restarted = send(edit desk, 3000)

  pack.play_all(sent[..1500])
  for bit in 0..8 * sent[1500].size {
    var struck = copy pack
    _ = struck.play(links.with_bit_flipped(sent[1500], bit))
    struck.play_all(sent[1501..])
    struck.play_all(restarted)
  }
}

// Plays arrivals of a steady 500, and expects just the filters' delay of silence before the sound.
fn ReceiverPack.expect_clean_start(edit self, sent: [List<u8>]) {
  heard = sounds.joined(sent.map(arrival => @play(arrival)))
  expect heard == sounds.delayed(List.filled(32 * sent.size, 500), 24)
}

test "the sound is back at once after missed turns, in the same run or a new one" {
  (missed, run, number) = each((1500, 1, 1600), (1501, 2, 104))
  var desk = Desk(Sender(72, [15]), Flash.blank()), pack = ReceiverPack(0)
  pack.play_all(send(edit desk, 100, sample: 500))
  for _ in 0..missed { pack.refuse([]) }

  sent = send(edit desk, 100, sample: 500, missed: missed)
  expect sent[0].le32(0) == u32(run) and sent[0].le16(4) == u16(number)
  pack.expect_clean_start(sent)
}

test "a receiver is silent on a protected link, and finds a plain one that follows it" {
  var desk = Desk(Sender.protected(152, [15], cushion: 2, repair: 1), Flash.blank())
  var pack = ReceiverPack(0)
  for arrival in send(edit desk, 3000, sample: 500) { expect pack.play(arrival) == [0; block_size] }

  desk.restart(Sender(72, [15]))
  pack.expect_clean_start(send(edit desk, 100, sample: 500))
}
