// A player's turns, marks and sound. In turn t, packet t is made and offered, and block t is taken.
import earpiece { Mark, OfferRefusal, Player, Receiver, Sender }
import ./links
import ./sounds
import ./tapes { Tape, hear, losing }

fn send_ramp(take sender: Sender, turns: Size) -> List<List<u8>> {
  tapes.send(sender, [sounds.in_blocks(sounds.ramp(turns))])
}

fn send(turns: Size, cushion: Int = 2) -> List<List<u8>> {
  send_ramp(Sender.protected(152, [15], cushion, repair: 1), turns)
}

// A player, and all the blocks that have been taken from it.
data Ear { player: Player = Player(0), heard: List<Int> = [], marks: List<Mark> = [] }

fn Ear.take_blocks(edit self, count: Size) {
  for _ in 0..count {
    (block, mark) = @player.take_block()
    @heard.append(sounds.joined([block]))
    @marks.push(mark)
  }
}

// Takes a turn for each packet. Those that aren't lost have to get the answer.
fn Ear.play(edit self, packets: [List<u8>], answer: Int, lost: [Int] = []) {
  for turn, packet in packets {
    if not lost.has(turn) { expect @player.offer(packet) == answer }
    @take_blocks(1)
  }
}

fn Ear.marked(self, mark: Mark) -> List<Int> {
  List.filled_by(@marks.size, block => block).filter(block => @marks[block] == mark)
}

// What a receiver hears of the ramp on the plain link that has the same sound.
fn plain_sound(turns: Size, lost: [Int]) -> List<Int> {
  hear(0, losing(send_ramp(Sender(72, [15]), turns), turn => lost.has(turn)))
}

test "with no loss, every block arrives a cushion later" {
  var ear = Ear {}
  expect ear.player.delay() is none
  for packet in send(80) {
    ear.play([packet], answer: 2)
    expect ear.player.delay() == 120
  }

  expect ear.marked(:concealed) == [0, 1] and ear.marked(:repaired) == []
  expect ear.heard == sounds.delayed(sounds.ramp(80), 88)
}

test "single losses are repaired, and can't be heard" {
  var ear = Ear {}
  ear.play(send(40), answer: 2, lost: [10, 20])
  expect ear.marked(:concealed) == [0, 1] and ear.marked(:repaired) == [12, 22]
  expect ear.heard == sounds.delayed(sounds.ramp(40), 88)
}

test "a loss that's beyond repair sounds as it would on a plain link" {
  var ear = Ear {}
  ear.play(send(40), answer: 2, lost: [10, 11])
  expect ear.marked(:concealed) == [0, 1, 12] and ear.marked(:repaired) == [13]
  expect ear.heard == sounds.delayed(plain_sound(40, lost: [10]), 64)
}

test "a packet that's held up arrives, is then a repeat, and is then late" {
  packets = send(40)
  var ear = Ear {}
  ear.play(packets[..12], answer: 2, lost: [10])
  expect ear.player.offer(packets[12]) == 2
  expect ear.player.offer(packets[10]) == 0
  expect ear.player.offer(packets[10]) fails :repeat
  ear.take_blocks(1)
  expect ear.player.offer(packets[10]) fails :late(1)
  ear.play(packets[13..], answer: 2)
  expect ear.marked(:concealed) == [0, 1] and ear.marked(:repaired) == []
  expect ear.heard == sounds.delayed(sounds.ramp(40), 88)
}

test "a player holds 32 turns, and a refused packet repairs nothing" {
  packets = send(131)
  var ear = Ear {}
  expect ear.player.offer(packets[100]) == 2
  expect ear.player.offer(packets[130]) fails :early(32)
  expect ear.player.offer(packets[129]) == 31
  expect ear.player.offer(packets[97]) fails :late(1)
  ear.take_blocks(each(33, 100))
  expect ear.marked(:repaired) == [1, 30] and ear.marked(:arrived) == [2, 31]
}

test "a packet that comes just in time doesn't bring back a turn that has gone" {
  packets = send(11)
  var ear = Ear {}
  expect ear.player.offer(packets[10]) == 2
  expect ear.player.offer(packets[8]) == 0
  ear.take_blocks(70)
  expect ear.marked(:repaired) == [1] and ear.marked(:arrived) == [0, 2]
}

test "another link is refused until a restart, which forgets all that's held" {
  var ear = Ear {}
  ear.play(send(10), answer: 2)
  packet = send(1, cushion: 3)[0]
  expect ear.player.offer(packet) fails :another_link
  ear.player.restart()
  expect ear.player.delay() is none
  expect ear.player.offer(packet) == 3
  expect ear.player.delay() == 152
  ear.take_blocks(3)
  expect ear.marked(:concealed) == [0, 1, 10, 11, 12]

  dying = plain_sound(13, lost: [8, 9, 10])
  expect ear.heard == sounds.delayed(dying, 64)
  ear.take_blocks(40)
  expect ear.marks[13..] == [Mark.arrived] + List.filled(39, Mark.concealed)
}

test "a damaged packet or a missing feed is refused, and fixes nothing" {
  packet = send(1, cushion: 3)[0]
  var player = Player(each(0, 1)), receiver = Receiver(0)
  expect receiver.decode(packet) fails :damaged
  for bit in 0..8 * packet.size {
    for bytes in [links.with_bit_flipped(packet, bit), copy packet[..bit / 8]] {
      expect player.offer(bytes) fails :damaged
      expect receiver.decode(bytes) fails :damaged
    }
  }

  if player.feed() == 1 { expect player.offer(packet) fails :no_such_feed }
  expect player.delay() is none
  expect player.take_block() == ([0; 32], :concealed)
}

test "a link with no feeds can be made, and nobody can play it" {
  expect Sender.protected(21, [], cushion: 2, repair: 1) fails :packet_too_small(22)
  var plain = Sender(7, []), protected = Sender.protected(22, [], cushion: 2, repair: 1)
  var plain_packet = [u8(0); 7], protected_packet = [u8(0); 22]
  plain.encode([], edit plain_packet)
  protected.encode([], edit protected_packet)

  var player = Player(0), receiver = Receiver(0)
  expect player.offer(plain_packet) fails :no_such_feed
  expect player.offer(protected_packet) fails :no_such_feed
  expect player.delay() is none
  expect receiver.decode(plain_packet) fails :no_such_feed
  expect receiver.decode(protected_packet) fails :damaged
}

// Sends a soft tone and loud noise, and mutes the tone before packet 10.
fn send_with_mute(take sender: Sender) -> List<List<u8>> {
  var tape = Tape(sender, sounds.soft_tone_and_noise(40))
  for turn in 0..40 {
    tape.sender.set_active(0, turn < 10)
    tape.send_next()
    expect tape.bits[turn] == if turn <= 18 { [128, 128] } else { [0, 256] }
  }

  tape.packets
}

test "a mute sounds as on a plain link, though every other packet is lost" {
  feed = each(0, 1)
  packets = send_with_mute(Sender.protected(107, [4, 4], cushion: 2, repair: 1))
  var ear = Ear { player: Player(feed) }
  ear.play(packets, answer: 2, lost: List.filled_by(20, n => 2 * n + 1))
  expect ear.heard == sounds.delayed(hear(feed, send_with_mute(Sender(49, [4, 4]))), 64)
}

test "a player plays a plain link as a receiver does" {
  feed = each(0, 1)
  packets = send_with_mute(Sender(49, [4, 4]))
  var ear = Ear { player: Player(feed) }
  ear.play(packets, answer: 0)
  expect ear.player.delay() == 56 and ear.heard == hear(feed, packets)
}

expect "{OfferRefusal.early(32)}" == "the packet is 32 turns early"
expect "{OfferRefusal.late(1)}" == "the packet is 1 turn late"
expect "{OfferRefusal.no_such_feed}" == "the link doesn't have this feed"
