test "each musician gets the package's delay and their own guarantee" {
  for feed, recorded in perform(20, loss: 0.0) {
    expect recorded.measured_delay() == earpiece.delay
    expect recorded.bits.all(bits => bits >= musicians[feed].guaranteed_bits * block_size)
  }
}

// A new sender's packets.
fn send(turns: Size) -> List<[u8; 40]> {
  var sender = Sender(40, [4]), packets = List.filled(turns, [u8(0); 40])
  for edit packet in packets { sender.encode([[1000; block_size]], edit packet) }
  packets
}

test "a belt pack finds a sender that has been restarted, and leaves the old one" {
  var pack = BeltPack(0)
  packets = send(11)
  for run in 0..2 {
    for packet in packets[..10] {
      _ = pack.play(Arrival { run, packet })
      expect pack.receiver.missed == 0
    }
  }

  _ = pack.play(Arrival { run: 0, packet: packets[10] })
  expect pack.receiver.missed == 1
}

test "a belt pack doesn't follow a link that has fallen behind" {
  var pack = BeltPack(0)
  packets = send(2 * turns_per_second)
  for packet in packets[..10] { _ = pack.play(Arrival { run: 0, packet }) }

  // The link stalls for a fifth of a second, and then carries on from where it was.
  for _ in 0..turns_per_second / 5 { _ = pack.play(none) }
  for packet in packets[10..] {
    expect pack.play(Arrival { run: 0, packet }) == [0; block_size]
  }
}

test "a belt pack whose first packet was held up catches up after a second" {
  var pack = BeltPack(0)
  packets = send(turns_per_second + 6)
  _ = pack.play(Arrival { run: 0, packet: packets[0] })
  for turn, packet in packets[5..] {
    expect pack.receiver.missed == turn
    _ = pack.play(Arrival { run: 0, packet })
  }

  expect pack.receiver.missed == 0
}

test "on the same radio, a protected link plays the turns that a plain one conceals" {
  (plain, protected) = (broadcast(plain_sender(), 150), broadcast(protected_sender(), 150))
  for feed in 0..musicians.size {
    expect plain[feed].measured_delay() == 56 and protected[feed].measured_delay() == 152
    expect plain[feed].marks.has(:concealed) and not protected[feed].marks.has(:concealed)
  }
}
