test "each musician gets the package's delay and their own guarantee" {
  for feed, recorded in perform(20, loss: 0.0) {
    expect recorded.measured_delay() == earpiece.delay
    expect recorded.bits.all(bits => bits >= musicians[feed].guaranteed_bits * block_size)
  }
}

test "a belt pack finds a sender that has been restarted" {
  var receiver = Receiver(0), packet = [u8(0); 40]
  for turns in [10, turns_per_second + 1] {
    var sender = Sender(40, [4])
    for _ in 0..turns {
      sender.encode([[1000; block_size]], edit packet)
      _ = play(edit receiver, packet[..])
    }

    expect receiver.missed == 0
  }
}

test "a belt pack doesn't follow a link that has fallen behind" {
  var sender = Sender(40, [4]), receiver = Receiver(0)
  var packets = List.filled(2 * turns_per_second, [u8(0); 40])
  for edit packet in packets { sender.encode([[1000; block_size]], edit packet) }
  for packet in packets[..10] { _ = play(edit receiver, packet[..]) }

  // The link stalls for a fifth of a second, and then carries on from where it was.
  for _ in 0..turns_per_second / 5 { _ = play(edit receiver, none) }
  for packet in packets[10..] { expect play(edit receiver, packet[..]) == [0; block_size] }
}
