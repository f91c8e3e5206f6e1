test "each musician gets the package's delay and their own guarantee" {
  for feed, recorded in perform(20, loss: 0.0) {
    expect recorded.measured_delay() == earpiece.delay
    expect recorded.bits.all(bits => bits >= musicians[feed].guaranteed_bits * block_size)
  }
}

test "a belt pack finds a sender that has been restarted" {
  var receiver = Receiver(0), packet = [u8(0); 40]
  for turns in [10, turns_per_second + 1] {
    var sender = Sender(40, [4])
    for _ in 0..turns {
      sender.encode([[1000; block_size]], edit packet)
      _ = play(edit receiver, packet[..])
    }

    expect receiver.missed == 0
  }
}
