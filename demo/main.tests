test "each musician gets the package's delay and their own guarantee" {
  for feed, recorded in perform(20, loss: 0.0) {
    expect recorded.measured_delay() == earpiece.delay
    expect recorded.bits.all(bits => bits >= musicians[feed].guaranteed_bits * block_size)
  }
}

test "on the same radio, a protected link plays the turns that a plain one conceals" {
  (plain, protected) = (broadcast(plain_sender(), 150), broadcast(protected_sender(), 150))
  for feed in 0..musicians.size {
    expect plain.takes[feed].measured_delay() == 56
    expect protected.takes[feed].measured_delay() == 184
    expect plain.marks[feed].has(:concealed) and not protected.marks[feed].has(:concealed)
  }
}
