import earpiece { Sender, block_size }
import ./desks { Desk, Flash }
import ./player_packs { PlayerPack }
import ./receiver_packs { ReceiverPack }

type Damage = flipped(u8, u8) | cut(u8) | padded(u8) | filled(u8)

fn Damage.apply(self, edit bytes: List<u8>) {
  match self {
    :flipped(at, bits) => if not bytes.is_empty() { bytes[Int(at) % bytes.size] ^= bits }
    :cut(size) => bytes.truncate(size)
    :padded(byte) => bytes.push(byte)
    :filled(byte) => bytes[..].fill(byte)
  }
}

// Both kinds of belt pack have to do just what they would if the damaged arrival had been lost.
fn expect_as_if_lost(damages: [Damage], damaged_turn: Int) {
  var desk = Desk(Sender(40, [4]), Flash.blank())
  var pack = ReceiverPack(0), player_pack = PlayerPack(0), unharmed = ReceiverPack(0)
  for turn in 0..6 {
    desk.encode(turn, [[1000; block_size]])
    var landed = copy desk.arrival
    if turn == damaged_turn {
      for damage in damages { damage.apply(edit landed) }
    }

    block = if landed == desk.arrival { unharmed.play(landed) } else { unharmed.play([]) }
    _ = player_pack.offer(landed)
    expect pack.play(landed) == block and player_pack.take_block().0 == block
  }
}

test "a damaged arrival is as good as lost" (damages: List<Damage>, is_first: Bool) {
  expect_as_if_lost(damages, if is_first { 0 } else { 2 })
}

test "an arrival that's all zeros or all ones is as good as lost, whatever its size" {
  for size in 0..=48 {
    for byte in [u8(0), 255] {
      expect_as_if_lost([:cut(u8(size)), :filled(byte)], damaged_turn: 2)
    }
  }
}
