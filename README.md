# earpiece
A Stet package that sends several musicians' earpiece feeds over one link. Each feed is split into
four bands by short integer filters, and each band is coded as differences with a step that adjusts
itself. A packet holds 32 samples of every feed, and shares its bits among feeds and bands by recent
need.

**The delay is always 56 samples,** or 1.17 ms at 48 kHz: 32 to fill a block and 24 in the filters.
Your sound cards and your link add their own.

## Using it
Add it to a program with `stet add PATH/TO/earpiece church/earpiece`.

```stet
import church/earpiece { Block, Receiver, Sender }

fn main() {
  // At the desk: packets of 96 bytes, for three feeds that get at least 6, 4 and 4 bits a sample.
  var sender = Sender(96, [6, 4, 4]), packet = [u8(0); 96]

  // In the first singer's belt pack.
  var receiver = Receiver(0)

  for _ in 0..3 {
    // A block is 32 samples of 16 bits. Use clip on a mix whose sum may be too loud.
    blocks: [Block; 3] = [[1000; 32], [0; 32], [earpiece.clip(90_000); 32]]
    sender.encode(blocks, edit packet)

    // Play one block in every turn. If no packet has come, just call conceal.
    block = receiver.decode(packet) catch _ { receiver.conceal() }
    Console.print("{block[31]}")
  }
}
```

- **Sizing a link.** A packet needs 7 bytes, and for each feed 5 more, plus 4 for each guaranteed
  bit. Anything beyond that goes where it's needed. At 48 kHz there are 1,500 packets a second, so
  96 bytes make 1.15 Mbit/s. A link has up to 255 feeds, with guarantees from 3 to 15 bits. A stereo
  mix is two feeds. Give 5 bits or more to a feed that may be harsh and at full scale (see Limits).
- **Muting.** `sender.set_active(feed, false)` fades a feed out, and `true` fades it back in. A
  whole fade takes eight packets (5.3 ms), and a change of mind turns it round where it is. A muted
  feed keeps its bits for its fade and one packet more, and then lends them to the others.
  `is_active` gives what was last set, at once.
- **Turns.** The first packet that a receiver plays fixes the turn of every later one. It refuses a
  packet that's `:late` or `:early`, and you can offer one that's a few turns early again in its
  turn. To ride out jitter, hold the first packet back for a turn or two. Both ends need the same
  sample clock.
- **Restarting.** When the sender has been restarted, call `receiver.restart()`. Your program has to
  send that news itself, since a new sender's packets just look late or early, by up to 22 seconds.
  Don't restart because of silence or late packets: if the link has fallen behind, its lag would
  stay in the singer's ears. `BeltPack.play` in demo/main.stet shows a safe way.

The packet's format is at the top of codec/packets.stet.

## The demo and the benchmark
    stet build demo/main.stet -o tmp/demo && tmp/demo
    stet build bench/main.stet -o tmp/bench && tmp/bench 60

The demo sends four mixes of a made-up band, and prints each one's delay, bits and noise. The
benchmark times 60 seconds of sound. On one core of a Xeon server, eight feeds took about 4 µs to
send and 0.2 µs each to play, out of the 667 µs that a packet lasts.

## Limits
These are the worst cases that have been measured, with one feed alone at exactly its guarantee.
They aren't bounds.

**Coarse codes can change a sample's sign,** though nothing wraps. This is the loudest that a sample
which went in at a rail has been heard with the wrong sign, with no loss:

| Sound | 3 bits | 4 bits | 5 bits or more |
|-|-|-|-|
| Overdriven tones at every whole pitch from 20 Hz, and square waves | never | never | never |
| Overdriven noise | 13,581 (1 in 77,000 has the wrong sign) | never | never |
| Noise that's always at a rail (96 million samples) | 20,530 (1 in 10,000) | never | never |
| A sound that was searched for, at up to 8 bits | the other rail | 7,617 | never |

**A lost packet clicks,** with no limit but full scale. This is the loudest that's been heard, as a
multiple of the sound's peak, for peaks from 100 to 10,000:

| Sound | With losses, at any bits | With none, at 3 bits | At 4 bits | At 5 bits or more |
|-|-|-|-|-|
| Pure tones | 2.4 | 1.4 | 1.2 | 1.1 |
| Overdriven tones and square waves | 3.6 | 1.8 | 1.5 | 1.3 |
| Noise that's always at its peak | 4.1 | 2.2 | 1.7 | 1.4 |

Mutes and unmutes, tried at 3 to 6 bits, have stayed within the figures for no loss.

## What's proved
The laws about several calls are in proved.stet, and call the real `encode` and `decode`.

**Packets**
- A link is accepted exactly when it's within the limits above and its guarantees fit together.
- The bits that a packet gives out always fit in it. Whatever the sound, a feed gets at least its
  guarantee while it's active, while it fades out, and in one packet more. Otherwise it gets none.
- A feed only gets spare bits if one of its bands needs its last bit as much as any band needs
  another. How a need is measured is only tested.
- A receiver reads back the very setup and codes that the sender made from its feed's faded block.
  Both ends' predictors follow those codes by the same rule.

**Fades**
- Through any mutes and unmutes, what's coded is each sample times a level that moves by a 256th
  before each sample, towards full if the feed is active and towards silence if it's muted. A
  sender's first packet starts at that end, with no fade.
- What's coded is never louder than what was put in. How loud it's heard is only tested.
- Setting a feed to what it already is changes nothing.

**Turns**
- A receiver plays a packet exactly when it has the right checksum, holds that receiver's feed, and
  is in its turn. Any turn will do for a new or restarted receiver.
- Once it has started, each block that it gives out takes one turn. A refused packet changes nothing,
  and `restart` forgets the turn and nothing else.
- A refusal that says `:early` or `:late` is right about which, and by how many turns, as far as
  16-bit packet numbers can tell.
- A new or restarted receiver can join any of a sender's feeds at any time. It then plays every packet
  that arrives in its turn, through any losses, mutes and restarts of its own.

**Delay**
- The filters give back any sound exactly, 24 samples later, for as long as they run.
- So do `encode` and `decode` together, for a feed that's guaranteed 15 bits, is never muted, stays
  between -800 and 800 and loses no packet, however loud the other feeds are.
- Other sound may lose detail. If its bands were decoded to within some error in three turns running,
  each sample of the third is within 16 times that error of the one that was sent 24 samples before,
  at the level that it had then. That holds before, during and after a fade, and after any losses and
  restarts of the receiver. How small that error is, is only tested.
- These take each packet to arrive in the turn that it's sent, or not at all. However late the first
  packet is that a new or restarted receiver plays, all of its sound is that much later.

**Healing**
- Whatever a receiver has lost or played before, from the 14th packet in a row that it plays (under
  10 ms), its sound is within 16 of what it would have been, out of 32,767.
- From the 14th turn in a row that's lost, or in which its muted feed has no bits, its sound is
  within 16 of silence.

**Safety**
- `clip` and the last step of the merge give the nearest 16-bit sample, and no sum on the way
  overflows. That a difference beyond a band's codes gets the nearest one is only tested.
- `encode`, `decode`, `conceal`, `set_active`, `restart` and `clip` never allocate.
- No sound and no packet can make either end panic.

## What's only tested
- The packets and the sound that's heard match a plain version of the codec (tests/plain.tests), on
  up to 255 feeds or 400 packets, through mutes, losses, damage, late joins and restarts. That
  covers the choice of modes and steps, the sums that turn a difference into a code and back, how a
  feed's bits are split among its bands, and which refusals say `:damaged` or `:no_such_feed`.
- Loud or coarsely coded feeds also match what was sent best at a delay of 24 samples.
- At any bits, a sample that's coded past a rail is heard as that rail. Overdriven tones and square
  waves keep their sign at the rails from 3 bits up, and the tests' noise at the rails from 4.
- A receiver plays packets that give its feed just 1 or 2 bits a sample, as older senders' can.
- What's heard of a mute or an unmute has no click, on soft tones at 15 bits and two louder ones at 6.
- Healing is closer than the proof says. 10 ms after a loss, the sound is within 2.
- A loss is still a click, which on pure tones has stayed under three times the tone's peak.
  test/every_pitch.stet tries each whole pitch from 20 Hz up, with a sample of bits, losses, and
  peaks from 100 to 10,000. On the faintest tones, rounding alone can pass that. So can harsher
  sound (see Limits).
- The checksum catches a packet that's cut short or has a flipped bit.

All the test sounds are synthetic. Nobody has yet listened to it on a stage.

## What's checked at run time
Passing a sender a feed that it doesn't have, the wrong number of blocks or a buffer of the wrong
size is the caller's bug, and panics.
