# earpiece
A Stet package that sends several musicians' earpiece feeds over one link. Each feed is split into
four bands by short integer filters, and each band is coded as differences with a step that adjusts
itself. A packet holds 32 samples of every feed, and shares its bits among feeds and bands by recent
need.

**A plain link's delay is always 56 samples,** or 1.17 ms at 48 kHz: 32 to fill a block and 24 in the
filters. A protected link adds a fixed cushion, to ride out lost, late and shuffled packets.
Your sound cards and your link add their own.

## Using it
Add it to a program with `stet add PATH/TO/earpiece church/earpiece`.

```stet
import church/earpiece { Block, Receiver, Sender }

fn main() {
  // At the desk: packets of 96 bytes, for three feeds that get at least 6, 4 and 4 bits a sample.
  var sender = Sender(96, [6, 4, 4]), packet = [u8(0); 96]

  // In the first singer's belt pack.
  var receiver = Receiver(0)

  for _ in 0..3 {
    // A block is 32 samples of 16 bits. Use clip on a mix whose sum may be too loud.
    blocks: [Block; 3] = [[1000; 32], [0; 32], [earpiece.clip(90_000); 32]]
    sender.encode(blocks, edit packet)

    // Play one block in every turn. If no packet has come, just call conceal.
    block = receiver.decode(packet) catch _ { receiver.conceal() }
    Console.print("{block[31]}")
  }
}
```

- **Sizing a link.** A packet needs 7 bytes, and for each feed 5 more, plus 4 for each guaranteed
  bit. Anything beyond that goes where it's needed. At 48 kHz there are 1,500 packets a second, so
  96 bytes make 1.15 Mbit/s. A link has up to 255 feeds, with guarantees from 3 to 15 bits. A stereo
  mix is two feeds. Give 5 bits or more to a feed that may be harsh and at full scale (see Limits).
- **Muting.** `sender.set_active(feed, false)` fades a feed out, and `true` fades it back in. A
  whole fade takes eight packets (5.3 ms), and a change of mind turns it round where it is. A muted
  feed keeps its bits for its fade and one packet more, and then lends them to the others.
  `is_active` gives what was last set, at once.
- **Turns.** The first packet that a receiver plays fixes the turn of every later one. It refuses a
  packet that's `:late` or `:early`, and you can offer one that's a few turns early again in its
  turn. To ride out jitter, protect the link. Both ends need the same sample clock.
- **Restarting.** A belt pack has to be told of a new sender, whose packets just look late or early.
  See Keeping the sound on.

The packet's format is at the top of codec/packets.stet.

## Handing over a solo
A quiet mix beside loud ones gets only its guarantee. `sender.set_guarantee(feed, bits)` changes one
before any packet, on a plain or a protected link. Belt packs need no restart, and no word of it.
**Lower the last soloist first, and then raise the next,** so that the guarantees always fit.

```stet
import church/earpiece { Sender }

fn main() {
  // Feed 0 has the first song's solo.
  var sender = Sender(80, [7, 3, 4]), packet = [u8(0); 80]
  sender.encode([[100; 32], [100; 32], [30_000; 32]], edit packet)

  // Feed 1 has the next. The other way round, the first call would be refused.
  sender.set_guarantee(0, 3)
  sender.set_guarantee(1, 7)

  sender.encode([[100; 32], [100; 32], [30_000; 32]], edit packet)
  Console.print("{sender.bits_sent(0)} {sender.bits_sent(1)}")  // 96 224
}
```

- `bits_guaranteed` gives the new guarantee at once, and it applies from the next turn. If a feed is
  set several times before then, the last value that was accepted counts.
- A muted feed can be set, ready for the next song. That doesn't bring it back or move its fade.
- A change that's refused changes nothing. It fails with `:bad_guarantee(feed)` if it isn't from 3 to
  15, or else with `:packet_too_small(needed)` if the guarantees wouldn't fit together.
- Muting a feed makes no room for another's guarantee, since it can be brought back at any time.
  Lower it as well.

## Protecting a link
On a plain link, each packet that's lost or late is a click. A protected link has a **cushion** of 1
to 8 turns, which is how long a packet may take to catch up. It also has a **repair** of 0 to 3, and
no more than the cushion, which is how many earlier turns each packet carries again. Its belt packs
need a `Player`, since a `Receiver` refuses its packets as damaged. A player plays plain links too.

```stet
import church/earpiece { Player, Sender }

fn main() {
  // This has the sound of a plain link of (200 - 8) / 2 = 96 bytes.
  var sender = Sender.protected(200, [6, 4, 4], cushion: 2, repair: 1), packet = [u8(0); 200]
  var player = Player(0)

  for turn in 0..6 {
    sender.encode([[1000; 32], [0; 32], [0; 32]], edit packet)

    // Offer packets as they come, in any order and number. Here, one is lost.
    if turn != 2 { _ = player.offer(packet) catch _ {} }

    // Take one block in every turn. It's marked as arrived, repaired or concealed.
    (block, mark) = player.take_block()
    Console.print("{block[31]} {mark}")
  }
}
```

**Choosing a repair.** Take the longest run of lost packets that you want to hide. To keep a plain
link's sound, multiply its size by the repair plus 1, and add 8. For one of 96 bytes:

| Repair | Bytes | Mbit/s | A click, if 1% are lost at random |
|-|-|-|-|
| 0 | 104 | 1.25 | 15 times a second |
| 1 | 200 | 2.40 | every 7 seconds |
| 2 | 296 | 3.55 | every 11 minutes |
| 3 | 392 | 4.70 | every 19 hours |

Those rates are worked out, and a real radio loses packets in bursts. So count the concealed blocks
in a rehearsal. If you keep the size as it is, repair costs clarity, but never a guarantee.

**Choosing a cushion.** Take the repair, add the most turns that a packet comes late (rounded up), and
add 1 for the clocks. Each turn costs 32 samples, or 0.67 ms. `sender.delay()` gives the total, and so
does `player.delay()` once it has accepted a packet.

| Cushion | 1 | 2 | 3 | 4 | 5 | 6 | 7 | 8 |
|-|-|-|-|-|-|-|-|-|
| Delay in samples | 88 | 120 | 152 | 184 | 216 | 248 | 280 | 312 |
| In ms | 1.83 | 2.50 | 3.17 | 3.83 | 4.50 | 5.17 | 5.83 | 6.50 |

**Trimming the clock.** A player never skips or repeats a turn, so its host has to keep pace with the
desk. This rule is for clocks that are up to 100 parts in a million (ppm) apart either way, which is a
turn in every 7 seconds. hosts/pacing.stet follows it.

`offer` answers with how many blocks will come before the packet's own. Count `:early(n)` as an answer
of n, `:late(n)` as one of -n, and any other refusal as no answer. A second is 1,500 blocks taken,
counted from the last start or restart, and the first has no trim. At the end of each, set the next
one's trim from its highest answer. **A trim is from the clock's own rate, and replaces the last.**

| The second's highest answer | The next second's trim |
|-|-|
| Above the cushion | 200 ppm faster |
| The cushion | None |
| The cushion less 1 | 200 ppm slower |
| From 0 to the cushion less 2, or there was no answer | 100 ppm slower for a fast clock, or else none |
| Under 0, so the link has fallen behind | 100 ppm faster for a slow clock, or else none |

A clock counts as fast if it has ever been slowed since the belt pack was switched on, and as slow if
it has only been sped up. The rule keeps pace for as long as each second has a packet that's on time.
Without those, a belt pack can't tell its own drift from the link's lateness:
- It rides out a dropout of four seconds, and a longer one unless its clock is fast and hasn't yet
  been slowed. Then it may need a new run (see below).
- It doesn't follow a link that has fallen behind, since the lag would stay in the singer's ears. Mend
  the link, and then begin a new run. A slow clock that doesn't count as one still drifts towards it.
- If every packet stays late by no more than the cushion, it may take on that lag while that lasts.

A protected packet's format is at the top of codec/bundles.stet.

## Keeping the sound on
A belt pack can't tell a desk that has stopped and started from a link that has fallen behind, and
mustn't guess. So the desk sends the number of its **run** beside each packet. An **arrival** is 4
bytes of run, the packet, and 4 bytes of CRC-32 over both, as in hosts/arrivals.stet.

**The desk's rule: in a run, one sender encodes once for every turn. If it can't, begin a new run.**
hosts/desks.stet keeps it.
- **To begin a run,** add 1 to a number that's stored through power cuts, and wait until it's saved
  before sending. Do that for each new sender, as after a power cut.
- **After missing up to 1,500 turns in a row,** encode a block of silence on every feed for each, and
  throw those packets away. Then encode the next real block. Count turns by the sound card's clock.
- **After missing more, or losing count,** do that for just four turns, which clears out the old
  sound, and begin a new run with the same sender.

Its limit is that the stored number must never go back or wrap. If it's lost, as with a new desk,
switch every belt pack off and on. Silence also takes time to encode, which holds up the first packets
after a gap: by 0.6% of its length with eight feeds, and about 16% on the largest link.

**Restarting a belt pack.** It keeps the highest run that it has seen, from 0 when it's switched on.
For each arrival:
1. If it has no packet or its CRC-32 is wrong, drop it. A packet's own checksum doesn't cover the run.
2. If its run is lower, drop it. **An old sender's packets can land after a restart, and it's your job
   to keep them out.** One that got in first would fix the turns, and shut out the new sender.
3. If its run is higher, keep that run, and call `restart` on the receiver or the player.
4. Decode or offer its packet.

**Catching up.** The first packet after a start or a restart fixes the turns. If it was held up, the
sound is that much later than `delay()` says, or every later packet is refused as `:early`.
- **A player.** If a packet's answer is more than twice the cushion, and the last second's highest was
  too, restart the player and offer that packet again at once. Count answers and seconds as in Trimming
  the clock, even on a plain link. Lower answers are left to the trim, which takes a turn of lag out
  in 7 seconds or less, and loses no block.
- **A receiver.** If a packet is `:early` and `receiver.missed` is 1,500 or more, restart the receiver
  and decode that packet again at once.

Never restart because of silence or late packets: if the link has fallen behind, its lag would stay in
the singer's ears. A belt pack doesn't ask for a new run either. If one has been left silent, begin a
new run at the desk, or switch that belt pack off and on.

hosts/receiver_packs.stet hosts a receiver this way, and hosts/player_packs.stet a player.

A player's `restart` also forgets the cushion, the repair and all that's held. Without it, a new
sender's packets are taken for the old one's, unless its cushion or repair differs. It's also your job
to keep out a second desk, and any packet that's 22 seconds or more out of turn, since packet numbers
have only 16 bits. The demo's link has neither.

## The demo and the benchmark
    stet build demo/main.stet -o tmp/demo && tmp/demo
    stet build bench/main.stet -o tmp/bench && tmp/bench 60

The demo sends four mixes of a made-up band, and prints each one's delay, bits and noise. It then
compares a plain and a protected link on a radio that loses and shuffles packets. Last, it shows what
drifting clocks, a power cut, missed turns, a held-up start and a damaged arrival cost a singer.

The benchmark times 60 seconds of sound on both kinds of link. On one core of a Xeon server, eight
feeds took about 4 µs to send and 0.2 µs each to play, or 0.3 µs with a repair of 1, out of the 667 µs
that a packet lasts.

## Limits
These are the worst cases that have been measured, with one feed alone at exactly its guarantee.
They aren't bounds.

**Coarse codes can change a sample's sign,** though nothing wraps. This is the loudest that a sample
which went in at a rail has been heard with the wrong sign, with no loss:

| Sound | 3 bits | 4 bits | 5 bits or more |
|-|-|-|-|
| Overdriven tones at every whole pitch from 20 Hz, and square waves | never | never | never |
| Overdriven noise | 13,581 (1 in 77,000 has the wrong sign) | never | never |
| Noise that's always at a rail (96 million samples) | 20,530 (1 in 10,000) | never | never |
| A sound that was searched for, at up to 8 bits | the other rail | 7,617 | never |

**A lost packet clicks,** with no limit but full scale. This is the loudest that's been heard, as a
multiple of the sound's peak, for peaks from 100 to 10,000:

| Sound | With losses, at any bits | With none, at 3 bits | At 4 bits | At 5 bits or more |
|-|-|-|-|-|
| Pure tones | 2.4 | 1.4 | 1.2 | 1.1 |
| Overdriven tones and square waves | 3.6 | 1.8 | 1.5 | 1.3 |
| Noise that's always at its peak | 4.1 | 2.2 | 1.7 | 1.4 |

Mutes and unmutes, tried at 3 to 6 bits, have stayed within the figures for no loss.

## What's proved
The laws about several calls are in proved.stet and proved_repairs.stet, and call the real functions.
The proofs leave three things to your program:
- **Keeping time.** They count turns, and know nothing of clocks. If the first packet after a start or
  a restart was held up, all the sound is that much later until you catch up. Of the rules for hosts,
  only what's under The demo's hosts is proved.
- **Keeping out other senders.** A packet doesn't say who sent it. Another desk's can be played in
  place of your own, unless its cushion or repair differs.
- **Keeping out packets that are 22 seconds (33,000 turns) or more out of turn.** Packet numbers wrap,
  so one of those can be played in the wrong turn. From 21.85 seconds, a refusal can also say `:early`
  for a late packet, or the reverse.

**Packets**
- A link is accepted exactly when it's within the limits above and its guarantees fit together.
- The bits that a packet gives out always fit in it. Whatever the sound, a feed gets at least its
  guarantee while it's active, while it fades out, and in one packet more. Otherwise it gets none.
- A feed only gets spare bits if one of its bands needs its last bit as much as any band needs
  another. That's proved of the step that shares them out. How a need is measured, and that `encode`
  gives out all the spare bits by that step, are only tested.
- A receiver reads back the very setup and codes that the sender made from its feed's faded block.
  Both ends' predictors follow those codes by the same rule.

**Fades**
- Through any mutes and unmutes, what's coded is each sample times a level that moves by a 256th
  before each sample, towards full if the feed is active and towards silence if it's muted. A
  sender's first packet starts at that end, with no fade.
- What's coded is never louder than what was put in. How loud it's heard is only tested.
- Setting a feed to what it already is changes nothing.

**Changing a guarantee, on either kind of link**
- A change is accepted exactly when it's from 3 to 15 bits and all the guarantees still fit, muted
  feeds' included. A refusal names the feed if the value is out of range, and otherwise gives the
  smallest packet that would do.
- The new guarantee is reported at once. The last one that was accepted applies from the next turn.
- A change that's refused, or that sets the value a feed already has, leaves the sender as it was.
- Any other alters that one guarantee and nothing else in the sender. So no change moves a fade, skips
  a turn, spoils a repair or gets a packet refused. How a feed sounds across a change is only tested,
  apart from what's said under Delay.

**Turns**
- A receiver plays a packet exactly when it has the right checksum, holds that receiver's feed, and
  is in its turn. Any turn will do for a new or restarted receiver.
- Once it has started, each block that it gives out takes one turn. A refused packet changes nothing,
  and `restart` forgets the turn and nothing else.
- A refusal that says `:early` or `:late` is right about which, and by how many turns.
- A new or restarted receiver can join any feed of a plain link at any time. It then plays every
  packet that arrives in its turn, through any losses, mutes and restarts of its own.

**Protected links**
- A protected link is accepted exactly when its feeds, cushion and repair are in range and every turn
  that a packet carries has room for the guarantees. A refusal for size gives the smallest that would do.
- What's said above of bits and fades holds for each packet's own turn. A packet also carries exact
  copies of the `repair` turns before it, except any before the first. No receiver plays it.
- Both ends report a delay of 56 samples, and 32 for each turn of cushion.
- A player refuses a packet for the first of these that applies, and otherwise accepts it: damaged, no
  such feed, another cushion or repair, early or late, a repeat. A refused packet changes nothing.
- However a sender's packets are lost, repeated or shuffled, the first that a new or restarted player
  is offered fixes every block's turn. It accepts just the packets that have 0 to 31 blocks before
  their own and aren't repeats, and answers with that count.
- A block is decoded from its own turn, as a receiver would, if any accepted packet carried that turn.
  Otherwise it's concealed. Its mark says whether it arrived, was repaired or was concealed.
- `restart` leaves a player as a new one, apart from the sound that's dying away.

**Delay, on a plain link**
- The filters give back any sound exactly, 24 samples later, for as long as they run.
- So do `encode` and `decode` together, for a soft feed (between -800 and 800) that's guaranteed 15
  bits and is never muted or changed, if its receiver plays every packet from the first. The other
  feeds may be loud, muted or changed.
- Other sound may lose detail. What's heard is the faded sound of 24 samples before, give or take 16
  times the worst coding error in any band of the last three turns, if all three arrived. That holds
  through any mutes, changes, losses and restarts of the receiver.
- The size of that error isn't proved, and for noisy sound at 3 to 5 bits, 16 times it can be more
  than the sound itself. So there, both the delay and the clarity are only tested.

**Healing, on a plain link**
- Whatever a receiver has lost or played before, from the 14th packet in a row that it plays (under
  10 ms), its sound is within 16 of what it would have been, out of 32,767.
- From the 14th turn in a row that's lost, or in which its muted feed has no bits, its sound is
  within 16 of silence.

**Safety**
- `clip` and the last step of the merge give the nearest 16-bit sample, and no sum on the way
  overflows. That a difference beyond a band's codes gets the nearest one is only tested.
- `encode`, `decode`, `conceal`, `offer`, `take_block`, `set_active`, `set_guarantee`, `restart` and
  `clip` never allocate.
- No sound and no packet can make either end panic.

**The demo's hosts**
- Within a run, no arrival makes either belt pack move its turns later. A trim can, as said above.
- In a model of the clocks that goes a second at a time, a belt pack that starts at the cushion never
  drifts a third of a turn beyond the range that gives that answer, and never restarts. The clocks may
  wander up to 100 ppm apart, and each second has a packet that's on time. Counting the seconds, finding
  their highest answers, and that no block is lost, are only tested.
- Making up for missed turns, following a new run, catching up and trimming never allocate. Making a
  new sender does.

## What's only tested
- With the demo's hosts, every packet that's on time is played after a power cut, a restart or missed
  turns. A damaged arrival or an old sender's is as good as lost. After a held-up first packet, the
  sound is back in about a second.
- What trimming does in a dropout of up to 30 seconds, and on a link whose packets are all late.
- The packets and the sound that's heard match a slow model of the codec (tests/codec_model.tests), on
  up to 255 feeds or 400 packets, through mutes, losses, damage, late joins and restarts. That
  covers the choice of modes and steps, the sums that turn a difference into a code and back, how a
  feed's bits are split among its bands, and which refusals say `:damaged` or `:no_such_feed`. They
  match through changes of guarantee too, on up to 9 feeds and 60 packets.
- A protected link's turns and reported bits are those of the smaller plain link, through mutes and
  changes of guarantee.
- A player's sound is a receiver's on that plain link, a cushion later, with just the concealed turns
  lost. So it has that delay, and heals in the same way. Its answers, marks and sound match a slow
  model (tests/protection_model.tests), through strays, forged packets and restarts.
- A cushion that's chosen as above hides every run of losses that the repair spans, with clocks up to
  100 ppm apart that are trimmed as above, for up to ten minutes. On one clock, a turn less does too.
- Loud or coarsely coded feeds also match what was sent best at a delay of 24 samples.
- At any bits, a sample that's coded past a rail is heard as that rail. Overdriven tones and square
  waves keep their sign at the rails from 3 bits up, and the tests' noise at the rails from 4.
- A receiver plays packets that give its feed just 1 or 2 bits a sample, as older senders' can.
- What's heard of a mute or an unmute has no click, on soft tones at 15 bits and two louder ones at 6.
- Healing is closer than the proof says. 10 ms after a loss, the sound is within 2.
- A loss is still a click, which on pure tones has stayed under three times the tone's peak.
  test/every_pitch.stet tries each whole pitch from 20 Hz up, with a sample of bits, losses, and
  peaks from 100 to 10,000. On the faintest tones, rounding alone can pass that. So can harsher
  sound (see Limits).
- The checksum catches a packet that's cut short or has a flipped bit, on either kind of link.

All the test sounds are synthetic. Nobody has yet listened to it on a stage, or trimmed a real clock
by its answers.

## What's checked at run time
Passing a sender a feed that it doesn't have, the wrong number of blocks or a buffer of the wrong
size is the caller's bug, and panics.
