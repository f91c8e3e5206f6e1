# earpiece
This Stet package sends each singer their own earpiece mix, over one shared radio link, with very
little lag. It splits each mix into four frequency bands, codes each band as differences, and packs
all the mixes into small packets of one fixed size. Each mix is guaranteed some bits, and the spare
ones go where they've lately been needed.

The package adds a fixed delay of 56 samples, or 1.17 ms at 48 kHz: 32 to fill a packet and 24 in its
filters. Protecting the link adds more, and your sound cards and your radio add their own.

## The words
| Word | What it means |
|-|-|
| Feed | One channel of sound for one singer. A stereo mix is two feeds. |
| Block | 32 samples of one feed, of 16 bits each. |
| Turn | The time that a block lasts. At 48 kHz, there are 1,500 turns in a second. |
| Packet | What a `Sender` makes in each turn, from one block of every feed. |
| Guarantee | The fewest bits for each sample that a feed gets, however loud the others are. |
| Host | A program that calls this package. It runs the sound card, the clock and the radio. |
| Desk | The host that sends, with a `Sender`. |
| Belt pack | The host that plays one feed, with a `Receiver` or a `Player`. |
| Plain link | A link on which each packet is played in the turn when it's due, or not at all. |
| Protected link | A link that has a cushion, and may have a repair. |
| Cushion | How many turns a belt pack waits for a late packet. |
| Repair | How many earlier turns each packet carries again, in case their own were lost. |
| Conceal | To fill a turn that has no packet, by letting the sound die away. |
| Rail | The highest or the lowest sample, 32,767 or -32,768. Louder sound is clipped to it. |

## Sending and playing
In your program's folder, add the package with `stet add PATH/TO/earpiece church/earpiece`. Then put
this in src/main.stet, and run it with `stet run`.

```stet
import church/earpiece { Block, Receiver, Sender }

fn main() {
  // At the desk: packets of 96 bytes, for three feeds that get at least 6, 4 and 4 bits a sample.
  var sender = Sender(96, [6, 4, 4]), packet = [u8(0); 96]

  // In the first singer's belt pack.
  var receiver = Receiver(0)

  for _ in 0..3 {
    // A block is 32 samples of 16 bits. Use clip on a mix whose sum may be too loud.
    blocks: [Block; 3] = [[1000; 32], [0; 32], [earpiece.clip(90_000); 32]]
    sender.encode(blocks, edit packet)

    // Play one block in every turn. If no packet has come, just call conceal.
    block = receiver.decode(packet) catch _ { receiver.conceal() }
    Console.print("{block[31]}")
  }
}
```

It prints the last sample of each block that the first singer hears. The coding loses a little detail.

```text
1003
1000
1000
```

**Sizing a link.** A link has up to 255 feeds, with guarantees from 3 to 15 bits. A packet needs 7
bytes, and for each feed 5 more, plus 4 for each guaranteed bit. Packets of 96 bytes make 1.15 Mbit/s.
Give 5 bits or more to a feed that may be harsh and at full scale (see Limits).

**Muting.** `sender.set_active(feed, false)` fades a feed out, and `true` fades it back in. A whole
fade takes eight packets (5.3 ms), and a change of mind turns it round where it is. A muted feed keeps
its bits for its fade and one packet more, and then lends them to the others. `is_active` gives what
was last set, at once.

**Handing over a solo.** A quiet feed beside loud ones gets only its guarantee.
`sender.set_guarantee(feed, bits)` changes that before any packet, on either kind of link, and belt
packs need no word of it. **Lower the last soloist first, and then raise the next,** so that the
guarantees always fit.
- `bits_guaranteed` gives the new guarantee at once. The last one that was accepted applies from the
  next turn, even during a fade.
- A change that's refused changes nothing. It fails with `:bad_guarantee(feed)` if it isn't from 3 to
  15, or else with `:packet_too_small(needed)` if the guarantees wouldn't fit together.
- A muted feed can be set, which doesn't bring it back or move its fade. Its guarantee still takes
  room, since it can be brought back at any time.

## Choosing a link
**Use a protected link for a radio that loses, holds up or shuffles packets, or if the two ends have
clocks of their own.** A plain link has the least delay, but each packet that's lost or late is a
click, and both ends need the same sample clock. So it suits a cable, or a radio that's as steady.

A `Receiver` plays only plain links, and refuses a protected packet as damaged. The first packet that
it plays fixes the turn of every later one. It refuses a packet that's `:late` or `:early`, and you can
give it an early one again in its turn.

A `Player` plays both kinds, and holds each packet until its turn. A protected link has a cushion of 1
to 8 turns, and a repair of 0 to 3 that's no more than the cushion.

```stet
import church/earpiece { Player, Sender }

fn main() {
  // This has the sound of a plain link of (200 - 8) / 2 = 96 bytes.
  var sender = Sender.protected(200, [6, 4, 4], cushion: 2, repair: 1), packet = [u8(0); 200]
  var player = Player(0)

  for turn in 0..6 {
    sender.encode([[1000; 32], [0; 32], [0; 32]], edit packet)

    // Offer packets as they come, in any order and number. Here, one is lost.
    if turn != 2 { _ = player.offer(packet) catch _ {} }

    // Take one block in every turn. It's marked as arrived, repaired or concealed.
    (block, mark) = player.take_block()
    Console.print("{block[31]} {mark}")
  }
}
```

The first two blocks are the cushion, and the lost packet isn't heard.

```text
0 concealed
0 concealed
1000 arrived
1000 arrived
1000 repaired
1000 arrived
```

**Choosing a repair.** Take the most lost packets in a row that you want to hide. To keep a plain
link's sound, multiply its size by the repair plus 1, and add 8. For one of 96 bytes:

| Repair | Bytes | Mbit/s | A click, if 1% are lost at random |
|-|-|-|-|
| 0 | 104 | 1.25 | 15 times a second |
| 1 | 200 | 2.40 | every 7 seconds |
| 2 | 296 | 3.55 | every 11 minutes |
| 3 | 392 | 4.70 | every 19 hours |

Those rates are worked out, and a real radio loses packets in bursts. So count the concealed blocks
in a rehearsal. If you keep the size as it is, repair costs clarity, but never a guarantee.

**Choosing a cushion.** Take the repair, add the most turns that a packet comes late (rounded up), and
add 1 for the clocks. Each turn adds 32 samples, or 0.67 ms, so the delay is from 88 samples (1.83 ms)
to 312 (6.50 ms). `sender.delay()` gives it, and so does `player.delay()` once it has accepted a packet.

The packets' formats are at the top of codec/packets.stet and codec/bundles.stet.

## Building a desk and a belt pack
The files in hosts/ keep the rules for hosts that follow. `stet add` leaves them out, so copy those that
you need, and change `import earpiece` in them to `import church/earpiece`.

| For | Copy arrivals.stet, timing.stet and | Then |
|-|-|-|
| A `Desk` | desks.stet | In each turn, call `encode`, and send its `arrival`. |
| A `PlayerPack`, for either link | player_packs.stet, runs.stet, pacing.stet, in_pace.stet | Call `offer` with whatever lands. In each turn, play `take_block`, and set the clock by `trim`. |
| A `ReceiverPack`, for a plain link | receiver_packs.stet, runs.stet | In each turn, call `play` with what has landed, if anything. |

Neither those files nor the proofs cover these three jobs, which are yours:
- **Replace the desk's made-up `Flash`** with storage that outlasts a power cut.
- **Keep out a second desk.** A packet doesn't say who sent it, so another desk's can be played in
  place of your own, unless its cushion or repair differs.
- **Keep out packets that are 22 seconds (33,000 turns) or more out of turn.** Packet numbers have only
  16 bits, so one of those can be played in the wrong turn. From 21.85 seconds, a refusal can also say
  `:early` for a late packet, or the reverse.

## The rules for hosts
A belt pack can't tell a desk that has stopped and started from a link that has fallen behind, and
mustn't guess. So the desk numbers each unbroken **run** of packets. In each turn it sends an
**arrival**, which is 4 bytes of run, the packet, and 4 bytes of CRC-32 over both.

### The desk
**In a run, one sender encodes once for every turn. If it can't, begin a new run.**
- To begin a run, add 1 to a number that's stored through power cuts, and wait until it's saved before
  sending. Do that for each new sender, as after a power cut.
- After missing up to 1,500 turns in a row, encode a block of silence on every feed for each, and throw
  those packets away. Then encode the next real block. Count turns by the sound card's clock.
- After missing more, or losing count, do that for just four turns, which clears out the old sound, and
  begin a new run with the same sender.

The stored number must never go back or wrap. If it's lost, as with a new desk, switch every belt pack
off and on. Silence takes time to encode, which holds up the first packets after a gap: by 0.6% of its
length with eight feeds, and about 16% on the largest link.

### Restarting a belt pack
A belt pack keeps the highest run that it has seen, from 0 when it's switched on. For each arrival:
1. If it has no packet or its CRC-32 is wrong, drop it. A packet's own checksum doesn't cover the run.
2. If its run is lower, drop it. An old sender's packet that got in first after a restart would fix the
   turns, and shut out the new sender.
3. If its run is higher, keep that run, and call `restart` on the receiver or the player. That forgets
   the turns, and a player's cushion, repair and all that it holds.
4. Decode or offer its packet.

Never restart because of silence or late packets: if the link has fallen behind, its lag would stay in
the singer's ears. A belt pack doesn't ask for a new run either. **To bring back a silent belt pack,**
mend the link, and then either begin a new run at the desk or switch that belt pack off and on.

### Trimming the clock
A player never skips or repeats a turn. So on a protected link, its host keeps pace with the desk by a
**trim**, which is a small change to the rate of its sample clock. This rule is for clocks that are up
to 100 parts in a million (ppm) apart either way, which is a turn in every 7 seconds.

`offer` **answers** with how many blocks will come before the packet's own. Count `:early(n)` as an
answer of n, `:late(n)` as one of -n, and any other refusal as no answer. A second is 1,500 blocks
taken, counted from the last start or restart, and the first has no trim. At the end of each, set the
next one's trim from its highest answer. **A trim is from the clock's own rate, and replaces the last.**

| The second's highest answer | The next second's trim |
|-|-|
| Above the cushion | 200 ppm faster |
| The cushion | None |
| The cushion less 1 | 200 ppm slower |
| From 0 to the cushion less 2, or there was no answer | 100 ppm slower for a fast clock, or else none |
| Under 0, so the link has fallen behind | 100 ppm faster for a slow clock, or else none |

A clock counts as fast if it has ever been slowed since the belt pack was switched on, and as slow if
it has only been sped up. The rule keeps pace for as long as each second has a packet that's on time.
Without those, a belt pack can't tell its own drift from the link's lateness:
- It rides out a dropout of four seconds, and a longer one unless its clock is fast and hasn't yet
  been slowed. Then it may be left silent.
- It doesn't follow a link that has fallen behind, and a fast clock can be left silent after five
  seconds or so of that. A slow clock that doesn't count as one still drifts towards such a link.
- If every packet stays late by no more than the cushion, it may take on that lag while that lasts.

### Catching up
If the first packet after a start or a restart was held up, the sound is that much later than `delay()`
says, or every later packet is refused as `:early`.
- **A player.** If a packet's answer is more than twice the cushion, and the last second's highest was
  too, restart the player and offer that packet again at once. Count answers and seconds as above, even
  on a plain link, whose cushion is 0. Lower answers are left to the trim, which takes a turn of lag out
  in 7 seconds or less, and loses no block.
- **A receiver.** If a packet is `:early` and `receiver.missed` is 1,500 or more, restart the receiver
  and decode that packet again at once.

## The demo and the benchmark
    stet build demo/main.stet -o tmp/demo && tmp/demo
    stet build bench/main.stet -o tmp/bench && tmp/bench 60

The demo sends four mixes of a made-up band, and prints each one's delay, bits and noise. It then
compares the two kinds of link on a poor radio, and shows what mishaps such as a power cut cost a
singer. test/demo_prints.txt has all that it prints.

The benchmark times 60 seconds of sound on both kinds of link. On one core of a Xeon server, eight
feeds took about 4 µs to send and 0.2 µs each to play, or 0.3 µs with a repair of 1, out of the 667 µs
that a turn lasts.

## Limits
These are the worst cases that have been measured, with one feed alone at exactly its guarantee.
They aren't bounds.

**Coarse codes can change a sample's sign,** though nothing wraps. This is the loudest that a sample
which went in at a rail has been heard with the wrong sign, with no loss:

| Sound | 3 bits | 4 bits | 5 bits or more |
|-|-|-|-|
| Overdriven tones at every whole pitch from 20 Hz, and square waves | never | never | never |
| Overdriven noise | 13,581 (1 in 77,000 has the wrong sign) | never | never |
| Noise that's always at a rail (96 million samples) | 20,530 (1 in 10,000) | never | never |
| A sound that was searched for, at up to 8 bits | the other rail | 7,617 | never |

**A lost packet clicks,** with no limit but full scale. This is the loudest that's been heard, as a
multiple of the sound's peak, for peaks from 100 to 10,000:

| Sound | With losses, at any bits | With none, at 3 bits | At 4 bits | At 5 bits or more |
|-|-|-|-|-|
| Pure tones | 2.4 | 1.4 | 1.2 | 1.1 |
| Overdriven tones and square waves | 3.6 | 1.8 | 1.5 | 1.3 |
| Noise that's always at its peak | 4.1 | 2.2 | 1.7 | 1.4 |

Mutes and unmutes, tried at 3 to 6 bits, have stayed within the figures for no loss.

## What's proved
The package's proofs count turns, and know nothing of clocks. Its laws about several calls are in
proved.stet and proved_repairs.stet.

**Sending**
- A link, or a change of guarantee, is accepted exactly when it's within the ranges and sizes above.
- A change alters that one guarantee, from the next turn, and nothing else. A refused change, or setting
  a guarantee or a mute to what it already is, alters nothing.
- Every packet fits its size. Whatever the sound, a feed gets at least its guarantee until a packet
  after it has faded out, and then gets none.
- The step that shares out spare bits gives them to a feed only if one of its bands needs its last bit
  as much as any band needs another.
- A fade moves a feed's level by a 256th before each sample, and a sender's first packet has no fade.
  What's coded is never louder than what was put in.
- A protected packet carries exact copies of the `repair` turns before it, except any before the first.

**Playing**
- A receiver plays a packet exactly when it's a plain one with a right checksum, holds its feed, and is
  in its turn. It reads back the very codes that the sender made, and follows them by the same rule.
- A new or restarted receiver can join at any time. It then plays every packet that arrives in its turn,
  through any losses, mutes and changes.
- A player refuses a packet for the first of these that applies, and otherwise accepts it: damaged, no
  such feed, another cushion or repair, late or more than 31 turns early, a repeat.
- However a sender's packets are lost, repeated or shuffled, a player decodes each block from its own
  turn if any accepted packet carried that, and otherwise conceals it. Its marks and answers are right,
  and it reports the same delay as the sender.
- A refused packet changes nothing, and `:early` or `:late` gives the right number of turns.

**Delay and healing, on a plain link**
- The filters give back any sound exactly, 24 samples later.
- So does the whole link, for a soft feed (between -800 and 800) that's guaranteed 15 bits and is never
  muted or changed, if its receiver plays every packet from the first.
- For other sound, what's heard is the faded sound of 24 samples before, give or take 16 times the
  worst coding error in any band of the last three turns, if all three arrived. The size of that error
  isn't proved, and for noisy sound at 3 to 5 bits, 16 times it can be more than the sound itself.
- After any losses, from the 14th packet in a row that a receiver plays (under 10 ms), its sound is
  within 16 of what it would have been, out of 32,767.
- From the 14th turn in a row that's lost, or has no bits for its feed, its sound is within 16 of silence.

**Safety**
- `clip` and the last step of the filters give the nearest 16-bit sample, and no sum overflows.
- `encode`, `decode`, `conceal`, `offer`, `take_block`, `set_active`, `set_guarantee`, `restart` and
  `clip` never allocate.
- No sound and no packet can make either end panic. A sender does panic if its caller names a feed that
  it doesn't have, or passes the wrong number of blocks or a buffer of the wrong size.

**The files in hosts/**
- Within a run, no arrival makes either belt pack move its turns later, though a trim can.
- With clocks that are worked out a second at a time, a belt pack that starts at the cushion never
  drifts a third of a turn beyond the range that gives that answer, and never restarts. The clocks may
  wander up to 100 ppm apart, and each second has a packet that's on time.
- Making up for missed turns, following a new run, catching up and trimming never allocate. Making a
  new sender or restarting a desk does.

## What's only tested
All the test sounds are synthetic, and the clocks are simulated. Nobody has yet listened to it on a
stage, or trimmed a real clock by its answers.

**The coding**
- The packets, refusals and sound match slow models in tests/, through mutes, losses, damage and
  restarts. That's on up to 255 feeds or 400 packets, or 9 feeds and 60 packets with changes of guarantee.
  It covers how needs are measured, how `encode` gives out the spare bits, and how each sample gets its code.
- A protected link has the bits and the sound of the smaller plain link, a cushion later, with just the
  concealed turns lost. So it has the delay that it reports, and heals in the same way.
- The checksum catches a packet that's cut short or has a flipped bit.
- A receiver plays packets that give its feed just 1 or 2 bits a sample, as older senders' can.

**How it sounds**
- Loud or coarsely coded feeds match what was sent best at a delay of 24 samples.
- A sample that's coded past a rail is heard as that rail. Overdriven tones and square waves keep their
  sign at the rails from 3 bits up, and the tests' noise from 4.
- A mute or an unmute has no click, on soft tones at 15 bits and two louder ones at 6.
- 10 ms after a loss, the sound has healed to within 2.
- The click of a loss stays under three times a pure tone's peak, at each whole pitch from 20 Hz up. On
  tones that are fainter than those in Limits, rounding alone can pass that.

**The files in hosts/**
- Every packet that's on time is played after a power cut, a restart or missed turns. A damaged arrival
  or an old sender's is as good as lost. After a held-up first packet, the sound is back in about a second.
- A cushion that's chosen as above hides any losses that the repair spans, for up to ten minutes on
  trimmed clocks that are up to 100 ppm apart. That covers counting the seconds and finding their highest
  answers. On one clock, a turn less does too.
- Trimming behaves as described in a dropout of up to 30 seconds, and on a link whose packets are all
  late. A belt pack that a dropout has left silent comes back in either of the two ways.
