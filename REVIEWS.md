# Reviews

## 2027-01-08, at c712894
There's one bug, in what README.md tells a host to do. I found none in the package's own answers.

### Bug: a host that trims its clock as README.md says gets clicks, or long silences
**Input.** `Sender.protected(296, [15], cushion: 1, repair: 1)` sends a steady 500 to `Player(0)` for
900,000 turns (10 minutes). Packets 50, 150, 250 and so on are lost, and none is held up, so that's
the cushion that "Choosing a cushion" gives. The belt pack's clock is 100 parts in a million (ppm)
fast, which is README.md's own figure. Packet t is offered at time t. The first block is taken at
time 0.5, and each next one 1 - (100 - trim) / 1,000,000 later.

The host follows "Trimming the clock". After every 1,500 turns, it compares that second's highest
answer with the cushion, and counts `:late` as below and `:early` as above. "Slow the clock a little"
and "leave the clock alone" can be read in two ways, so I tried both:

- **A.** The trim goes up by 20 if the answer is below, down by 20 if it's above, and otherwise stays.
- **B.** The trim is 200 if the answer is below, -200 if it's above, and otherwise 0.

**The right answer.** No block is concealed once the sound has started. Every loss is a single packet,
and README.md says that "a cushion that's chosen as above hides every run of losses that the repair
spans". It gives this trimming as the way to keep pace with the desk.

**What happened.** These are the blocks that were concealed, with 9,000 packets lost:

| Host | Cushion 1 | Cushion 2 | Cushion 8 |
|-|-|-|-|
| Either, with clocks that agree | 0 | 0 | 0 |
| A | 347,468, with 43 s of unbroken silence | 275,754, with 41 s | 17,632, with 12 s |
| B | 7,907, or 13 clicks a second | 0 | 0 |

At cushion 1, A also falls silent with steps of 1, 5, 50, 200 and 500, and with a clock that's 100 ppm
slow. B still conceals 5,470 blocks with a clock that's 20 ppm fast and a trim of 50. Cushion 3 and
repair 3, with three packets lost at a time, fail in the same ways.

### For the owner to decide
These follow the rules as they're written, but could hurt a singer.
1. **A second desk can take over a singer's ears.** One sender (152 bytes, `[15]`) sends a steady 100.
   Another (200 bytes, `[6, 4, 4]`), 5 turns ahead, sends 30,000 on feed 0. Both have cushion 2 and
   repair 1. A player joins the first, and is offered both in each turn. By block 8 it plays the other
   desk's loud mix, marked as arrived, and refuses its own desk's packets as repeats. README.md now
   says that the proofs leave this to the host. Is that enough, or should a packet name its desk?
2. **One first packet that's held up can silence a player for good.** Packet 0 is offered 24 turns
   (16 ms) late at cushion 8, or 30 late at cushion 2, and the packets from that turn on come on time.
   The player plays one block in the next minute, and refuses the rest as 32 turns early. README.md says
   that the answers will be above the cushion, but there are only refusals. A host that speeds up by
   100 ppm on those would take 160 s to lose 24 turns of lag. Should it restart, as the demo does for
   a receiver?

### What else I tried
- README.md's three examples, in a new project that added the package, and the demo and the benchmark.
- 10,030 random sessions against my own bookkeeping, with up to 255 feeds or 140,000 turns. They had
  mutes, accepted and refused changes, restarts, and packets that were lost, late, repeated, cut short,
  padded, joined or altered. Every answer and mark was right, and the turns and the sound were those
  of the smaller plain link.
- A change of guarantee before every packet, on tones from 20 Hz to 20 kHz beside loud noise. The worst
  error was within 4% of the tone's peak of that at a steady 3 bits. With mutes and 30% loss as well,
  the loudest click was 2.4 times the peak, as in README.md's Limits.
- 2.4 million overdriven tones at 3 bits, and square waves, pulses, and sudden starts and stops at 3 to
  5. None changed sign at a rail. Two overdriven tones at once, or a jump in pitch, did so rarely at
  3 bits (at worst 4,798, which is within the Limits) and never at 4 or 5.
- A soft tone after a loud burst, at 3 bits. It's never cut off, and is clean again within 30 ms.
- Stale packets. A player calls one that's 32,769 turns late early, and accepts one that's 65,505 late.
  NOTES.md has the first, and the owner has left the second to the host.

## 2027-01-08, at 952e5f7
This looked where the review above didn't. Its bug and its two questions are still open. There's one
more bug, in the belt pack that README.md tells a host to copy. I found none in the package's own answers.

### Bug: one damaged arrival can silence the demo's belt pack for good
**Input.** `Sender(40, [4])` sends a steady 1,000 to `BeltPack(0)` of demo/main.stet, one packet in each
turn, with run 0. Arrival 1,500 is damaged on the way: the lowest bit of its packet's byte 9 is flipped,
and so is one bit of the run beside it, which reads 4. The next 90,000 (a minute) are whole and on time.

**The right answer.** One block is concealed, and the rest are played, as they are when only the packet
is damaged. Rule 5 says that a lost packet heals by itself, and README.md calls `BeltPack.play` "a safe
way" to restart. Neither it nor the demo says that the run needs a checksum of its own.

**What happened.** None of the 90,000 was played, and the singer heard silence. Restarting the sender, as
run 1, didn't bring the sound back. It's the same if only the run is damaged. A link that drops damaged
arrivals whole never meets this.

### For the owner to decide
1. **If the desk misses one turn, every singer on a plain link loses their sound.** The desk skips one
   call of `encode`, as it would if its sound card dropped a block, and then carries on. The demo's belt
   pack played none of the next 90,000 packets, since each is one turn late. A player does the same once
   the gap passes its cushion (3 turns at cushion 2, or 9 at cushion 8). NOTES.md allows this, and
   README.md says not to restart for late packets, and to mend the link. But the link is sound, and no
   lag would come of restarting. Encoding a silent block for the missed turn avoids it. Should README.md
   tell the desk to do that?
2. **After a power cut at the desk, the demo's belt packs stay silent.** The desk is off for 10 seconds,
   and its count of runs starts again at 0. A belt pack that was on run 0 or 1 played nothing in the next
   minute. Should README.md say that the count has to survive a power cut?
3. **The old sender's last packet can undo a restart.** At cushion 3 and repair 1, packet 1,499 is held up,
   and lands just after `player.restart()`. The player accepts it, and refuses all of the new sender's
   next 90,000 packets as late. README.md leaves other senders to the host, but its advice on restarting a
   player doesn't mention packets that are still on their way, and no example shows how to keep them out.
4. **Raising a guarantee from 3 bits to 4 can lower clarity.** On the ticket's link (65 bytes, beside loud
   noise at 4 bits), a 1,750 Hz tone with a peak of 200 has 54 dB at 3 bits and 47 dB at 4, and is exact
   at 5. From 100 to 2,000 Hz, at five peaks from 100 to 3,000, 4 bits were worse for 22% of the tones, by
   up to 9 dB. In the worst cases no sample was off by more than 2, so I doubt that a singer would hear it.

### What else I tried
- The ticket's promise to links that are never changed. 300 random plain links, with mutes and losses, have
  the same packets and sound as at 2d7d00b and 28c6b09. The benchmark has the same checksums and runs the
  same number of instructions as at 2d7d00b. Those links also match in a development build and in
  JavaScript. I couldn't run an ARM build.
- 48,000 sounds of eight kinds, each at every size from 3 to 15 bits, a byte at a time. Without losses,
  tones and square waves stayed within README.md's Limits, which were measured only at whole bits.
- 150,000 tones at fractional pitches and any phase, each with all 63 patterns of loss that repeat every
  six packets. The loudest click was 2.4 times the peak, as in the Limits.
- A search for a wrong sign at a rail, from 4 to 5.75 bits. The worst was 4,670, at 4 bits, and there was
  none from 4.5.
- 600,000 sounds with losses, mutes and a sudden stop. Each was within 2 by 10 ms after a loss, exactly
  silent after a mute, and settled within 28 ms of the stop.
- Up to eight feeds with the same sound. Their bits in a packet differed by at most 24.
- 200,000 changes of guarantee on protected links, with the largest and smallest Ints among the values.
  Each was accepted or refused just as making that link would be, with the same message.
- Buffers of one repeated byte, up to 1,999 long, and the front of one protected packet on the rest of
  another. All were refused.
- A link with no feeds, one feed in 65,507 bytes, and 255 feeds at 15 bits with repair 3. The slowest took
  83 µs to send, out of 667.
