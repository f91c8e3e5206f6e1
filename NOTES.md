# Notes

## Rules that must always hold
1. Every singer hears their mix the same exact number of samples late, and that never changes.
   It's the same before, during and after a fade. Once a player's turns are fixed, no loss, repair,
   repeat or order of arrival changes it.
2. Every packet is exactly the size that was chosen for the link, and every feed fits inside it.
3. A feed has its guaranteed bits while it's active and until it has faded out, however loud the
   others are. Repair never takes them.
4. Sound that's too loud is clipped. It never wraps around into a crack in someone's ear. A sign
   that's changed by coarse codes isn't a wrap.
5. A lost packet heals by itself, and the mix is soon as if nothing had been lost.
6. Nothing is allocated while sound is running.
7. No sound and no packet, however damaged, crashes either end.
8. A mute or an unmute fades, and never makes what's coded louder than what was put in.
9. A player plays a turn as if nothing was lost whenever it accepted any packet that carries it in
   time, and never plays it in another turn. Packet numbers have 16 bits, so it's the host's job to
   keep from it any packet that's 22 seconds or more out of turn, and to restart it for a new sender.
10. A change of guarantee that's refused, or that sets the value a feed already has, leaves every
    later packet as it would have been.
11. A change of guarantee never interrupts anyone's sound.
12. For a host that follows README.md, clocks up to 100 ppm apart cost no block on a protected link,
    while each second has a packet that's on time.
13. For such a host, no power cut, missed turn, held-up first packet or damaged arrival silences a
    singer for more than two seconds, once whole packets are coming on time.
14. Getting the sound back never adds lag, and allocates nothing.

## Other rules
- Samples are 16-bit, and the coder is tuned for 48 kHz.
- A silent feed is active until it's muted, so a singer's first note never waits for bits.
- A guarantee counts only the bits of a feed's samples. Its 5 bytes of setup are extra, and are sent
  even while it's muted.
- A sender refuses a guarantee below 3 bits, but a receiver plays packets that have fewer.
- One more guaranteed bit needn't make every sound clearer.
- Spare bits go to the loudest differences, and favor the bands below 12 kHz. So a quiet feed beside
  loud ones gets just its guarantee. No feed gets more than 15 bits a sample.
- A band's need rises at once, and falls by about 1.5 dB in each packet.
- Each packet gives every band its first step, which then adjusts itself from sample to sample. It
  can grow in a band of 3 bits or more, and shrink in one of 2 or 3. At 1 bit it stays as it is.
- Each feed has a level from 0 to 256. Before each sample, it moves one towards 256 if the feed is
  active, and one towards 0 if it's muted. What's coded is the sample times the level, divided by 256
  and rounded towards zero. Setting a feed to what it already is changes nothing.
- In a sender's first packet, an active feed starts at 256. A muted one starts at 0, and has no bits.
- A muted feed keeps its guarantee, and shares in the spare bits, in each packet of its fade and in
  one more. A feed that's brought back has its guarantee in the very next packet.
- The click of a lost packet has no limit but full scale. README.md says how loud it has been.
- A receiver is silent before its first packet, and dies away to silence when packets stop.
- Packets that stay out of turn are refused until the host restarts the receiver. The demo does that
  when it's told of a new sender, or after a second of early packets, which shortens the delay. It
  stays silent for as long as packets are late.
- A packet doesn't say which run of the sender made it. The host sends that, and keeps out an old
  sender's packets and a second desk's. The desk's count of runs has to outlast a power cut.
- Packet numbers wrap after 65,536, so one that's half of that or more ahead counts as late. One
  that's more than half of it late counts as early, and one that's all of it late (44 s) is played.

### Changing a guarantee
- One feed's guarantee can be set before any packet, on either kind of link. It's reported at once,
  and the last value that was accepted applies from the next turn, even in the middle of a fade. The
  earlier turns that a packet carries stay as they were sent.
- A value outside 3 to 15 is refused first, with the feed and the range.
- A change is also refused if the guarantees would no longer fit in a turn, since that would break
  rule 2 or 3. The refusal gives the smallest packet that would do. No other feed is lowered for it.
- A muted feed's guarantee counts towards that, since the feed can be brought back at any time.
  Setting it doesn't bring the feed back or move its fade.

### Protected links
- A cushion is 1 to 8 turns, and a repair is 0 to 3 packets and no more than the cushion. They're
  checked after the feeds and before the size. A plain link counts as cushion 0 and repair 0.
- A packet carries its own turn and the `repair` turns before it, but none from before the sender's
  first. The sound and the reported bits are a plain link's of (size - 8) / (repair + 1) bytes,
  rounded down. The delay is 56 samples, and 32 for each turn of cushion.
- A receiver refuses a protected packet as damaged. A player takes both kinds.
- The first packet that a player accepts fixes the turns, the cushion and the repair, and its block
  comes after `cushion` others. A restart forgets those and all that's held, and the sound dies away.
- A player accepts a packet that has 0 to 31 blocks before its own, and answers with that count.
  Otherwise it says the first of: damaged, no such feed, another link, early or late, a repeat. A
  refused packet changes nothing.
- To a player, a packet with a right checksum is still damaged if any feed of any turn doesn't fit,
  or its turns aren't in a row or have different numbers of feeds. A receiver only looks as far as
  its own feed.
- Only a different cushion or repair makes a packet another link's. Its size and feeds may differ.
- A block has arrived if its own packet was accepted, or else is repaired if an accepted packet
  carried it, or else is concealed. It sounds as a receiver's would with just the concealed turns lost.
- If two packets disagree about a turn, a player plays the turn's own, or else the first it accepted.
