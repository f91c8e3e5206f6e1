# Notes

## Rules that must always hold
1. Every singer hears their mix the same exact number of samples late, and that never changes.
   It's the same before, during and after a fade. Once a player's turns are fixed, no loss, repair,
   repeat or order of arrival changes it.
2. Every packet is exactly the size that was chosen for the link, and every feed fits inside it.
3. A feed has its guaranteed bits while it's active and until it has faded out, however loud the
   others are. Repair never takes them.
4. Sound that's too loud is clipped. It never wraps around into a crack in someone's ear. A sign
   that's changed by coarse codes isn't a wrap.
5. A lost packet heals by itself, and the mix is soon as if nothing had been lost.
6. Nothing is allocated while sound is running, or to get it back.
7. No sound and no packet, however damaged, crashes either end.
8. A mute or an unmute fades, and never makes what's coded louder than what was put in.
9. A player plays a turn as if nothing was lost whenever it accepted any packet that carries it in
   time, and never plays it in another turn. That needs a host that follows README.md on restarts,
   other senders and wrapped packet numbers.
10. A change of guarantee that's refused, or that sets the value a feed already has, leaves every
    later packet as it would have been.
11. A change of guarantee never interrupts anyone's sound.
12. For a host that follows README.md, clocks up to 100 ppm apart cost no block on a protected link,
    while each second has a packet that's on time.
13. For such a host, no power cut, missed turn, held-up first packet or damaged arrival silences a
    singer for more than two seconds, once whole packets are coming on time. Getting the sound back
    never adds lag.

## Other rules
### Sending
- The coder is tuned for 48 kHz.
- A silent feed is active until it's muted, so a singer's first note never waits for bits.
- A feed that's muted before a sender's first packet has no bits in it. A muted feed's 5 bytes of
  setup are always sent.
- What's coded is the sample times a level from 0 to 256, divided by 256 and rounded towards zero.
- A feed that's brought back has its guarantee in the very next packet.
- One more guaranteed bit needn't make every sound clearer.
- Spare bits go to the loudest differences, and favor the bands below 12 kHz. No feed gets more than
  15 bits a sample.
- A band's need rises at once, and falls by about 1.5 dB in each packet.
- Each packet gives every band its first step, which then adjusts itself from sample to sample. It
  can grow in a band of 3 bits or more, and shrink in one of 2 or 3. At 1 bit it stays as it is.
- A protected link's cushion and repair are checked after its feeds and before its size. A plain link
  reports 0 for both.
- A protected link of any size has the sound and the bits of a plain one of (size - 8) / (repair + 1)
  bytes, rounded down.

### Playing
- A receiver is silent before its first packet.
- A packet that's 32,768 turns out of turn, either way, counts as late. One that's further ahead counts
  as late too, and one that's further behind counts as early, until the numbers wrap at 65,536.
- To a player, a packet with a right checksum is still damaged if any feed of any turn doesn't fit,
  or its turns aren't in a row or have different numbers of feeds. A receiver only looks as far as
  its own feed.
- The first packet that a player accepts fixes the turns, the cushion and the repair, and its block
  comes after `cushion` others.
- Only a different cushion or repair makes a packet another link's. Its size and feeds may differ.
- A block has arrived if its own packet was accepted, even if another had repaired it first.
- If two packets disagree about a turn, a player plays the turn's own, or else the first it accepted.
