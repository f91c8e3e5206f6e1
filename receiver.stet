// A receiving end for a plain link, which plays each packet at once or not at all.
part of earpiece

// Why a packet wasn't played. An early or a late one says by how many packets.
pub type Refusal = damaged | no_such_feed | early(Size) | late(Size)

Refusal is Shown {
  fn text(self) -> Text {
    match self {
      :damaged => "the packet is damaged"
      :no_such_feed => "the link doesn't have this feed"
      :early(count) => "the packet is {count.with_noun("turn", "turns")} early"
      :late(count) => "the packet is {count.with_noun("turn", "turns")} late"
    }
  }
}

// The receiving end of one feed. Each block that it gives out is one turn, whether it comes from
// `decode` or from `conceal`. The first packet that it plays fixes the turn of every later one, so
// nothing that the link does can change the delay. It refuses a protected link's packets as
// damaged, since it would run ahead of that link's Players.
pub type Receiver {
  pub readonly feed: Size,

  // The number of the packet whose turn is next, or none before the first.
  pub readonly due: u16? = none,

  // The turns in a row that have had no packet. It stops counting after about a month.
  pub readonly missed: u32 = 0,
  predictor: Predictor = Predictor(),
  merger: Merger = Merger(),
}

// A receiver can join at any time, and learns the rest of the link from its packets.
pub fn Receiver.new(feed: Size) -> Receiver {
  claim result.feed == feed and result.due is none

  Receiver { feed }
}

// Returns this turn's block from its packet. A packet that's refused changes nothing, so try
// another one or call `conceal`.
pub simd fn Receiver.decode(edit self, packet: [u8]) -> Block fails Refusal {
  claim never allocates
  claim never frees
  claim terminates
  claim if fails { identical(self, old self) }

  // A packet is only played in its own turn, and takes exactly one.
  claim if succeeds { old @due is none or old @due == packet.le16(0) }
  claim if succeeds { packet.le16(0) is some(number) and @due == number +% 1 }

  // A whole packet is always played when its turn comes.
  claim succeeds
    == (packets.is_sealed(packet)
      and packets.has_feed(packet, @feed)
      and (old @due is none or old @due == packet.le16(0)))
  claim @feed == old @feed
  claim if succeeds { @missed == 0 and @did_play(old self, packet, result) }

  // A host can rely on these to tell a packet whose turn is to come from one whose turn has gone.
  claim if fails :early(count) {
    1 <= count < 32_768 and @due is some(due) and packet.le16(0) == due +% u16.wrap(count)
  }

  claim if fails :late(count) {
    1 <= count <= 32_768 and @due is some(due) and packet.le16(0) == due -% u16.wrap(count)
  }

  opened = packets.open(packet) else fail :damaged
  if @feed >= opened.feeds { fail :no_such_feed }
  if @due is some(due) and opened.number != due {
    ahead = Int(i16.wrap(opened.number -% due))
    fail if ahead > 0 { Refusal.early(ahead) } else { Refusal.late(-ahead) }
  }

  codes = opened.codes(@feed) else fail :damaged
  @play(opened.number, opened.setup(@feed), codes)
}

inline fn Receiver.play(edit self, number: u16, setup: Setup, codes: Codes) -> Block {
  @due = number +% 1
  @missed = 0
  @merger.merge(@predictor.decode(setup, codes))
}

// Returns a block for a turn that has no packet. The sound dies away instead of stopping dead.
pub fn Receiver.conceal(edit self) -> Block {
  claim never allocates
  claim never frees
  claim terminates
  claim if old @due is some(due) { @due == due +% 1 } else { @due is none }
  claim @feed == old @feed and @missed == min(old @missed + 1, u32.max_value())

  // It sounds like a packet that has nothing in it.
  claim @did_play(old self, [], result)

  proof packets.nothing_reads_as_zeros(@feed)
  if @due is some(due) { @due = due +% 1 }
  @missed = @missed.saturating_add(1)
  @merger.merge(@predictor.coast())
}

// Lets the next packet fix the turns anew, as is needed after the sender has been restarted. If
// that packet is late, so is all the sound from then on. So don't call this because of silence.
pub fn Receiver.restart(edit self) {
  claim never allocates
  claim never frees
  claim identical(self, Receiver { ..old self, due: none })

  @due = none
}
