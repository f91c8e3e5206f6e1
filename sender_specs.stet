// What a sender does to the sound, in the words of the claims. None of this runs.
part of earpiece

// Whether a feed has been muted for long enough that the next packet gives it no bits.
pub spec fn Sender.has_faded_out(self, feed: Size) -> Bool {
  require feed < @feed_count()

  @feeds[feed].fader.has_faded_out()
}

// The plain packet of a packet's own turn. On a plain link, that's all of it.
internal spec fn own_turn(packet: [u8]) -> [u8] { bundles.turn_in(packet, 0) }

spec fn Sender.turn_size(self) -> Int { @bundler?.turn_size else @packet_size }

// Whether the packet gives each feed the bits that are reported, and those are what it's owed.
spec fn Sender.did_share(self, last: Sender, packet: [u8]) -> Bool {
  @feed_count() == last.feed_count()
    and packets.overhead(@feed_count()) + @shares.sum(share => share.bytes()) <= packet.size
    and every feed in 0..@feed_count() {
      @is_active(feed) == last.is_active(feed)
        and 8 * packets.bytes_given(packet, feed) == @bits_sent(feed)
        and if last.has_faded_out(feed) {
          @bits_sent(feed) == 0
        } else {
          @bits_sent(feed) >= @bits_guaranteed(feed)
        }
    }
}

// How many earlier turns the next packet will carry.
internal spec fn Sender.turns_kept(self) -> Int { @bundler?.carried else 0 }

// The one that it will carry at this age.
internal spec fn Sender.kept(self, age: Int) -> [u8] {
  if @bundler is some(bundler) { bundler.kept(age) } else { [] }
}

// Whether the packet carries the turns that `last` had kept, and its newest are now kept.
internal spec fn Sender.did_bundle(self, last: Sender, packet: [u8]) -> Bool {
  if @bundler is some(now) and last.bundler is some(before) {
    now.did_bundle(before, packet)
  } else {
    bundles.carried_in(packet) == 0
  }
}

// Whether the packet holds a feed's block, faded, split and coded from where `last` left off.
internal spec fn Sender.did_send(
  self,
  last: Sender,
  feed: Size,
  block: Block,
  packet: [u8],
) -> Bool {
  require feed < @feeds.size, feed < last.feeds.size

  (now, before) = (@feeds[feed], last.feeds[feed])
  (setup, codes) = (packets.setup_in(packet, feed), packets.codes_in(packet, feed))
  now.fader.follows(before.fader)
    and now.splitter.did_split(before.splitter, before.fader.faded(block), now.bands)
    and setup == before.predictor.survey(now.bands).setup(setup.widths)
    and now.predictor.did_encode(before.predictor, setup, now.bands, codes)
}

// The smallest packet that this link could have, if one feed had another guarantee.
spec fn Sender.smallest_packet_with(self, feed: Size, bits: Int) -> Int {
  require feed < @feed_count()

  others = @shares.sum(share => share.guarantee) - @shares[feed].guarantee
  turn_size = 7 + 5 * @feed_count() + others + 4 * bits
  if @cushion() == 0 { turn_size } else { 8 + (@repair() + 1) * turn_size }
}

// Whether nothing has changed since `last`, except perhaps the guarantees.
spec fn Sender.carries_on_from(self, last: Sender) -> Bool {
  @packet_size == last.packet_size
    and @feeds == last.feeds
    and @number == last.number
    and identical(@bundler, last.bundler)
    and every feed in 0..@feed_count() { @shares[feed].carries_on_from(last.shares[feed]) }
}

// Whether nothing has changed since `last`, except perhaps whether the feed is active.
spec fn Feed.is_switched_from(self, last: Feed) -> Bool {
  var switched = last
  switched.fader.is_active = @fader.is_active
  self == switched
}

// The first half of sending, which comes before the bits are shared.
spec fn Feed.did_take(self, last: Feed, block: Block) -> Bool {
  opaque

  @fader.follows(last.fader)
    and @splitter.did_split(last.splitter, last.fader.faded(block), @bands)
    and @survey == last.predictor.survey(@bands)
    and @predictor == last.predictor
}

// The second half.
spec fn Feed.did_code(
  self,
  last: Feed,
  setup: differences.Setup,
  codes: differences.Codes,
) -> Bool {
  opaque

  setup == last.survey.setup(setup.widths)
    and @predictor.did_encode(last.predictor, setup, last.bands, codes)
    and self == Feed { ..last, predictor: @predictor }
}

// The parts of a sender that the laws in proved.stet speak of.
internal spec fn Sender.next_number(self) -> u16 { @number }

internal spec fn Sender.state_of(self, feed: Size) -> Feed {
  require feed < @feeds.size

  @feeds[feed]
}
