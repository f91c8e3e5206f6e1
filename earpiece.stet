// Sends several musicians' earpiece feeds over one link, in small packets of a fixed size.
//
// A Sender turns one block of every feed into one packet. Each musician's Receiver turns that back
// into a block of their own feed. Neither reads a clock or uses the network, which is left to the
// program that imports them.

pub module

must not panic

import ./codec/budget { Share }
import ./codec/differences { Predictor, Survey }
import ./codec/filters { Bands, Splitter }
import ./codec/packets

// The samples of each feed in one packet.
pub const block_size = filters.block_size

pub const max_feeds = packets.max_feeds
pub const max_bits = differences.max_width

pub type Block = filters.Block

pub type BadLink =
  | too_many_feeds
  | bad_guarantee(Size)     // The feed that has it.
  | packet_too_small(Size)  // The smallest size that would do.

BadLink is Shown {
  fn text(self) -> Text {
    match self {
      :too_many_feeds => "a link can't have more than {max_feeds} feeds"
      :bad_guarantee(feed) => "feed {feed}'s guarantee has to be from 1 to {max_bits} bits a sample"
      :packet_too_small(needed) => "these guarantees need a packet of at least {needed} bytes"
    }
  }
}

// Returns the nearest sample that fits in 16 bits. Use it on the sum of a mix.
pub fn clip(sample: Int) -> i16 { i16(sample.clamp(-32_768, 32_767)) }

// The sending end of a link. It can't be copied, since a copy would allocate.
pub unique type Sender {
  pub readonly packet_size: Size,
  feeds: List<Feed>,
  shares: List<Share>,
  number: u16 = 0,
} where feeds.size <= max_feeds, shares.size == feeds.size
  // The guarantees fit even if no feed is muted.
  claim packets.overhead(@feeds.size) + @shares.sum(share => share.guarantee) <= @packet_size

// The bands and the survey are of the block that's being sent.
data Feed {
  splitter: Splitter = Splitter(),
  predictor: Predictor = Predictor(),
  bands: Bands = [[0; 4]; 8],
  survey: Survey = Survey { modes: [0; 4], peaks: [0; 4] },
}

// Makes a link with a feed for each guarantee, all of them active. A guarantee is the fewest bits
// for each sample that the feed may get. This is the only call that allocates.
pub fn Sender.new(packet_size: Size, guaranteed_bits: [Int]) -> Sender fails BadLink {
  if guaranteed_bits.size > max_feeds { fail :too_many_feeds }

  var shares = List<Share>()
  for feed, bits in guaranteed_bits {
    if not (1 <= bits <= max_bits) { fail :bad_guarantee(feed) }
    shares.push(Share(bits * block_size / 8))
  }

  needed = packets.overhead(shares.size) + shares.sum(share => share.guarantee)
  if packet_size < needed { fail :packet_too_small(needed) }
  Sender { packet_size, feeds: List.filled(shares.size, Feed {}), shares }
}

pub fn Sender.feed_count(self) -> Size { @feeds.size }

pub fn Sender.is_active(self, feed: Size) -> Bool {
  require feed < @feed_count()

  @shares[feed].is_active
}

// Mutes a feed or brings it back. A muted feed is sent as silence, and lends out all of its bits.
pub fn Sender.set_active(edit self, feed: Size, is_active: Bool) {
  require feed < @feed_count()
  claim never allocates
  claim never frees

  @shares[feed].is_active = is_active
}

// The bits that the feed's samples got in the last packet, all together.
pub fn Sender.bits_sent(self, feed: Size) -> Int {
  require feed < @feed_count()

  8 * @shares[feed].bytes()
}

// Takes the next block of every feed, and fills `packet` with them.
pub simd fn Sender.encode(edit self, blocks: [Block], edit packet: [u8]) {
  require blocks.size == @feed_count(), packet.size == @packet_size
  claim never allocates
  claim never frees

  for index, edit feed in @feeds {
    feed.bands =
      feed.splitter.split(if @shares[index].is_active { blocks[index] } else { [0; block_size] })
    feed.survey = feed.predictor.survey(feed.bands)
    @shares[index].listen(feed.survey.peaks)
  }

  budget.divide(edit @shares, @packet_size - packets.overhead(@feeds.size))

  var at = packets.codes_start(@feeds.size)
  for index, edit feed in @feeds {
    setup = feed.survey.setup(@shares[index].widths)
    packets.put_setup(edit packet, index, setup)
    packets.put_codes(edit packet[at..], setup, feed.predictor.encode(setup, feed.bands))
    at += setup.bytes()
  }

  packets.seal(edit packet, @number, @feeds.size, at)
  @number +%= 1
}
