// Makes a link, and turns a block of every feed into a packet.
part of earpiece

// Why a link couldn't be made, or a guarantee couldn't be changed.
pub type BadLink =
  | too_many_feeds
  | bad_guarantee(Size)  // The feed that has it.
  | bad_protection
  | packet_too_small(Size)  // The smallest size that would do.

BadLink is Shown {
  fn text(self) -> Text {
    match self {
      :too_many_feeds => "a link can't have more than {max_feeds} feeds"
      :bad_guarantee(feed) =>
        "feed {feed}'s guarantee has to be from {min_bits} to {max_bits} bits a sample"
      :bad_protection => "the cushion has to be from 1 to {max_cushion} turns, and the repair from 0 to {max_repair} "
        + "packets and no more than the cushion"
      :packet_too_small(needed) => "these guarantees need a packet of at least {needed} bytes"
    }
  }
}

// The sending end of a link. It can't be copied, since a copy would allocate.
pub unique type Sender {
  pub readonly packet_size: Size,
  feeds: List<Feed>,
  shares: List<Share>,
  number: u16 = 0,

  // A plain link has none.
  bundler: Bundler? = none,
} where feeds.size <= max_feeds, shares.size == feeds.size
  // The guarantees fit in each turn, even if no feed is muted.
  claim packets.overhead(@feeds.size) + @shares.sum(share => share.guarantee)
    <= (@bundler?.turn_size else @packet_size)
  claim if @bundler is some(bundler) { bundler.suits(@packet_size) }

// The bands and the survey are of the block that's being sent.
internal data Feed {
  fader: Fader = Fader(),
  splitter: Splitter = Splitter(),
  predictor: Predictor = Predictor(),
  bands: Bands = [[0; 4]; 8],
  survey: Survey = Survey { modes: [0; 4], peaks: [0; 4] },
}

// Makes a plain link with a feed for each guarantee, all of them active. A guarantee is the fewest
// bits for each sample that the feed may get. All of its memory is allocated here.
pub fn Sender.new(packet_size: Size, guaranteed_bits: [Int]) -> Sender fails BadLink {
  claim succeeds
    == (guaranteed_bits.size <= 255
      and guaranteed_bits.all(bits => 3 <= bits <= 15)
      and 7 + guaranteed_bits.sum(bits => 5 + 4 * bits) <= packet_size)
  claim if succeeds {
    result.packet_size == packet_size and result.feed_count() == guaranteed_bits.size
  }

  claim if succeeds {
    every feed in 0..guaranteed_bits.size {
      result.is_active(feed) and result.bits_guaranteed(feed) == block_size * guaranteed_bits[feed]
    }
  }

  claim if succeeds {
    result.cushion() == 0 and result.repair() == 0 and result.delay() == 56
  }

  // No feed has had a block yet, so its first one has no fade.
  claim if succeeds {
    every feed in result.feeds { feed == Feed {} }
  }

  shares = shares_for(guaranteed_bits)
  needed = smallest_turn(shares)
  if packet_size < needed { fail :packet_too_small(needed) }
  Sender { packet_size, feeds: List.filled(shares.size, Feed {}), shares }
}

// Makes a link whose Players wait `cushion` turns for each packet, and whose packets each carry the
// `repair` turns before their own too. It has the sound and the bits of a plain link whose packets
// have (packet_size - 8) / (repair + 1) bytes.
pub fn Sender.protected(
  packet_size: Size,
  guaranteed_bits: [Int],
  cushion: Int,
  repair: Int,
) -> Sender fails BadLink {
  spec has_good_feeds = guaranteed_bits.size <= 255 and guaranteed_bits.all(bits => 3 <= bits <= 15)
  spec is_in_range = 1 <= cushion <= 8 and 0 <= repair <= 3 and repair <= cushion
  spec smallest = 8 + (repair + 1) * (7 + guaranteed_bits.sum(bits => 5 + 4 * bits))

  claim succeeds == (has_good_feeds and is_in_range and smallest <= packet_size)
  claim if has_good_feeds and not is_in_range { fails :bad_protection }
  claim if fails :packet_too_small(size) { size == smallest }
  claim if succeeds {
    result.packet_size == packet_size and result.feed_count() == guaranteed_bits.size
  }

  claim if succeeds {
    every feed in 0..guaranteed_bits.size {
      result.is_active(feed) and result.bits_guaranteed(feed) == block_size * guaranteed_bits[feed]
    }
  }

  claim if succeeds {
    result.cushion() == cushion
      and result.repair() == repair
      and result.delay() == 56 + 32 * cushion
  }

  // Nothing has been sent yet, so its first packet has no fade and no earlier turns.
  claim if succeeds {
    result.number == 0
      and result.turns_kept() == 0
      and every feed in result.feeds { feed == Feed {} }
  }

  shares = shares_for(guaranteed_bits)
  protection = bundles.protection_of(cushion, repair) else fail :bad_protection
  needed = protection.packet_size(smallest_turn(shares))
  if packet_size < needed { fail :packet_too_small(needed) }

  bundler = Bundler(protection, protection.turn_size(packet_size))
  Sender { packet_size, feeds: List.filled(shares.size, Feed {}), shares, bundler }
}

fn shares_for(guaranteed_bits: [Int]) -> List<Share> fails BadLink {
  claim succeeds == (guaranteed_bits.size <= 255 and guaranteed_bits.all(bits => 3 <= bits <= 15))
  claim succeeds or fails :too_many_feeds | :bad_guarantee(_)
  claim if succeeds {
    result.size == guaranteed_bits.size
      and 5 * result.size + result.sum(share => share.guarantee)
        == guaranteed_bits.sum(bits => 5 + 4 * bits)
      and every feed in 0..result.size { result[feed].guarantee == 4 * guaranteed_bits[feed] }
  }

  if guaranteed_bits.size > max_feeds { fail :too_many_feeds }

  var shares = List<Share>()
  for feed, bits in guaranteed_bits {
    invariant shares.size == feed and every i in 0..feed {
      3 <= guaranteed_bits[i] <= 15 and shares[i].guarantee == 4 * guaranteed_bits[i]
    }

    shares.push(Share(guaranteed_bytes(feed, bits)))
  }

  shares
}

// The bytes in each turn that a guarantee of so many bits a sample takes.
fn guaranteed_bytes(feed: Size, bits: Int) -> FeedBytes fails BadLink {
  if not (min_bits <= bits <= max_bits) { fail :bad_guarantee(feed) }
  bits * block_size / 8
}

// The size of a plain packet that has just the guarantees.
fn smallest_turn(shares: [Share]) -> Size {
  require shares.size <= max_feeds

  packets.overhead(shares.size) + shares.sum(share => share.guarantee)
}

internal fn Sender.protection(self) -> Protection { @bundler?.protection else bundles.plain }

// These are both 0 on a plain link.
pub fn Sender.cushion(self) -> Size { @protection().cushion }
pub fn Sender.repair(self) -> Size { @protection().repair }

// The link's delay in samples, with its cushion.
pub fn Sender.delay(self) -> Size { delay_with(@protection()) }

pub fn Sender.feed_count(self) -> Size { @feeds.size }

pub fn Sender.is_active(self, feed: Size) -> Bool {
  require feed < @feed_count()

  @feeds[feed].fader.is_active
}

// Mutes a feed or brings it back, by a fade of up to eight packets. A muted feed keeps its bits for
// its fade and one packet more, and then lends them all out.
pub fn Sender.set_active(edit self, feed: Size, is_active: Bool) {
  require feed < @feed_count()
  claim never allocates
  claim never frees
  claim @has_terms_of(old self) and @is_active(feed) == is_active
  claim every other in 0..@feed_count() {
    other == feed or @is_active(other) == (old self).is_active(other)
  }

  // It takes no turn, so the delay is the same when the feed comes back.
  claim @number == old @number
  claim every i in 0..@feed_count() { @feeds[i].is_switched_from(old @feeds[i]) }
  claim if is_active == (old self).is_active(feed) { identical(self, old self) }

  @feeds[feed].fader.is_active = is_active
}

// The fewest bits that the feed's samples get in a packet until it has faded out, all together.
pub fn Sender.bits_guaranteed(self, feed: Size) -> Int {
  require feed < @feed_count()

  8 * @shares[feed].guarantee
}

// Sets the fewest bits for each sample that a feed may get, from the next turn on. It's refused if
// the link couldn't have been made with that guarantee, so lower one feed before raising another.
pub fn Sender.set_guarantee(edit self, feed: Size, bits: Int) fails BadLink {
  spec smallest = (old self).smallest_packet_with(feed, bits)

  require feed < @feed_count()
  claim never allocates
  claim never frees
  claim succeeds == (3 <= bits <= 15 and smallest <= @packet_size)
  claim if fails reason {
    if 3 <= bits <= 15 {
      reason is :packet_too_small(size) and size == smallest
    } else {
      reason == :bad_guarantee(feed)
    }
  }

  claim if succeeds { @bits_guaranteed(feed) == block_size * bits }
  claim every other in 0..@feed_count() {
    other == feed or @bits_guaranteed(other) == (old self).bits_guaranteed(other)
  }

  // It touches no sound, fade or need, and takes no turn, so nobody's sound is interrupted.
  claim @carries_on_from(old self)
  claim if fails or block_size * bits == (old self).bits_guaranteed(feed) {
    identical(self, old self)
  }

  guarantee = guaranteed_bytes(feed, bits)

  // Muted feeds count too, since they can be brought back at any time.
  turn_size = smallest_turn(@shares) - @shares[feed].guarantee + guarantee
  needed = @bundler?.protection.packet_size(turn_size) else turn_size
  if @packet_size < needed { fail :packet_too_small(needed) }

  // The feed keeps its needs, which a new Share would forget.
  @shares[feed].guarantee = guarantee
}

// Whether two senders have the same packet size, cushion, repair, feeds and guarantees.
pub spec fn Sender.has_terms_of(self, other: Sender) -> Bool {
  @packet_size == other.packet_size
    and @protection() == other.protection()
    and @feed_count() == other.feed_count()
    and every feed in 0..@feed_count() { @bits_guaranteed(feed) == other.bits_guaranteed(feed) }
}

// The bits that the feed's samples got in the last packet, all together.
pub fn Sender.bits_sent(self, feed: Size) -> Int {
  require feed < @feed_count()

  8 * @shares[feed].bytes()
}

// Takes the next block of every feed, and fills `packet` with them.
pub simd fn Sender.encode(edit self, blocks: [Block], edit packet: [u8]) {
  require blocks.size == @feed_count(), packet.size == @packet_size
  claim never allocates
  claim never frees
  claim terminates
  claim @has_terms_of(old self)
  claim every feed in 0..@feed_count() { @is_active(feed) == (old self).is_active(feed) }

  // The packet itself gives each feed its guarantee until it has faded out, and has room for all
  // that it gives.
  claim every feed in 0..@feed_count() {
    8 * packets.bytes_given(own_turn(packet), feed) == @bits_sent(feed)
  }

  claim every feed in 0..@feed_count() {
    if @is_active(feed) or not (old self).has_faded_out(feed) {
      @bits_sent(feed) >= @bits_guaranteed(feed)
    } else {
      @bits_sent(feed) == 0
    }
  }

  claim packets.overhead(@feed_count()) + @shares.sum(share => share.bytes())
    <= own_turn(packet).size

  // Its own turn is whole and has the next number, so it will be played when that comes.
  claim packets.is_sealed(own_turn(packet)) and packets.feeds_in(own_turn(packet)) == @feed_count()
  claim every feed in 0..@feed_count() { packets.has_feed(own_turn(packet), feed) }
  claim own_turn(packet).le16(0) == old @number and @number == old @number +% 1

  // What a receiver reads from it is the setup and the codes of that feed's own block.
  claim every feed in 0..@feed_count() { @did_send(old self, feed, blocks[feed], own_turn(packet)) }

  // It carries the turns before it too. If it's protected, a Receiver takes it to be damaged.
  claim bundles.protection_in(packet) == @protection() and @did_bundle(old self, packet)
  claim if @cushion() == 0 { own_turn(packet) == packet } else { not packets.is_sealed(packet) }

  turn_size = @bundler?.turn_size else {
    @encode_turn(blocks, edit packet)
    proof bundles.plain_is_one_turn(packet)
    return
  }

  @encode_turn(blocks, edit packet[bundles.own_start..bundles.own_start + turn_size])
  if edit @bundler is some(bundler) { bundler.finish(edit packet) }
}

// Fills `packet` with one turn, as a plain link sends it.
inline fn Sender.encode_turn(edit self, blocks: [Block], edit packet: [u8]) {
  proved require blocks.size == @feed_count(), packet.size == @turn_size()
  claim @has_terms_of(old self) and identical(@bundler, old @bundler)
  claim @did_share(old self, packet)
  claim packets.is_whole(packet) and packets.feeds_in(packet) == @feed_count()
  claim packet.le16(0) == old @number and @number == old @number +% 1
  claim every feed in 0..@feed_count() { @did_send(old self, feed, blocks[feed], packet) }

  for index, edit feed in @feeds {
    invariant every i in 0..index {
      @feeds[i].did_take(old @feeds[i], blocks[i])
        and @shares[i].is_sharing == not (old @feeds[i]).fader.has_faded_out()
    }

    @shares[index].is_sharing = not feed.fader.has_faded_out()
    feed.bands = feed.splitter.split(feed.fader.fade(blocks[index]))
    feed.survey = feed.predictor.survey(feed.bands)
    @shares[index].listen(feed.survey.peaks)
  }

  budget.divide(edit @shares, packet.size - packets.overhead(@feeds.size))

  spec surveyed = @feeds
  packets.put_header(edit packet, @number, @feeds.size)
  var at = packets.codes_start(@feeds.size)
  for index, edit feed in @feeds {
    // The codes take just the bytes that the budget gave out, which is why they fit.
    invariant at == packets.codes_start(@shares.size) + @shares[..index].sum(share => share.bytes())
    invariant packets.number_in(packet) == @number and packets.feeds_in(packet) == @shares.size
    invariant every i in 0..index {
      @feeds[i].did_code(surveyed[i], packets.setup_in(packet, i), packets.codes_in(packet, i))
    }

    setup = feed.survey.setup(@shares[index].widths)
    packets.put_feed(edit packet, index, at, setup, feed.predictor.encode(setup, feed.bands))
    at += setup.bytes()
  }

  packets.seal(edit packet, at)
  @number +%= 1
}
