// What each end of a link does to the sound, in the words of the claims. None of this runs.
part of earpiece

// Whether the packet holds a feed's block, or silence if it's muted, split and coded from where
// `last` left off.
internal spec fn Sender.did_send(
  self,
  last: Sender,
  feed: Size,
  block: Block,
  packet: [u8],
) -> Bool {
  require feed < @feeds.size, feed < last.feeds.size

  (now, before) = (@feeds[feed], last.feeds[feed])
  (setup, codes) = (packets.setup_in(packet, feed), packets.codes_in(packet, feed))
  now.splitter.did_split(before.splitter, if @is_active(feed) { block } else { [0; 32] }, now.bands)
    and setup == before.predictor.survey(now.bands).setup(setup.widths)
    and now.predictor.did_encode(before.predictor, setup, now.bands, codes)
}

// The first half of sending, which comes before the bits are shared.
spec fn Feed.did_take(self, last: Feed, block: Block) -> Bool {
  opaque

  @splitter.did_split(last.splitter, block, @bands)
    and @survey == last.predictor.survey(@bands)
    and @predictor == last.predictor
}

// The second half.
spec fn Feed.did_code(
  self,
  last: Feed,
  setup: differences.Setup,
  codes: differences.Codes,
) -> Bool {
  opaque

  setup == last.survey.setup(setup.widths)
    and @predictor.did_encode(last.predictor, setup, last.bands, codes)
    and self == Feed { ..last, predictor: @predictor }
}

// Whether the block is the feed's part of the packet, decoded and merged from where `last` left
// off.
internal spec fn Receiver.did_play(self, last: Receiver, packet: [u8], block: Block) -> Bool {
  @predictor.follows(
    last.predictor,
    packets.setup_in(packet, last.feed),
    packets.codes_in(packet, last.feed),
  ) and @merger.did_merge(last.merger, last.bands_in(packet), block)
}

// The bands that this receiver would decode from a packet.
internal spec fn Receiver.bands_in(self, packet: [u8]) -> Bands {
  @predictor.bands_of(packets.setup_in(packet, @feed), packets.codes_in(packet, @feed))
}
