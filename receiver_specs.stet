// What a receiver makes of a packet, in the words of the claims. None of this runs.
part of earpiece

// Whether the block is the feed's part of the packet, decoded and merged from where `last` left
// off.
internal spec fn Receiver.did_play(self, last: Receiver, packet: [u8], block: Block) -> Bool {
  @predictor.follows(
    last.predictor,
    packets.setup_in(packet, last.feed),
    packets.codes_in(packet, last.feed),
  ) and @merger.did_merge(last.merger, last.bands_in(packet), block)
}

// The bands that this receiver would decode from a packet.
internal spec fn Receiver.bands_in(self, packet: [u8]) -> Bands {
  @predictor.bands_of(packets.setup_in(packet, @feed), packets.codes_in(packet, @feed))
}

// The parts of a receiver that the laws in proved.stet speak of.
internal spec fn Receiver.filters(self) -> Merger { @merger }

internal spec fn Receiver.coder(self) -> Predictor { @predictor }
