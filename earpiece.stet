// Sends several musicians' earpiece feeds over one link, in small packets of a fixed size.
//
// A Sender turns one block of every feed into one packet. Each musician's Receiver turns that back
// into a block of their own feed, or their Player does if the link is protected. None of them reads
// a clock or uses the network, which is left to the program that imports them.

pub module

must not panic

part sender, receiver, player
part sender_specs, receiver_specs, player_specs, receiver_healing

import ./codec/budget { FeedBytes, Share }
import ./codec/bundles { Bundler, Protection }
import ./codec/differences { Codes, Predictor, Setup, Survey }
import ./codec/fades { Fader }
import ./codec/filters { Bands, Merger, Splitter }
import ./codec/packets

// The samples of each feed in one packet.
pub const block_size = filters.block_size

// How many samples later a sound is in the blocks that come out than in those that went in.
pub const filter_delay = filters.delay

// A plain link's delay in samples, which includes waiting for a block to fill. The radio's is
// extra.
pub const delay = block_size + filter_delay

// The most turns that a protected link can wait for a packet, and the most that one can repair.
pub const max_cushion = bundles.max_cushion
pub const max_repair = bundles.max_repair

fn delay_with(protection: Protection) -> Size { delay + block_size * protection.cushion }

pub const max_feeds = packets.max_feeds

// The range of a guarantee. With fewer bits, an overdriven tone can be heard with the wrong sign.
pub const min_bits = 3
pub const max_bits = differences.max_width

pub type Block = filters.Block

// Returns the nearest sample that fits in 16 bits. Use it on the sum of a mix.
pub fn clip(sample: Int) -> i16 {
  claim every other: i16 { (sample - result).abs() <= (sample - other).abs() }
  claim never allocates

  i16(sample.clamp(-32_768, 32_767))
}
