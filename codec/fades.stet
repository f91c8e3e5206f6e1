// Fades a feed out when it's muted, and in when it's brought back, since a cut would click.
//
// Before each sample, the level moves one towards full if the feed is active, or else towards 0.

must not panic

import ./filters { Block, block_size }

const full_level = 256

type Level = i32 where 0 <= it <= full_level

pub type Fader {
  pub is_active: Bool = true,

  // The levels before and after the last block. There's no end until there has been a block.
  last_start: Level = 0,
  last_end: Level? = none,
}

pub fn Fader.new() -> Fader { Fader {} }

// The level that the next block starts from. The first block has nothing to fade from.
pub inline fn Fader.level(self) -> Level { @last_end else @target() }

inline fn Fader.target(self) -> Level {
  if @is_active { full_level } else { 0 }
}

// Whether the next block can do without bits. The one just after a fade can't, since the end of the
// fade is still in the filters.
pub inline fn Fader.has_faded_out(self) -> Bool {
  not @is_active and @level() == 0 and @last_start == 0
}

// Returns the next block as it's to be coded.
pub inline fn Fader.fade(edit self, block: Block) -> Block {
  claim @follows(old self) and result == (old self).faded(block)

  start = @level()
  (@last_start, @last_end) = (start, @moved(start, block_size))

  // Nearly every block is at rest, and needs no sums.
  if start == @target() {
    return if @is_active { block } else { [0; block_size] }
  }

  var faded = block
  for t in 0..block_size {
    faded[t] = i16(i32(block[t]) * @moved(start, i32(t + 1)) / full_level)
  }

  faded
}

inline fn Fader.moved(self, start: Level, steps: Level) -> Level {
  if @is_active { min(start + steps, full_level) } else { max(start - steps, 0) }
}

// The level after this many samples of the next block.
spec fn Fader.level_after(self, samples: Int) -> Int {
  (@level() + if @is_active { samples } else { -samples }).clamp(0, 256)
}

// Whether this fader is one block on from `last`.
pub spec fn Fader.follows(self, last: Fader) -> Bool {
  @is_active == last.is_active
    and @last_start == last.level()
    and @last_end is some(end)
    and end == last.level_after(32)
}

// A fader's state, told by its level, whether it has had a block, and whether that one faded down.
pub spec fn Fader.is_at(self, level: Int, has_started: Bool, was_fading: Bool) -> Bool {
  @level() == level
    and has_started == (@last_end is not none)
    and (has_started or @last_start == 0)
    and was_fading == (@last_start > level)
}

// What's coded for the next block.
pub spec fn Fader.faded(self, block: Block) -> Block {
  opaque

  claim every t in 0..32 { result[t] == block[t] * @level_after(t + 1) / 256 }

  // It's never louder than what was put in, or of the other sign.
  claim every t in 0..32 { min(block[t], 0) <= result[t] <= max(block[t], 0) }

  var faded = block
  for t in 0..32 { faded[t] = i16(block[t] * @level_after(t + 1) / 256) }
  faded
}
