// Sounds for the tests to send, and ways to measure what comes back. This isn't a .tests file,
// since the scripts in test/ import it too.
import math { tau }
import random

pub type Sound = silence | hiss | tone | chord | noise | square | rails | clicks | lowest

// In hertz.
pub type Pitch = Int where 20 <= it < 24_000

// Returns the sound in blocks of 32 samples, at 48 kHz.
pub fn blocks(sound: Sound, count: Size, seed: Int = 0) -> List<[i16; 32]> {
  var rng = random.new(seed)
  in_blocks(List.filled_by(32 * count, at => match sound {
    :silence => 0
    :hiss => rng.between(-20, 20)
    :tone => sine(440.0, 12_000.0, at)
    :chord => sine(262.0, 6000.0, at) + sine(988.0, 3000.0, at) + sine(3136.0, 500.0, at)
    :noise => rng.between(-32_768, 32_767)
    :square => if at % 100 < 50 { 32_767 } else { -32_768 }
    :rails => if rng.chance(0.5) { 32_767 } else { -32_768 }
    :clicks => if at % 150 == 7 { 32_767 } else { 0 }
    :lowest => -32_768
  }))
}

// Returns the samples of a pure tone that lasts so many turns.
pub fn tone(hertz: F64, peak: F64, turns: Size) -> List<Int> {
  List.filled_by(32 * turns, at => sine(hertz, peak, at))
}

// Two feeds, of which the first gets no more than its guarantee.
pub fn soft_tone_and_noise(turns: Size) -> List<List<[i16; 32]>> {
  [in_blocks(tone(440.0, 100.0, turns)), blocks(:noise, turns)]
}

// Returns the samples of a ramp that climbs from 1 to 500 again and again.
pub fn ramp(turns: Size) -> List<Int> {
  joined(List.filled_by(turns, turn => ramp_block(32 * turn)))
}

// The ramp's block from this sample on. It's silent before sample 0, and then starts `head_start`
// steps up.
pub fn ramp_block(start: Int, head_start: Int = 0) -> [i16; 32] {
  var block = [i16(0); 32]
  for i in max(-start, 0)..32 { block[i] = i16(1 + (start + i + head_start) % 500) }
  block
}

fn sine(hertz: F64, peak: F64, at: Int) -> Int {
  (peak * (tau * hertz * F64(at) / 48_000.0).sin()).round().to_int() else panic("a sine is finite")
}

pub fn in_blocks(samples: [Int]) -> List<[i16; 32]> {
  List.filled_by(samples.size / 32, index => {
    var block = [i16(0); 32]
    for i in 0..32 { block[i] = i16(samples[32 * index + i]) }
    block
  })
}

pub fn joined(sound: [[i16; 32]]) -> List<Int> {
  sound.flat_map(block => block.map(sample => Int(sample)))
}

// Returns as many samples, starting with silence.
pub fn delayed(samples: [Int], delay: Size) -> List<Int> {
  List.filled_by(samples.size, at => if at < delay { 0 } else { samples[at - delay] })
}

pub fn energy(samples: [Int]) -> Int { samples.sum(sample => sample * sample) }
