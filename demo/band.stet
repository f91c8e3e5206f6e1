// A made-up church band, so that the demo needs no recordings. Samples are at 48 kHz.
import math { tau }
import splitmix
import ../hosts/timing { sample_rate }

// How loud each player is in a mix, in percent.
pub data Faders { voice: Int, keys: Int, bass: Int, drums: Int }

// The sum can be far too loud for 16 bits.
pub fn mix(faders: Faders, at: Int) -> Int {
  time = F64(at) / F64(sample_rate)
  sum = F64(faders.voice) * voice(time)
    + F64(faders.keys) * keys(time)
    + F64(faders.bass) * bass(time)
    + F64(faders.drums) * drums(time, at)
  (sum * 100.0).round().to_int() else panic("a mix is finite")
}

// A note whose harmonics get weaker as they rise.
fn note(cycles: F64, harmonics: Int) -> F64 {
  var sum = 0.0
  for n in 1..=harmonics { sum += (tau * F64(n) * cycles).sin() / F64(n).pow(1.5) }
  sum
}

// Starts again at 1 in each period, and dies away.
fn struck(time: F64, period: F64, damping: F64) -> F64 {
  (-damping * (time - period * (time / period).floor())).exp()
}

fn voice(time: F64) -> F64 { note(330.0 * time + 0.2 * (tau * 5.5 * time).sin(), 12) }

fn keys(time: F64) -> F64 {
  (note(262.0 * time, 6) + note(392.0 * time, 6) + note(524.0 * time, 6)) * struck(time, 0.5, 4.0)
    / 2.0
}

fn bass(time: F64) -> F64 { note(66.0 * time, 4) * struck(time, 1.0, 2.0) }

fn drums(time: F64, at: Int) -> F64 {
  hiss = F64(splitmix.mix(u64(at)) % 2001) / 1000.0 - 1.0
  note(56.0 * time, 1) * struck(time, 0.5, 15.0) + 0.3 * hiss * struck(time, 0.25, 60.0)
}
