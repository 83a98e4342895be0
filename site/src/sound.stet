// The page's few sounds, which are made as they're played.
import storage
import ./lineup { Place }
import ./speaker { Speaker }

// A pentatonic scale, in hertz. Each stall has the note at its place.
const scale = [392.0, 440.0, 523.25, 587.33, 659.25, 783.99, 880.0, 1046.5]

live muted = storage.slot("night-market.muted", false)
pub live is_on = not @muted.value

pub fn toggle() { @muted.set(@is_on) }

pub fn click() { tone(900.0, 200.0, 0.04) }

pub fn chime(places: [Place]) {
  for turn, place in places {
    tone(scale[place], scale[place], 0.8, delay: 0.08 * F64(turn))
  }
}

// A crack for each fuse, and then the sound of motors winding down.
pub fn blow(count: Int) {
  for fuse in 0..count { tone(3200.0, 60.0, 0.09, delay: 0.15 + 0.12 * F64(fuse)) }
  tone(260.0, 30.0, 1.4, delay: 0.2)
}

fn tone(from: F64, to: F64, length: F64, delay: F64 = 0.0) {
  claim Speaker.play.calls.size == if old @is_on { 1 } else { 0 }

  if not @is_on { return }
  Speaker.play(from, to, length, delay)
}
