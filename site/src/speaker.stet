// Where sound leaves the page. It's a port, so that a test can listen.
import browser

pub port Speaker {
  // Slides from one pitch to another as it fades. The times are in seconds.
  play(from: F64, to: F64, length: F64, delay: F64)
}

// A browser allows sound only after a click or a key press, so this is made for the first note.
var audio: AudioContext? = none

pub data WebAudio {}

pub WebAudio is Speaker {
  fn play(self, from: F64, to: F64, length: F64, delay: F64) {
    if speaker.audio is none and window.supports("AudioContext") { speaker.audio = AudioContext() }
    context = speaker.audio else return
    start = context.current_time + delay
    wave = OscillatorNode(context, type: :triangle)
    wave.frequency.set_value_at_time(from, start)
    wave.frequency.exponential_ramp_to_value_at_time(to, start + length)
    volume = GainNode(context)
    volume.gain.set_value_at_time(0.15, start)
    volume.gain.exponential_ramp_to_value_at_time(0.002, start + length)
    wave.connect(volume)
    volume.connect(context.destination)
    wave.start(start)
    wave.stop(start + length)
  }
}
