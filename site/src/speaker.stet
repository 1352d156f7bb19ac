// Where the sounds come out. It's a port so that a test can listen.
import browser

// Times are in seconds, and the pitch ends at `fall` times what it began as.
pub data Tone { pitch: F64, volume: F64, delay: F64, swell: F64, length: F64, fall: F64 }

pub port Speaker {
  wake()
  play(tone: Tone)
}

var audio: AudioContext? = none

pub data WebAudio {}

pub WebAudio is Speaker {
  fn wake(self) {
    if speaker.audio is none and window.supports("AudioContext") { speaker.audio = AudioContext() }
  }

  fn play(self, tone: Tone) {
    Tone { pitch, volume, delay, swell, length, fall } = tone
    context = speaker.audio else return
    start = context.current_time + delay

    source = OscillatorNode(context, type: :triangle)
    source.frequency.set_value_at_time(pitch, start)
    source.frequency.exponential_ramp_to_value_at_time(pitch * fall, start + length)

    loudness = GainNode(context)
    loudness.gain.set_value_at_time(0.0, start)
    loudness.gain.linear_ramp_to_value_at_time(volume, start + swell)
    loudness.gain.exponential_ramp_to_value_at_time(0.0001, start + length)

    source.connect(loudness)
    loudness.connect(context.destination)
    source.start(start)
    source.stop(start + length)
  }
}
