// The building's noises, which are all synthesized.
import storage
import ./blower
import ./game
import ./rules/position { laps_per_floor }
import ./speaker { Speaker, Tone }

live setting = storage.slot("sound", true)
pub live is_on = @setting.value

pub fn toggle() { @setting.set(not @is_on) }

// A browser allows sound only after a click or a key press, so each of those calls this.
pub fn wake() {
  if @is_on { Speaker.wake() }
}

live is_blowing = blower.flight is not none
live laps = game.position.laps
var laps_announced = 0

task sigh {
  run while @is_blowing

  // A cluster of clashing, falling tones passes for a rush of air.
  for voice in 0..14 {
    pitch = 170.0 + F64(voice * voice) * 3.7
    tone(pitch, volume: 0.011, swell: 0.3, length: 2.2, fall: 0.45)
  }
}

task announce {
  restart on @laps

  // Going back by a take-back ends no lap, and puts out no lights.
  has_gone_back = @laps < @laps_announced
  @laps_announced = @laps
  if @laps == 0 or has_gone_back { return }
  if @laps % laps_per_floor == 0 { tone(90.0, volume: 0.3, length: 0.5, fall: 0.4) }
  match game.verdict?.winner() {
    some(:you) => chime([523.3, 659.3, 784.0, 1046.5])
    some(:basement) => chime([392.0, 311.1, 261.6, 196.0])
    none => if game.is_basement_thinking { chime([1568.0]) }
  }
}

fn chime(pitches: [F64]) {
  for index, pitch in pitches { tone(pitch, delay: F64(index) * 0.14) }
}

fn tone(
  pitch: F64,
  volume: F64 = 0.07,
  delay: F64 = 0.0,
  swell: F64 = 0.01,
  length: F64 = 0.9,
  fall: F64 = 1.0,
) {
  // No sound starts while the sound is off, or in a tab in the background.
  claim before Speaker.play(_) { @is_on and last Window.is_visible() returned true }

  // Every tab follows the night, so those in the background keep quiet.
  if not @is_on or not Window.is_visible() { return }
  Speaker.play(Tone { pitch, volume, delay, swell, length, fall })
}
