// The lap that's flying, if there is one.
import ./rules/lap { Lap }
import ./rules/night { Night }
import ./rules/position { Move }

// A move counts as soon as it's made, but the page shows the night as it was until the lap is over.
pub data Flight { before: Night, move: Move, lap: Lap, duration: F64 }

pub var flight: Flight? = none
pub var flight_time = 0.0

pub fn start(next: Flight) {
  @flight = next
  @flight_time = 0.0
}

pub fn land() { @flight = none }

task fly {
  run while @flight is not none

  if Window.matches_media("(prefers-reduced-motion: reduce)") {
    await sleep(2s)
  } else {
    await animate()
  }

  land()
}

fn animate() {
  var last_frame = await Window.next_frame()
  while @flight_time < (@flight?.duration else 0.0) {
    now = await Window.next_frame()

    // A hidden tab gets no frames, so a long gap counts as a short one.
    @flight_time += min(now - last_frame, 100.0)
    last_frame = now
  }
}
