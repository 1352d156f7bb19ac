// The trail of one layer through one lap. The preview's colored strands and the flying sandwich are
// both drawn from it. Time is in milliseconds from when the blower sighs.
import vectors { vec2 }
import ../rules/board { Board }
import ../rules/lap { Lap }
import ../rules/pieces { Leg, ticks_for_half_a_room }
import ../rules/sandwich { Filling, Stack }
import ./track { Point, Track, middle_of, through_room }

pub const your_desk: Point = vec2(455.0, 535.0)
pub const basement_desk: Point = vec2(400.0, 662.0)
pub const resting_place: Point = vec2(190.0, 662.0)

// These tubes never change. They lead from the return pipe, past both desks and up to the roof.
const to_your_desk = Track([vec2(350.0, 500.0), vec2(350.0, 535.0), your_desk])
const to_basement = Track([your_desk, vec2(578.0, 535.0), vec2(578.0, 662.0), basement_desk])
const to_rest = Track([basement_desk, resting_place])

const riser =
  Track([resting_place, vec2(-2.0, 662.0), vec2(-2.0, -48.0), vec2(350.0, -48.0), vec2(350.0, 0.0)])

pub const fixed_tubes: List<Track> = [to_your_desk, to_basement, to_rest, riser]

const riser_time = 1000.0
const tick_time = 13.0
const look_time = 400.0
const lane_width = 4.6

// A lane is how many layers above the middle of its piece a layer rides.
data Stretch {
  track: Track,
  start: F64,
  end: F64,
  lanes: (F64, F64),
  // The lane changes over half of the track, from this fraction of it.
  lane_change: F64 = 0.25,
  // The layer waits halfway along between these times.
  halt: (F64, F64)? = none,
}

pub type Trail { pub readonly key filling: Filling, stretches: List<Stretch> }

// A layer in flight.
pub data Sighting { key filling: Filling, point: Point, lane: F64 }

pub fn trails(board: Board, sandwich: Stack, lap: Lap) -> List<Trail> {
  Filling.all.map(filling => {
    lane = lane_in(sandwich, filling)
    var stretches: List<Stretch> = [
      Stretch { track: riser, start: 0.0, end: riser_time, lanes: (lane, lane) },
    ]
    for leg in lap.legs {
      if leg.carries(filling) { stretches.push(stretch_of(board, leg, filling)) }
    }

    if lap.ending is :home(stack) { pass_the_desks(edit stretches, lane_in(stack, filling)) }
    Trail { filling, stretches }
  })
}

pub fn at_rest(stack: Stack, point: Point) -> List<Sighting> {
  stack.map(filling => Sighting { filling, point, lane: lane_in(stack, filling) })
}

fn lane_in(stack: Stack, filling: Filling) -> F64 {
  level = stack.find(filling) else panic("the layer is in this piece")
  F64(level) - F64(stack.size - 1) / 2.0
}

fn time_of(tick: Int) -> F64 { riser_time + F64(tick) * tick_time }

fn stretch_of(board: Board, leg: Leg, filling: Filling) -> Stretch {
  Leg { entering, leaving } = leg
  tile = board.at(entering.room)
  halt = (
    time_of(entering.time_at_middle()),
    time_of(leaving.time - ticks_for_half_a_room(leaving.layers)),
  )
  Stretch {
    track: through_room(middle_of(entering.room), tile, entering.heading, leaving.heading),
    start: time_of(entering.time),
    end: time_of(leaving.time),
    lanes: (lane_in(entering.layers, filling), lane_in(leaving.layers, filling)),
    lane_change: if tile is some(:junction(_)) { 0.0 } else { 0.25 },
    halt: if tile is some(:hairpin(_)) { none } else { halt },
  }
}

fn pass_the_desks(edit stretches: List<Stretch>, lane: F64) {
  var start = stretches[stretches.size - 1].end
  for (track, time) in [(to_your_desk, 200.0), (to_basement, 500.0), (to_rest, 300.0)] {
    stretches.push(Stretch { track, start, end: start + time, lanes: (lane, lane) })
    start += time + look_time
  }
}

// When the layer gets to a desk, or to its resting place.
pub fn Trail.arrival_at(self, stop: Point) -> F64 {
  stretch = @stretches.last_where(it => (it.track.at(1.0) - stop).length() < 1.0)
    else panic("a legal lap passes every stop")
  stretch.end
}

pub fn Trail.strand(self) -> List<Point> {
  @stretches.flat_map(it => it.track.beside(fraction => it.lane_at(fraction) * lane_width))
}

pub fn Trail.at(self, time: F64) -> Sighting {
  stretch = @stretches[@stretches.find_last_where(it => it.start <= time) else 0]
  fraction = stretch.fraction_at(time)
  Sighting { filling: @filling, point: stretch.track.at(fraction), lane: stretch.lane_at(fraction) }
}

fn Stretch.fraction_at(self, time: F64) -> F64 {
  (stop, go) = @halt else return progress(time, @start, @end)
  (progress(time, @start, stop) + progress(time, go, @end)) / 2.0
}

fn Stretch.lane_at(self, fraction: F64) -> F64 {
  t = progress(fraction, @lane_change, @lane_change + 0.5)
  @lanes.0 + (@lanes.1 - @lanes.0) * t * t * (3.0 - 2.0 * t)
}

fn progress(now: F64, from: F64, to: F64) -> F64 { ((now - from) / (to - from)).clamp(0.0, 1.0) }
