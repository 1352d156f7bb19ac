// The middle lines of tubes, in the picture's units.
import vectors { Vec2, vec2 }
import ../rules/grid { Heading, Room }
import ../rules/tiles { Tile }

pub type Point = Vec2<F64>

pub const room_size = 100.0
const half_room = room_size / 2.0
const point_spacing = 4.0

// The points are about evenly spaced, so whatever steps through them moves at a steady speed.
pub type Track { points: List<Point> }

// A track that runs from corner to corner, and rounds each one off.
pub fn Track.new(corners: [Point], radius: F64 = 30.0) -> Track {
  var track = Track { points: [corners[0]] }
  for index in 1..corners.size - 1 {
    corner = corners[index]
    track.line_to(corner + (corners[index - 1] - corner).normalize_or_zero() * radius)
    track.curve_to(corner, corner + (corners[index + 1] - corner).normalize_or_zero() * radius)
  }

  track.line_to(corners[corners.size - 1])
  track
}

fn Track.line_to(edit self, end: Point) { @curve_to(@at(1.0).mix(end, 0.5), end) }

fn Track.curve_to(edit self, pull: Point, end: Point) {
  start = @at(1.0)
  steps = ((end - start).length() / point_spacing).ceil().to_int() else panic("an endless tube")
  for step in 1..=steps {
    t = F64(step) / F64(steps)
    @points.push(start.mix(pull, t).mix(pull.mix(end, t), t))
  }
}

pub fn Track.at(self, fraction: F64) -> Point {
  last = @points.size - 1
  place = fraction * F64(last)
  index = place.floor().to_int_clamped(0, last)
  @points[index].mix(@points[min(index + 1, last)], place - F64(index))
}

// A line to the left of the track, at a distance that depends on how far along it is.
pub fn Track.beside(self, distance_at: fn(F64) -> F64) -> List<Point> {
  last = @points.size - 1
  List.filled_by(@points.size, index => {
    direction = (@points[min(index + 1, last)] - @points[max(index - 1, 0)]).normalize_or_zero()
    @points[index] - direction.perpendicular() * distance_at(F64(index) / F64(last))
  })
}

pub fn Track.path(self) -> Text { path_through(@points) }

pub fn path_through(points: [Point]) -> Text {
  "M" + points.map(point => "{point.x.to_fixed(1)},{point.y.to_fixed(1)}").join(" ")
}

pub fn middle_of(room: Room) -> Point {
  vec2(F64(room.column) + 0.5, F64(room.row) + 0.5) * room_size
}

// The track through a room whose middle is at `middle`.
pub fn through_room(middle: Point, tile: Tile?, way_in: Heading, way_out: Heading) -> Track {
  ahead = toward(way_in)
  (entrance, exit) = (middle - ahead * half_room, middle + toward(way_out) * half_room)
  if tile != some(:hairpin(way_in.axis())) { return Track([entrance, middle, exit]) }

  bulge = toward(if way_in.axis() == :level { :up } else { :right }) * 33.0
  (near, far) = (middle - ahead * 16.0, middle + ahead * 16.0)
  Track([entrance, near, near + bulge, far + bulge, far, exit], radius: 16.0)
}

fn toward(heading: Heading) -> Point { vec2(F64(heading.dx), F64(heading.dy)) }
