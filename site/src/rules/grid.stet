// The building is a grid of rooms. The offices are in the middle, and the return pipe runs down
// both sides and along the bottom.

pub const column_count = 7
pub const row_count = 5
pub const floor_count = 4

pub table Heading | dx: Int | dy: Int {
  up              | 0       | -1
  right           | 1       | 0
  down            | 0       | 1
  left            | -1      | 0
}

pub type Axis = upright | level

pub fn Heading.clockwise(self) -> Heading {
  match self {
    :up => :right
    :right => :down
    :down => :left
    :left => :up
  }
}

pub fn Heading.opposite(self) -> Heading { @clockwise().clockwise() }

pub fn Heading.axis(self) -> Axis {
  if self is :up | :down { :upright } else { :level }
}

// Row 0 is the top floor. A Room may lie outside the building.
pub data Room { column: Int, row: Int }

// A lap comes down from the roof into this room.
pub const inlet = Room { column: 3, row: 0 }

// A piece is home when it gets here, just under the middle of the return pipe.
pub const home = Room { column: 3, row: 5 }

// The rooms that players may work in.
pub const offices: List<Room> = List.filled_by(20, i => Room { column: 1 + i % 5, row: i / 5 })

pub fn Room.next(self, heading: Heading) -> Room {
  Room { column: @column + heading.dx, row: @row + heading.dy }
}

pub fn Room.is_inside(self) -> Bool { 0 <= @column < column_count and 0 <= @row < row_count }

pub fn Room.is_office(self) -> Bool { 0 < @column < column_count - 1 and 0 <= @row < floor_count }

// The number on an office's door, such as 403 for the third on the fourth floor.
pub fn Room.number(self) -> Int { (floor_count - @row) * 100 + @column }

pub fn Room.numbered(number: Int) -> Room {
  Room { column: number % 100, row: floor_count - number / 100 }
}

// The way into a room, for a piece that has this heading.
pub data Door { room: Room, heading: Heading }

pub const door_count = column_count * row_count * Heading.all.size

// The door that a piece comes to, if it leaves this room with this heading.
pub fn Room.exit(self, heading: Heading) -> Door { Door { room: @next(heading), heading } }

pub proof fn there_are_few_doors(doors: [Door]) {
  require doors.all_distinct(door => door), every door in doors { door.room.is_inside() }
  claim doors.size <= door_count

  pigeonhole_in_range(
    doors,
    door => (door.room.row * column_count + door.room.column) * 4 + Int(door.heading),
    0,
    door_count,
  )
}
