// Which tile is in which room.
import ./grid {
  Door, Heading, Room, column_count, door_count, offices, row_count, there_are_few_doors,
}
import ./tiles { Tile, way_out }

part proofs/reach

pub type Board { tiles: List<Tile?> }
  claim @tiles.size == column_count * row_count

// Reads a plan of the offices, with a line for each floor, and puts the return pipe round them.
pub fn Board.new(plan: Str) -> Board {
  claim result.has_return_pipe()

  marks = plan.lines().join("")
  if marks.size != offices.size { panic("a plan has four floors of five offices") }
  Board {
    tiles: List.filled_by(column_count * row_count, index => {
      room = Room { column: index % column_count, row: index / column_count }
      if room.is_office() {
        tile_marked(marks[room.row * 5 + room.column - 1])
      } else {
        some(:junction(pipe_outlet(room)))
      }
    }),
  }
}

// Where a tile has an axis, its capital letter is the upright one.
fn tile_marked(mark: u8) -> Tile? {
  match mark {
    '.' => none
    '^' => :junction(:up)
    '>' => :junction(:right)
    'v' => :junction(:down)
    '<' => :junction(:left)
    'U' => :fork(:up)
    'R' => :fork(:right)
    'D' => :fork(:down)
    'L' => :fork(:left)
    '/' => :bend(:rising)
    '7' => :bend(:falling)
    'H' => :hairpin(:upright)
    'h' => :hairpin(:level)
    'T' => :twist(:upright)
    't' => :twist(:level)
    'I' => :in_tray(:upright)
    'i' => :in_tray(:level)
    else => panic("a plan has an unknown mark")
  }
}

pub fn Board.at(self, room: Room) -> Tile? {
  if room.is_inside() { @tiles[index_of(room)] } else { none }
}

pub fn Board.with_tile(self, room: Room, tile: Tile) -> Board {
  require room.is_inside()
  claim result.at(room) == tile
  claim every other: Room { other == room or result.at(other) == @at(other) }

  var changed = self
  changed.tiles[index_of(room)] = tile
  changed
}

fn index_of(room: Room) -> Int { room.row * column_count + room.column }

// The return pipe runs down both sides, and along the bottom to the middle.
pub spec fn Board.has_return_pipe(self) -> Bool {
  every row in 0..row_count {
    every column in 0..column_count {
      room = Room { column, row }
      room.is_office() or @at(room) == some(:junction(pipe_outlet(room)))
    }
  }
}

fn pipe_outlet(room: Room) -> Heading {
  if room.row < 4 or room.column == 3 { :down } else if room.column < 3 { :right } else { :left }
}

pub spec fn Board.has_junction(self, room: Room) -> Bool { @at(room) is some(:junction(_)) }

// The doors that a room's tubes lead to from this one, with a fork's spout last.
pub spec fn Board.doors_after(self, door: Door) -> [Door] {
  if not door.room.is_inside() { return [] }
  onward = way_out(@at(door.room), door.heading) else return []
  some(:fork(spout)) = @at(door.room) else return [door.room.exit(onward)]
  [door.room.exit(onward), door.room.exit(spout)]
}

// A number of rooms, which has no limit.
pub spec data Distance { rooms: Int }

pub spec fn Board.reaches_within(self, from: Door, goal: Room, rooms: Int) -> Bool {
  decreases max(rooms, 0)

  from.room == goal
    or (rooms > 0 and any next in @doors_after(from) { @reaches_within(next, goal, rooms - 1) })
}

// Whether any run of tube goes on from this door to `goal`.
pub spec fn Board.reaches(self, from: Door, goal: Room) -> Bool {
  any distance: Distance { @reaches_within(from, goal, distance.rooms) }
}

pub fn Board.leads_to(self, from: Door, goal: Room) -> Bool {
  claim terminates
  claim never panics
  claim result == @reaches(from, goal)

  var open: List<Door> = [from], seen = List<Door>()
  while open.pop() is some(door) {
    invariant every it in open {
      if @reaches(it, goal) { @reaches(from, goal) }
    }

    invariant @is_explored(seen, open, from, goal)
    invariant seen.all_distinct(it => it) and every it in seen { it.room.is_inside() }
    decreases (door_count - seen.size, open.size)

    proof reach_carries_back(self, door, goal)
    room = door.room
    if room == goal { return true }
    if not room.is_inside() or seen.has(door) { continue }
    seen.push(door)
    proof there_are_few_doors(seen)

    open.push(room.exit(way_out(@at(room), door.heading) else continue))
    if @at(room) is some(:fork(spout)) { open.push(room.exit(spout)) }
  }

  prove every distance: Distance { not @reaches_within(from, goal, distance.rooms) } by {
    no_way_is_missed(self, seen, from, goal, distance.rooms)
  }

  false
}
