// Which tile is in which room.
import ./grid { Door, Room, column_count, door_count, row_count, there_are_few_doors }
import ./tiles { Tile, way_out }

pub type Board { tiles: List<Tile?> }
  claim @tiles.size == column_count * row_count

// Reads a plan of the offices, with a line for each floor, and puts the return pipe round them.
pub fn Board.new(plan: Str) -> Board {
  marks = plan.lines().map(floor => "v{floor}v").join("") + ">>>v<<<"
  if marks.size != column_count * row_count { panic("a plan has four floors of five offices") }
  Board { tiles: marks.bytes.map(tile_marked) }
}

// Where a tile has an axis, its capital letter is the upright one.
fn tile_marked(mark: u8) -> Tile? {
  match mark {
    '.' => none
    '^' => :junction(:up)
    '>' => :junction(:right)
    'v' => :junction(:down)
    '<' => :junction(:left)
    'U' => :fork(:up)
    'R' => :fork(:right)
    'D' => :fork(:down)
    'L' => :fork(:left)
    '/' => :bend(:rising)
    '7' => :bend(:falling)
    'H' => :hairpin(:upright)
    'h' => :hairpin(:level)
    'T' => :twist(:upright)
    't' => :twist(:level)
    'I' => :in_tray(:upright)
    'i' => :in_tray(:level)
    else => panic("a plan has an unknown mark")
  }
}

pub fn Board.at(self, room: Room) -> Tile? {
  if room.is_inside() { @tiles[index_of(room)] } else { none }
}

pub fn Board.with_tile(self, room: Room, tile: Tile) -> Board {
  require room.is_inside()
  claim result.at(room) == tile
  claim every other: Room { other == room or result.at(other) == @at(other) }

  var changed = self
  changed.tiles[index_of(room)] = tile
  changed
}

fn index_of(room: Room) -> Int { room.row * column_count + room.column }

pub spec fn Board.has_junction(self, room: Room) -> Bool { @at(room) is some(:junction(_)) }

// Whether any run of tube takes a piece on from this door to `goal`.
pub fn Board.leads_to(self, from: Door, goal: Room) -> Bool {
  claim terminates

  var open: List<Door> = [from], seen = List<Door>()
  while open.pop() is some(door) {
    invariant seen.all_distinct(it => it) and every it in seen { it.room.is_inside() }
    invariant seen.size <= door_count
    decreases (door_count - seen.size, open.size)

    room = door.room
    if room == goal { return true }
    if not room.is_inside() or seen.has(door) { continue }
    seen.push(door)
    proof there_are_few_doors(seen)

    open.push(room.exit(way_out(@at(room), door.heading) else continue))
    if @at(room) is some(:fork(spout)) { open.push(room.exit(spout)) }
  }

  false
}
