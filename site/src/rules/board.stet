// Which tile is in which room.
import ./grid { Heading, Room, column_count, row_count }
import ./tiles { Tile, way_out }

pub type Board { tiles: List<Tile?> }
  claim @tiles.size == column_count * row_count

// Reads a plan of the offices, with a line for each floor, and puts the return pipe round them.
pub fn Board.new(plan: Str) -> Board {
  marks = plan.lines().map(floor => "v{floor}v").join("") + ">>>v<<<"
  if marks.size != column_count * row_count { panic("a plan has four floors of five offices") }
  Board { tiles: marks.bytes.map(tile_marked) }
}

// Where a tile has an axis, its capital letter is the upright one.
fn tile_marked(mark: u8) -> Tile? {
  match mark {
    '.' => none
    '^' => :junction(:up)
    '>' => :junction(:right)
    'v' => :junction(:down)
    '<' => :junction(:left)
    'U' => :fork(:up)
    'R' => :fork(:right)
    'D' => :fork(:down)
    'L' => :fork(:left)
    '/' => :bend(:rising)
    '7' => :bend(:falling)
    'H' => :hairpin(:upright)
    'h' => :hairpin(:level)
    'T' => :twist(:upright)
    't' => :twist(:level)
    'I' => :in_tray(:upright)
    'i' => :in_tray(:level)
    else => panic("a plan has an unknown mark")
  }
}

pub fn Board.at(self, room: Room) -> Tile? {
  if room.is_inside() { @tiles[index_of(room)] } else { none }
}

pub fn Board.with_tile(self, room: Room, tile: Tile) -> Board {
  require room.is_inside()
  claim result.at(room) == tile
  claim every other: Room { other == room or result.at(other) == @at(other) }

  var changed = self
  changed.tiles[index_of(room)] = tile
  changed
}

fn index_of(room: Room) -> Int { room.row * column_count + room.column }

// Whether any run of tube takes a piece that's entering `from` on to `goal`.
pub fn Board.leads_to(self, from: Room, heading: Heading, goal: Room) -> Bool {
  var open: List<(Room, Heading)> = [(from, heading)]
  var seen = List<Int>()
  while open.pop() is some((room, way_in)) {
    if room == goal { return true }
    if not room.is_inside() { continue }

    entrance = index_of(room) * Heading.all.size + Int(way_in)
    if seen.has(entrance) { continue }
    seen.push(entrance)

    onward = way_out(@at(room), way_in) else continue
    open.push((room.next(onward), onward))
    if @at(room) is some(:fork(spout)) { open.push((room.next(spout), spout)) }
  }

  false
}
