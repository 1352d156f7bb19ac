// Everything that both players can see, and which moves are legal there. No order is kept here.
import ./board { Board }
import ./grid { Heading, Room, floor_count, offices }
import ./lap { Lap, blow }
import ./proofs/drain { Drain }
import ./proofs/following { draining_is_safe }
import ./proofs/steps { can_get_home }
import ./sandwich { Stack, is_on_the_menu, is_whole, menu }
import ./tiles { Kind, Tile }

pub const laps_per_floor = 3
pub const last_lap = laps_per_floor * floor_count

const every_tile: List<Tile> = Kind.all.flat_map(kind => kind.sample.rotations())

const every_move: List<Move> = offices.flat_map(room => every_tile.map(tile => Move { room, tile }))

pub type Player = you | basement

// A move leaves this tile in this room. If one of its kind is already there, the move rotates it.
pub data Move { room: Room, tile: Tile }

// A move, and the sandwich that its lap delivers.
pub data Choice { move: Move, made: Stack }

// Why a move is refused before the blower is even tried.
pub type Objection = not_an_office | still_warm | no_change | too_dark

pub type Position {
  pub readonly board: Board,
  pub readonly sandwich: Stack,
  // Every way that the sandwich has been stacked in this round, including how it is now.
  pub readonly seen: List<Stack>,
  pub readonly laps: Int = 0,
  pub readonly warm_room: Room? = none,
}
  // However the game goes, the sandwich has each filling exactly once.
  claim is_whole(@sandwich)
  claim @seen.size == @laps + 1 and @seen.last() == @sandwich

  // The tubes always work.
  claim @board.has_return_pipe() and can_get_home(@board, 4)

pub fn Position.new(board: Board, sandwich: Stack) -> Position {
  require is_whole(sandwich)
  proved require board.has_return_pipe()

  if blow(board, sandwich).delivery() is none { panic("a round starts with tubes that work") }
  Position { board, sandwich, seen: [sandwich] }
}

pub fn Position.mover(self) -> Player {
  if @laps % 2 == 0 { :you } else { :basement }
}

// The lights go out from the top floor down.
pub fn Position.dark_floors(self) -> Int { @laps / laps_per_floor }

pub fn Position.is_dark(self, room: Room) -> Bool { room.row < @dark_floors() }

pub fn Position.is_rotation(self, move: Move) -> Bool {
  @board.at(move.room) is some(tile) and tile.kind() == move.tile.kind()
}

pub fn Position.objection(self, move: Move) -> Objection? {
  // A move changes an office that isn't warm. A floor goes dark every three laps, from the top
  // down, and there a tile can only be rotated.
  claim (result is none)
    == (1 <= move.room.column <= 5
      and 0 <= move.room.row <= 3
      and @warm_room != move.room
      and @board.at(move.room) != move.tile
      and (@laps < 3 * (move.room.row + 1) or @board.at(move.room)?.kind() == move.tile.kind()))

  if not move.room.is_office() { return :not_an_office }
  if @warm_room == move.room { return :still_warm }
  if @board.at(move.room) == move.tile { return :no_change }
  if @is_dark(move.room) and not @is_rotation(move) { return :too_dark }
  none
}

pub fn Position.preview(self, move: Move) -> Lap {
  blow(@board.with_tile(move.room, move.tile), @sandwich)
}

// The position after a move and its lap, or none if the move is illegal.
pub fn Position.after(self, move: Move) -> Position? {
  claim terminates
  claim never panics

  // A move is legal only if every piece gets home.
  claim (result is not none) == (@objection(move) is none and @preview(move).ending is :home(_))
  claim if result is some(next) { @preview(move).ending == :home(next.sandwich) }

  // It changes its own room and no other, and leaves that room warm.
  claim if result is some(next) {
    next.board.at(move.room) == move.tile and next.warm_room == move.room and every other: Room {
      other == move.room or next.board.at(other) == @board.at(other)
    }
  }

  // It counts as one lap, and no sandwich that has been round is forgotten.
  claim if result is some(next) {
    next.laps == @laps + 1 and next.seen == @seen + [next.sandwich]
  }

  if @objection(move) is not none { return none }
  board = @board.with_tile(move.room, move.tile)
  sandwich = try blow(board, @sandwich).delivery()
  Position { board, sandwich, seen: @seen + [sandwich], laps: @laps + 1, warm_room: move.room }
}

// Whether some legal move makes this sandwich.
pub spec fn Position.can_make(self, stack: Stack) -> Bool {
  any move: Move { @after(move) is some(next) and next.sandwich == stack }
}

// Whether every legal move does.
pub spec fn Position.must_make(self, stack: Stack) -> Bool {
  every move: Move {
    if @after(move) is some(next) { next.sandwich == stack }
  }
}

// The first floor is lit to the last, only one of its end rooms can be warm, and either can always
// take a junction that empties into the return pipe.
spec fn Position.spare_move(self) -> Move {
  (left, right) = (Room { column: 1, row: 3 }, Room { column: 5, row: 3 })
  (room, outward) = if @warm_room == left { (right, Heading.right) } else { (left, Heading.left) }
  Move {
    room,
    tile: :junction(if @board.at(room) == some(:junction(:down)) { outward } else { :down }),
  }
}

pub proof fn there_is_always_a_legal_move(position: Position) {
  require position.laps < 12
  claim position.after(position.spare_move()) is not none

  Move { room, tile } = position.spare_move()
  draining_is_safe(
    Drain { original: position.board, board: position.board.with_tile(room, tile), corner: room },
    4,
  )
}

// Even the moves that are off the route have to be tried, since a tile there can leave two
// junctions waiting for each other.
pub fn Position.choices(self) -> List<Choice> {
  // It has every legal move and no other, each with the sandwich that it makes.
  claim every choice in result { @after(choice.move)?.sandwich == choice.made }
  claim every move: Move {
    if @after(move) is some(next) { result.has(Choice { move, made: next.sandwich }) }
  }

  claim if @laps < 12 { not result.is_empty() }

  found = every_move.filter_map(move => Choice { move, made: try @after(move)?.sandwich })
  proof every_move_is_listed()
  prove every move in every_move { @after(move) returns _ }
  proof if @laps < 12 { there_is_always_a_legal_move(self) }
  found
}

proof fn every_move_is_listed() {
  claim every move: Move {
    if move.room.is_office() { every_move.has(move) }
  }

  prove every tile: Tile { every_tile.has(tile) }
  prove every room: Room {
    if room.is_office() { offices.has(room) }
  }

  prove every room in offices {
    every tile in every_tile { every_move.has(Move { room, tile }) }
  }
}

// Every sandwich that the next move could make.
pub fn Position.within_reach(self) -> List<Stack> {
  claim every stack in result { @laps < 12 and @can_make(stack) }
  claim every move: Move {
    if @laps < 12 and @after(move) is some(next) { result.has(next.sandwich) }
  }

  if @laps >= last_lap { return [] }
  made = @choices().map(choice => choice.made)
  prove every stack in made { @can_make(stack) and is_whole(stack) }
  prove every stack in made { menu.has(stack) } by { is_on_the_menu(stack) }
  prove every move: Move {
    if @after(move) is some(next) { made.has(next.sandwich) }
  }

  menu.filter(stack => made.has(stack))
}
