// Why every lap ends. Each junction opens once at most, and a piece can be peeled only so often. In
// between, a piece follows a run of tube that starts at the roof, a spout or an outlet. No other
// tube joins that run, so it can't come back on itself, and the building has only so many doors.
import ../board { Board }
import ../grid { Door, Room, column_count, door_count, row_count, there_are_few_doors }
import ../pieces { Piece }
import ../tiles { way_out }
import ./steps { Stage, Step }

// No run is this long.
pub const too_far = door_count + 2

// A run starts at a door that no piece could go back through.
pub spec fn starts_a_run(board: Board, door: Door) -> Bool {
  if not door.room.is_inside() { return true }
  back = door.room.exit(door.heading.opposite())
  not back.room.is_inside() or way_out(board.at(back.room), back.heading) is none
}

// The door before this one in its run.
pub spec fn door_before(board: Board, door: Door) -> Door? {
  if starts_a_run(board, door) { return none }
  room = door.room.next(door.heading.opposite())
  if board.has_junction(room) { return none }
  Door { room, heading: try way_out(board.at(room), door.heading) }
}

// How far along its run a door is, counting no further than the limit.
spec fn depth_up_to(board: Board, door: Door, limit: Int) -> Int {
  require limit >= 0
  claim 0 <= result <= limit

  if limit == 0 or starts_a_run(board, door) { return 0 }
  earlier = door_before(board, door) else return limit
  1 + depth_up_to(board, earlier, limit - 1)
}

pub spec fn depth(board: Board, door: Door) -> Int { depth_up_to(board, door, too_far) }

proof fn a_limit_only_caps(board: Board, door: Door, limit: Int) {
  require limit >= 0
  claim depth_up_to(board, door, limit) == min(depth_up_to(board, door, limit + 1), limit)

  if limit > 0 and door_before(board, door) is some(earlier) {
    a_limit_only_caps(board, earlier, limit - 1)
  }
}

pub proof fn each_door_is_one_deeper(board: Board, door: Door) {
  require depth(board, door) < too_far
  claim if door_before(board, door) is some(earlier) {
    depth(board, door) == depth(board, earlier) + 1
  } else {
    starts_a_run(board, door)
  }

  if door_before(board, door) is some(earlier) { a_limit_only_caps(board, earlier, too_far - 1) }
}

// The doors of a run, as far as this one.
spec fn run_to(board: Board, door: Door) -> [Door] {
  require door.room.is_inside(), depth(board, door) < too_far
  decreases depth(board, door)
  claim result.size == depth(board, door) + 1
  claim every index, it in result { it.room.is_inside() and depth(board, it) == index }

  earlier = door_before(board, door) else return [door]
  each_door_is_one_deeper(board, door)
  run_to(board, earlier) + [door]
}

proof fn a_run_is_short(board: Board, door: Door) {
  require door.room.is_inside(), depth(board, door) < too_far
  claim depth(board, door) < door_count

  there_are_few_doors(run_to(board, door))
}

// None of these pieces is on a closed ring of tube.
pub spec fn are_on_runs(board: Board, pieces: [Piece]) -> Bool {
  every piece in pieces { depth(board, piece.door()) < too_far }
}

// At most how many rooms these pieces could go through, if no junction were to open.
pub spec fn steps_left(board: Board, pieces: [Piece]) -> Int {
  claim result >= 0

  pieces.sum(piece => steps_for(board, piece))
}

spec fn steps_for(board: Board, piece: Piece) -> Int {
  claim result >= 0

  if piece.room.is_inside() {
    max(3 * piece.layers.size - 2, 1) * too_far - depth(board, piece.door())
  } else {
    0
  }
}

const every_room: List<Room> = List.filled_by(column_count * row_count, i => Room {
  column: i % column_count,
  row: i / column_count,
})

pub spec fn rooms_left(stage: Stage) -> Int { every_room.count(room => not stage.has_worked(room)) }

proof fn a_piece_gets_further(board: Board, piece: Piece, parts: [Piece]) {
  require piece.room.is_inside(), not board.has_junction(piece.room)
  require depth(board, piece.door()) < too_far, piece.becomes(parts, board.at(piece.room))
  claim are_on_runs(board, parts) and steps_left(board, parts) < steps_for(board, piece)

  a_run_is_short(board, piece.door())
  a_limit_only_caps(board, piece.door(), too_far - 1)
  prove if parts[0].room.is_inside() { door_before(board, parts[0].door()) == piece.door() }
  prove if parts.size > 1 { door_before(board, parts[1].door()) is none }
  prove parts == [parts[0]] or parts == [parts[0], parts[1]]
}

pub proof fn a_step_nears_the_end(board: Board, step: Step) {
  spec (before, after) = (step.before, step.after)

  require step.is_lawful(board), are_on_runs(board, before.flying)

  claim are_on_runs(board, after.flying)
  claim rooms_left(after) <= rooms_left(before)
  claim rooms_left(after) < rooms_left(before)
    or steps_left(board, after.flying) < steps_left(board, before.flying)

  prove every_room.has(step.room)
  prove are_on_runs(board, step.taken + step.rest)
  if board.has_junction(step.room) {
    prove door_before(board, step.made[0].door()) is none
    prove rooms_left(after) < rooms_left(before)
  } else {
    a_piece_gets_further(board, step.taken[0], step.made)
    prove steps_left(board, before.flying) == steps_left(board, step.taken + step.rest)
  }
}
