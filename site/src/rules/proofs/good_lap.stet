// What's true of any history that gets home.
import ../board { Board }
import ../grid { Door, Room, home }
import ../pieces { Piece }
import ../tiles { way_out }
import ./ending {
  each_door_is_one_deeper, a_step_nears_the_end, are_on_runs, depth, door_before, too_far,
}
import ./steps { History, Stage }

pub spec fn is_good(lap: History, board: Board, thickness: Int) -> Bool {
  lap.is_lawful(board, thickness) and lap.end.is_home()
}

// Of the junctions that this door leads to, the same ones have opened.
pub spec fn are_alike_ahead(one: Stage, other: Stage, board: Board, door: Door) -> Bool {
  every room: Room {
    if board.has_junction(room) and board.reaches(door, room) {
      one.has_worked(room) == other.has_worked(room)
    }
  }
}

// The first step from this one on that moves the piece.
pub spec fn turn_of(piece: Piece, lap: History, from: Int) -> Int {
  require from >= 0
  decreases max(lap.steps.size - from, 0)

  if from >= lap.steps.size or lap.steps[from].taken.has(piece) {
    from
  } else {
    turn_of(piece, lap, from + 1)
  }
}

// Each piece gets its turn, and no junction ahead of it opens while it waits.
pub proof fn its_turn_comes(lap: History, board: Board, thickness: Int, piece: Piece, from: Int) {
  require is_good(lap, board, thickness), 0 <= from <= lap.steps.size
  require lap.stage(from).flying.has(piece), piece.room != home
  decreases lap.steps.size - from

  spec turn = turn_of(piece, lap, from)
  claim from <= turn < lap.steps.size and lap.steps[turn].taken.has(piece)
  claim are_alike_ahead(lap.stage(from), lap.stage(turn), board, piece.door())

  prove (lap.steps[from].taken + lap.steps[from].rest).has(piece)
  if not lap.steps[from].taken.has(piece) { its_turn_comes(lap, board, thickness, piece, from + 1) }
}

pub proof fn work_is_remembered(lap: History, board: Board, thickness: Int, early: Int, late: Int) {
  require lap.is_lawful(board, thickness), 0 <= early < late <= lap.steps.size
  decreases late
  claim lap.stage(late).has_worked(lap.steps[early].room)

  if early < late - 1 { work_is_remembered(lap, board, thickness, early, late - 1) }
}

pub spec fn uses(lap: History, door: Door) -> Bool {
  any step in lap.steps {
    any piece in step.taken { piece.door() == door }
  }
}

// If a lap uses a door, it gets through the room, and uses the next one.
proof fn it_goes_on(lap: History, board: Board, thickness: Int, door: Door) {
  require is_good(lap, board, thickness), uses(lap, door)
  claim goes_on(lap, board, door)

  prove every index, step in lap.steps {
    every piece in step.taken { goes_on(lap, board, piece.door()) }
  } by {
    prove step.is_lawful(board) and step.before.flying.has(piece)
    it_keeps_to_runs(lap, board, thickness, index)
    if step.made[0].room != home {
      its_turn_comes(lap, board, thickness, step.made[0], index + 1)
    }
  }
}

spec fn goes_on(lap: History, board: Board, door: Door) -> Bool {
  door.room.is_inside()
    and depth(board, door) < too_far
    and way_out(board.at(door.room), door.heading) is some(onward)
    and (door.room.next(onward) == home or uses(lap, door.room.exit(onward)))
}

proof fn it_keeps_to_runs(lap: History, board: Board, thickness: Int, count: Int) {
  require lap.is_lawful(board, thickness), 0 <= count <= lap.steps.size
  decreases count
  claim are_on_runs(board, lap.stage(count).flying)

  if count > 0 {
    it_keeps_to_runs(lap, board, thickness, count - 1)
    a_step_nears_the_end(board, lap.steps[count - 1])
  }
}

// A piece that went back along another's run would be lost at the start of it.
proof fn no_run_is_retraced(lap: History, board: Board, thickness: Int, door: Door) {
  require is_good(lap, board, thickness), board.has_return_pipe()
  require door.room.is_office(), depth(board, door) < too_far
  decreases depth(board, door)

  spec back = door.room.exit(door.heading.opposite())
  claim not uses(lap, back)

  each_door_is_one_deeper(board, door)
  if uses(lap, back) {
    it_goes_on(lap, board, thickness, back)
    if door_before(board, door) is some(earlier) {
      no_run_is_retraced(lap, board, thickness, earlier)
    }
  }
}

// So no fork is crossed from both sides, and no spout is shared.
pub proof fn a_fork_is_one_way(lap: History, board: Board, thickness: Int, door: Door) {
  require is_good(lap, board, thickness), board.has_return_pipe()
  require board.at(door.room) is some(:fork(_)), uses(lap, door)

  spec facing = Door { room: door.room, heading: door.heading.opposite() }
  claim not uses(lap, facing)

  it_goes_on(lap, board, thickness, door)
  no_run_is_retraced(lap, board, thickness, door)
  if uses(lap, facing) { it_goes_on(lap, board, thickness, facing) }
}
