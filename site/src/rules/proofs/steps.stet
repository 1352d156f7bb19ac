// A lap as the proofs see it: a series of steps, each of which works one room. They only follow
// where the pieces go and how thick they are, and not their fillings or their timing.
import ../board { Board }
import ../grid { Door, Room, home, inlet }
import ../pieces { Leg, Piece, thickness_of }
import ../tiles { way_out }

pub spec data Stage { flying: List<Piece>, legs: List<Leg> }

// The pieces in `taken` become those in `made`, while the rest wait.
pub spec data Step {
  before: Stage,
  room: Room,
  taken: List<Piece>,
  made: List<Piece>,
  rest: List<Piece>,
  after: Stage,
}

// No leg takes as long as 100 ticks, so no time can overflow.
pub spec fn Stage.is_in_bounds(self) -> Bool {
  not @flying.is_empty()
    and thickness_of(@flying) <= 4
    and every piece in @flying { 0 <= piece.time <= 100 * @legs.size }
}

pub spec fn Stage.has_passed(self, door: Door) -> Bool {
  any leg in @legs { leg.entering.door() == door }
}

pub spec fn Stage.has_worked(self, room: Room) -> Bool {
  any leg in @legs { leg.entering.room == room }
}

// The step that moves this piece, along with any others that are in the same junction.
pub spec fn Stage.step_to(self, after: Stage, board: Board, index: Int) -> Step {
  require 0 <= index < @flying.size

  room = @flying[index].room
  (taken, rest) = if board.has_junction(room) {
    (@flying.filter(piece => piece.room == room), @flying.filter(piece => piece.room != room))
  } else {
    (@flying[index..=index], @flying[..index] + @flying[index + 1..])
  }

  made = after.flying[min(rest.size, after.flying.size)..]
  Step { before: self, room, taken, made, rest, after }
}

pub spec fn Step.is_lawful(self, board: Board) -> Bool {
  @room.is_inside()
    and not @taken.is_empty()
    and (every it in @taken {
      it.room == @room and way_out(board.at(@room), it.heading) is not none
    })
    and is_permutation(@taken + @rest, @before.flying)
    and @after.flying == @rest + @made
    and @is_recorded()
    and @suits_its_tile(board)
}

pub spec fn Step.is_recorded(self) -> Bool {
  (every room: Room {
    @after.has_worked(room) == (@before.has_worked(room) or room == @room)
  })
    and every door: Door {
      @after.has_passed(door) == (@before.has_passed(door) or @taken.any(it => it.door() == door))
    }
}

// A junction opens once, when no piece elsewhere could reach it. Any other room takes one piece.
pub spec fn Step.suits_its_tile(self, board: Board) -> Bool {
  some(:junction(outlet)) =
    board.at(@room) else return @taken is [piece] and piece.becomes(@made, board.at(@room))

  @made is [piled]
    and piled.door() == @room.exit(outlet)
    and piled.layers.size == thickness_of(@taken)
    and not @before.has_worked(@room)
    and every other in @rest {
      other.room != @room and not board.reaches(other.door(), @room)
    }
}

pub spec data History { steps: List<Step>, end: Stage }

// How things stood after this many steps.
pub spec fn History.stage(self, count: Int) -> Stage {
  if 0 <= count < @steps.size { @steps[count].before } else { @end }
}

pub const first_door = Door { room: inlet, heading: :down }

pub spec fn History.is_lawful(self, board: Board, thickness: Int) -> Bool {
  @stage(0).legs.is_empty()
    and @stage(0).flying is [whole]
    and (whole.door(), whole.layers.size) == (first_door, thickness)
    and every index, step in @steps { step.is_lawful(board) and step.after == @stage(index + 1) }
}

pub spec fn Stage.is_home(self) -> Bool { @flying is [whole] and whole.room == home }

// A piece is lost, or else none can move.
pub spec fn Stage.is_astray(self, board: Board) -> Bool {
  (any piece in @flying { @loses(piece, board) })
    or (not @is_home() and every piece in @flying { is_held_up(piece, @flying, board) })
}

// It has left the building, run into a tile the wrong way, or come to a junction that has opened.
pub spec fn Stage.loses(self, piece: Piece, board: Board) -> Bool {
  (piece.room != home and not piece.room.is_inside())
    or way_out(board.at(piece.room), piece.heading) is none
    or (board.has_junction(piece.room) and @has_worked(piece.room))
}

pub spec fn is_held_up(piece: Piece, flying: [Piece], board: Board) -> Bool {
  piece.room == home
    or (board.has_junction(piece.room) and any other in flying {
      other.room != piece.room and board.reaches(other.door(), piece.room)
    })
}

// Whether lawful steps, in some order, bring a sandwich of this many layers home.
pub spec fn can_get_home(board: Board, thickness: Int) -> Bool {
  opaque
  any history: History {
    history.is_lawful(board, thickness) and history.end.is_home()
  }
}

pub spec fn can_go_astray(board: Board, thickness: Int) -> Bool {
  opaque
  any history: History {
    history.is_lawful(board, thickness) and history.end.is_astray(board)
  }
}

pub proof fn a_history_is_a_witness(board: Board, thickness: Int, history: History) {
  require history.is_lawful(board, thickness)
  claim if history.end.is_home() { can_get_home(board, thickness) }
  claim if history.end.is_astray(board) { can_go_astray(board, thickness) }
}

pub spec fn History.then(self, step: Step) -> History {
  History { steps: @steps + [step], end: step.after }
}

pub proof fn a_history_goes_on(board: Board, thickness: Int, history: History, step: Step) {
  require history.is_lawful(board, thickness), step.is_lawful(board), step.before == history.end
  claim history.then(step).is_lawful(board, thickness)
}
