// A lap as the proofs see it: a series of steps, each of which works one room. They only follow
// where the pieces go and how thick they are, and not their fillings or their timing.
import ../board { Board }
import ../grid { Door, Room }
import ../pieces { Leg, Piece }
import ../tiles { way_out }

pub spec data Stage { flying: List<Piece>, legs: List<Leg> }

// The pieces in `taken` become those in `made`, while the rest wait.
pub spec data Step {
  before: Stage,
  room: Room,
  taken: List<Piece>,
  made: List<Piece>,
  rest: List<Piece>,
  after: Stage,
}

pub spec fn Stage.has_passed(self, door: Door) -> Bool {
  any leg in @legs { leg.entering.door() == door }
}

pub spec fn Stage.has_worked(self, room: Room) -> Bool {
  any leg in @legs { leg.entering.room == room }
}

// The step that moves this piece, along with any others that are in the same junction.
pub spec fn Stage.step_to(self, after: Stage, board: Board, index: Int) -> Step {
  require 0 <= index < @flying.size

  room = @flying[index].room
  (taken, rest) = if board.has_junction(room) {
    (@flying.filter(piece => piece.room == room), @flying.filter(piece => piece.room != room))
  } else {
    (@flying[index..=index], @flying[..index] + @flying[index + 1..])
  }

  made = after.flying[min(rest.size, after.flying.size)..]
  Step { before: self, room, taken, made, rest, after }
}

pub spec fn Step.is_lawful(self, board: Board) -> Bool {
  @room.is_inside()
    and not @taken.is_empty()
    and (every it in @taken {
      it.room == @room and way_out(board.at(@room), it.heading) is not none
    })
    and is_permutation(@taken + @rest, @before.flying)
    and @after.flying == @rest + @made
    and @is_recorded()
    and @suits_its_tile(board)
}

pub spec fn Step.is_recorded(self) -> Bool {
  (every room: Room {
    @after.has_worked(room) == (@before.has_worked(room) or room == @room)
  })
    and every door: Door {
      @after.has_passed(door) == (@before.has_passed(door) or @taken.any(it => it.door() == door))
    }
}

pub spec fn Step.suits_its_tile(self, board: Board) -> Bool {
  some(:junction(outlet)) =
    board.at(@room) else return @taken is [piece] and piece.becomes(@made, board.at(@room))

  @made is [piled]
    and piled.door() == @room.exit(outlet)
    and piled.layers.size == @taken.sum(piece => piece.layers.size)
    and not @before.has_worked(@room)
}
