// Why a lap can't go astray, if some history gets home on the same tubes, or on tubes that differ
// only by a drain's corner. Each of its pieces is either in the drain, or follows one of that
// history's, whatever order they move in.
import ../board { Board, reach_carries_back }
import ../grid { Door, Room, home }
import ../pieces { Piece, thickness_of }
import ./drain { Drain, reach_only_falls, the_drain_runs_down }
import ./good_lap { a_fork_is_one_way, is_good, its_turn_comes, turn_of, uses, work_is_remembered }
import ./steps { History, Stage, Step, can_get_home, can_go_astray, first_door, is_held_up }

// `lap` gets home on the drain's original board.
spec data Guide { lap: History, drain: Drain, thickness: Int }

spec fn Guide.is_sound(self) -> Bool {
  @drain.is_sound() and is_good(@lap, @drain.original, @thickness)
}

spec fn is_covered(piece: Piece, others: [Piece]) -> Bool {
  any other in others {
    other.door() == piece.door() and other.layers.size >= piece.layers.size
  }
}

// Of the offices' junctions that this door leads to, the same ones have opened.
spec fn Guide.sees_alike(self, one: Stage, other: Stage, door: Door) -> Bool {
  every room: Room {
    if @drain.fall(room) == 0
        and @drain.board.has_junction(room)
        and @drain.board.reaches(door, room) {
      one.has_worked(room) == other.has_worked(room)
    }
  }
}

// On this turn the guide moved a piece from the same door, which was at least as thick.
spec fn Guide.leads(self, piece: Piece, stage: Stage, turn: Int) -> Bool {
  0 <= turn < @lap.steps.size
    and is_covered(piece, @lap.steps[turn].taken)
    and @sees_alike(stage, @lap.steps[turn].before, piece.door())
}

spec fn Guide.is_on_course(self, piece: Piece, stage: Stage) -> Bool {
  if @drain.fall(piece.room) != 0 { return @drain.descends(piece.door()) }
  any turn in 0..@lap.steps.size { @leads(piece, stage, turn) }
}

// Nothing can get to a junction of the drain once it has opened.
spec fn Guide.is_drain_clear(self, stage: Stage) -> Bool {
  every piece in stage.flying {
    every room: Room {
      if @drain.fall(room) > 0 and stage.has_worked(room) {
        not @drain.board.reaches(piece.door(), room)
      }
    }
  }
}

spec fn is_fed(door: Door, stage: Stage, board: Board) -> Bool {
  door == first_door or any earlier: Door {
    stage.has_passed(earlier) and board.doors_after(earlier).has(door)
  }
}

// So a junction gets no more pieces than it did from the guide.
spec fn Guide.uses_no_door_twice(self, stage: Stage) -> Bool {
  stage.flying.all_distinct(piece => piece.door())
    and (every piece in stage.flying {
      not stage.has_passed(piece.door()) and is_fed(piece.door(), stage, @drain.board)
    })
    and every door: Door {
      if stage.has_passed(door) {
        is_fed(door, stage, @drain.board) and (@drain.fall(door.room) != 0 or uses(@lap, door))
      }
    }
}

// This holds at every stage of the lap. The lemmas as far as `every_lap_follows` show that a step
// keeps each part of it, and the rest show that such a stage isn't astray.
spec fn Guide.is_followed(self, stage: Stage) -> Bool {
  not stage.flying.is_empty()
    and (every piece in stage.flying { @is_on_course(piece, stage) })
    and @is_drain_clear(stage)
    and @uses_no_door_twice(stage)
}

spec fn Guide.allows(self, step: Step) -> Bool {
  @is_sound() and @is_followed(step.before) and step.is_lawful(@drain.board)
}

proof fn a_step_follows_the_tubes(step: Step, board: Board, made: Piece) {
  require step.is_lawful(board), step.made.has(made)

  spec door = step.taken[0].door()
  claim step.before.flying.has(step.taken[0]) and door.room == step.room
  claim board.doors_after(door).has(made.door()) and made.door() == step.room.exit(made.heading)
  claim every room: Room {
    if board.reaches(made.door(), room) { board.reaches(door, room) }
  }

  prove every room: Room {
    if board.reaches(made.door(), room) { board.reaches(door, room) }
  } by {
    reach_carries_back(board, door, room)
  }
}

proof fn a_pile_is_no_thicker(pieces: [Piece], others: [Piece]) {
  require pieces.all_distinct(piece => piece.door()),
    every piece in pieces { is_covered(piece, others) }
  decreases pieces.size
  claim thickness_of(pieces) <= thickness_of(others)

  if pieces.first() is some(first)
      and others.find_where(it => it.door() == first.door() and it.layers.size >= first.layers.size)
        is some(index) {
    a_pile_is_no_thicker(pieces[1..], others[..index] + others[index + 1..])
  }
}

proof fn a_junction_has_one_turn(guide: Guide, one: Int, other: Int) {
  spec steps = guide.lap.steps

  require guide.is_sound(), 0 <= one < steps.size, 0 <= other < steps.size
  require guide.drain.original.has_junction(steps[one].room), steps[one].room == steps[other].room

  claim one == other

  if one != other {
    work_is_remembered(
      guide.lap,
      guide.drain.original,
      guide.thickness,
      min(one, other),
      max(one, other),
    )
  }
}

proof fn the_guide_made_as_much(guide: Guide, step: Step, turn: Int, made: Piece) {
  require guide.allows(step), guide.drain.fall(step.room) == 0, step.made.has(made)
  require guide.leads(step.taken[0], step.before, turn)
  claim guide.lap.steps[turn].room == step.room and is_covered(made, guide.lap.steps[turn].made)

  model = guide.lap.steps[turn]
  prove model.is_lawful(guide.drain.original) and model.room == step.room
  if guide.drain.board.has_junction(step.room) {
    prove every piece in step.taken {
      every other in 0..guide.lap.steps.size {
        if guide.leads(piece, step.before, other) { other == turn }
      }
    } by {
      a_junction_has_one_turn(guide, turn, other)
    }

    prove every piece in step.taken + step.rest { guide.is_on_course(piece, step.before) }
    a_pile_is_no_thicker(step.taken, model.taken)
  }
}

proof fn a_new_piece_follows(guide: Guide, step: Step, turn: Int, made: Piece) {
  require guide.allows(step), guide.drain.fall(step.room) == 0, step.made.has(made)
  require guide.leads(step.taken[0], step.before, turn)
  claim guide.is_on_course(made, step.after)

  Guide { lap, drain, thickness } = guide
  a_step_follows_the_tubes(step, drain.board, made)
  the_guide_made_as_much(guide, step, turn, made)
  prove lap.steps[turn].is_lawful(drain.original) and lap.steps[turn].after == lap.stage(turn + 1)
  if lap.steps[turn].made.first_where(
    it => it.door() == made.door() and it.layers.size >= made.layers.size
  ) is some(leader) {
    its_turn_comes(lap, drain.original, thickness, leader, turn + 1)
    next = turn_of(leader, lap, turn + 1)
    prove lap.steps[next].is_lawful(drain.original) and made.room.is_inside()
    prove every room: Room {
      if drain.fall(room) == 0 and drain.board.reaches(made.door(), room) {
        drain.original.reaches(made.door(), room)
      }
    } by {
      reach_only_falls(drain, made.door(), room)
    }

    prove guide.leads(made, step.after, next)
  }
}

proof fn each_piece_stays_on_course(guide: Guide, step: Step, piece: Piece) {
  require guide.allows(step), step.after.flying.has(piece)
  claim guide.is_on_course(piece, step.after)

  if step.rest.has(piece) {
    prove (step.taken + step.rest).has(piece) and guide.is_on_course(piece, step.before)
    return
  }

  if guide.drain.fall(step.room) > 0 {
    the_drain_runs_down(guide.drain, step.room)
  } else {
    prove every turn in 0..guide.lap.steps.size {
      if guide.leads(step.taken[0], step.before, turn) { guide.is_on_course(piece, step.after) }
    } by {
      a_new_piece_follows(guide, step, turn, piece)
    }
  }
}

proof fn the_drain_stays_clear(guide: Guide, step: Step, piece: Piece, room: Room) {
  require guide.allows(step), step.after.flying.has(piece)
  require guide.drain.fall(room) > 0, step.after.has_worked(room)
  claim not guide.drain.board.reaches(piece.door(), room)

  drain = guide.drain
  if room == step.room { the_drain_runs_down(drain, room) }
  if not step.rest.has(piece) {
    a_step_follows_the_tubes(step, drain.board, piece)
    if room == step.room and drain.board.reaches(piece.door(), room) {
      reach_only_falls(drain, piece.door(), room)
    }
  }
}

// Tubes merge only at a junction, which opens once, or from both sides of a fork.
proof fn a_new_door_is_unused(guide: Guide, step: Step, made: Piece) {
  require guide.allows(step), step.made.has(made)
  claim not is_fed(made.door(), step.before, guide.drain.board)
  claim is_fed(made.door(), step.after, guide.drain.board)

  (board, door) = (guide.drain.board, step.taken[0].door())
  a_step_follows_the_tubes(step, board, made)
  prove step.after.has_passed(door)
    and not step.before.has_passed(door)
    and made.door() != first_door
  if guide.drain.fall(step.room) > 0 { the_drain_runs_down(guide.drain, step.room) }
  if board.at(step.room) is some(:fork(_)) {
    prove guide.is_on_course(step.taken[0], step.before)
    a_fork_is_one_way(guide.lap, guide.drain.original, guide.thickness, door)
  }
}

proof fn no_door_is_reused(guide: Guide, step: Step) {
  require guide.allows(step)
  claim guide.uses_no_door_twice(step.after)

  board = guide.drain.board
  prove every made in step.made {
    not is_fed(made.door(), step.before, board) and is_fed(made.door(), step.after, board)
  } by {
    a_new_door_is_unused(guide, step, made)
  }

  prove every door: Door {
    if is_fed(door, step.before, board) { is_fed(door, step.after, board) }
  }

  prove every piece in step.taken + step.rest { step.before.flying.has(piece) }
  prove every piece in step.taken + step.rest { is_fed(piece.door(), step.before, board) }
  prove every piece in step.taken {
    guide.drain.fall(piece.room) != 0 or uses(guide.lap, piece.door())
  }

  prove (step.taken + step.rest).all_distinct(piece => piece.door())
  prove every piece in step.rest { not step.after.has_passed(piece.door()) }
}

proof fn every_lap_follows(guide: Guide, lap: History, count: Int) {
  require guide.is_sound(),
    lap.is_lawful(guide.drain.board, guide.thickness),
    0 <= count <= lap.steps.size
  decreases count
  claim guide.is_followed(lap.stage(count))

  if count == 0 { return }

  every_lap_follows(guide, lap, count - 1)
  step = lap.steps[count - 1]
  no_door_is_reused(guide, step)
  prove every piece in step.after.flying { guide.is_on_course(piece, step.after) } by {
    each_piece_stays_on_course(guide, step, piece)
  }

  prove every piece in step.after.flying {
    every room: Room {
      if guide.drain.fall(room) > 0 and step.after.has_worked(room) {
        not guide.drain.board.reaches(piece.door(), room)
      }
    }
  } by {
    the_drain_stays_clear(guide, step, piece, room)
  }
}

proof fn no_piece_is_lost(guide: Guide, stage: Stage, piece: Piece) {
  require guide.is_sound(), guide.is_followed(stage), stage.flying.has(piece)
  claim not stage.loses(piece, guide.drain.board)

  drain = guide.drain
  prove guide.is_on_course(piece, stage)
  reach_carries_back(drain.board, piece.door(), piece.room)
  if drain.fall(piece.room) != 0 and piece.room != home { the_drain_runs_down(drain, piece.room) }
}

spec fn Guide.is_jammed(self, stage: Stage) -> Bool {
  @is_sound()
    and @is_followed(stage)
    and every piece in stage.flying { is_held_up(piece, stage.flying, @drain.board) }
}

// A piece waits only for one whose turn came earlier, so they can't all be waiting.
proof fn no_office_jams(guide: Guide, stage: Stage, piece: Piece, turn: Int) {
  require guide.is_jammed(stage),
    stage.flying.has(piece),
    guide.drain.fall(piece.room) == 0,
    turn >= 0
  decreases turn
  claim not guide.leads(piece, stage, turn)

  Guide { lap, drain, thickness } = guide
  if guide.leads(piece, stage, turn)
      and stage.flying.first_where(
        it => it.room != piece.room and drain.board.reaches(it.door(), piece.room)
      ) is some(other) {
    no_piece_is_lost(guide, stage, piece)
    reach_only_falls(drain, other.door(), piece.room)
    prove lap.steps[turn].is_lawful(drain.original) and lap.steps[turn].room == piece.room
    prove every its_turn in 0..lap.steps.size { not guide.leads(other, stage, its_turn) } by {
      if its_turn < turn { no_office_jams(guide, stage, other, its_turn) }
      if its_turn > turn {
        work_is_remembered(lap, drain.original, thickness, turn, its_turn)
      }
    }
  }
}

// In the drain, a piece waits only for one that's higher up.
proof fn nothing_jams(guide: Guide, stage: Stage, piece: Piece) {
  require stage.flying.has(piece), piece.room != home
  decreases guide.drain.fall(piece.room) + 1
  claim not guide.is_jammed(stage)

  drain = guide.drain
  if not guide.is_jammed(stage) { return }
  if drain.fall(piece.room) == 0 {
    prove every turn in 0..guide.lap.steps.size { not guide.leads(piece, stage, turn) } by {
      no_office_jams(guide, stage, piece, turn)
    }
  } else if stage.flying.first_where(
    it => it.room != piece.room and drain.board.reaches(it.door(), piece.room)
  ) is some(other) {
    reach_only_falls(drain, other.door(), piece.room)
    nothing_jams(guide, stage, other)
  }
}

proof fn no_lap_goes_astray(guide: Guide, lap: History) {
  require guide.is_sound(), lap.is_lawful(guide.drain.board, guide.thickness)
  claim not lap.end.is_astray(guide.drain.board)

  every_lap_follows(guide, lap, lap.steps.size)
  prove every piece in lap.end.flying { not lap.end.loses(piece, guide.drain.board) } by {
    no_piece_is_lost(guide, lap.end, piece)
  }

  if lap.end.flying.first_where(it => it.room != home) is some(piece) {
    nothing_jams(guide, lap.end, piece)
  } else {
    prove lap.end.flying.size < 2 or lap.end.flying[0].door() == lap.end.flying[1].door()
  }
}

pub proof fn draining_is_safe(drain: Drain, thickness: Int) {
  require drain.is_sound(), can_get_home(drain.original, thickness)
  claim not can_go_astray(drain.board, thickness)

  prove every good: History {
    every lap: History {
      if is_good(good, drain.original, thickness) and lap.is_lawful(drain.board, thickness) {
        not lap.end.is_astray(drain.board)
      }
    }
  } by {
    no_lap_goes_astray(Guide { lap: good, drain, thickness }, lap)
  }
}

pub proof fn any_order_will_do(board: Board, thickness: Int) {
  claim if board.has_return_pipe() and can_get_home(board, thickness) {
    not can_go_astray(board, thickness)
  }

  if board.has_return_pipe() and can_get_home(board, thickness) {
    draining_is_safe(Drain { original: board, board, corner: none }, thickness)
  }
}
