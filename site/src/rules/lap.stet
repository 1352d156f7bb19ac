// One lap of the sandwich, from the roof to the desks.
import ./board { Board }
import ./grid { Room, home, inlet }
import ./pieces { Leg, Piece, pile, tally, thickness_of }
import ./proofs/ending { a_step_nears_the_end, are_on_runs, rooms_left, steps_left }
import ./proofs/following { any_order_will_do }
import ./proofs/steps {
  History, Stage, a_history_goes_on, a_history_is_a_witness, can_get_home, can_go_astray,
  is_held_up,
}
import ./sandwich { Filling, Stack }
import ./tiles { way_out }

// Why a piece can't get home.
pub type Trouble = through_the_roof | wrong_way | circling | kept_waiting

pub data Mishap { trouble: Trouble, piece: Piece }
pub type Ending = home(Stack) | astray(Mishap)

// If the lap goes astray, its legs go as far as the mishap.
pub data Lap { legs: List<Leg>, ending: Ending }

pub fn blow(board: Board, sandwich: Stack) -> Lap {
  proved require sandwich.size <= 4
  claim terminates
  claim never panics

  // No layer is ever lost or duplicated.
  claim if result.ending is :home(stack) { is_permutation(stack, sandwich) }

  // It's only home if its route ends there, with all of those layers on board.
  claim if result.ending is :home(stack) {
    result.legs.last() is some(leg) and leg.leaving.room == home and leg.leaving.layers == stack
  }

  // It takes only lawful steps, and gives up only if a piece is lost or none can move.
  claim if result.ending is :home(_) {
    can_get_home(board, sandwich.size)
  } else {
    can_go_astray(board, sandwich.size)
  }

  // It's never refused if moving the pieces in some other order would have got them home.
  claim if board.has_return_pipe() and can_get_home(board, sandwich.size) {
    result.ending is :home(_)
  }

  proof any_order_will_do(board, sandwich.size)
  var legs = List<Leg>()
  arrival = fly_home(board, sandwich, edit legs) catch mishap {
    return Lap { legs, ending: :astray(mishap) }
  }

  Lap { legs, ending: :home(arrival.layers) }
}

// What passes the desks, if every piece gets home.
pub fn Lap.delivery(self) -> Stack? {
  if @ending is :home(stack) { stack } else { none }
}

pub fn Lap.visits(self, room: Room) -> Bool { @legs.any(leg => leg.entering.room == room) }

fn fly_home(board: Board, sandwich: Stack, edit legs: List<Leg>) -> Piece fails Mishap {
  proved require legs.is_empty(), sandwich.size <= 4
  claim terminates
  claim never panics
  claim if succeeds {
    result.room == home and is_permutation(result.layers, sandwich)
  }

  claim if succeeds { legs.last() is some(leg) and leg.leaving == result }
  claim if succeeds {
    can_get_home(board, sandwich.size)
  } else {
    can_go_astray(board, sandwich.size)
  }

  var flying: List<Piece> = [Piece { layers: sandwich, room: inlet, heading: :down, time: 0 }]
  spec var history = History { steps: [], end: Stage { flying, legs } }
  while flying.size != 1 or flying[0].room != home {
    invariant every filling: Filling { tally(flying, filling) == sandwich.count_of(filling) }

    // So when the loop ends, the last leg is the one that brought the whole sandwich home.
    invariant (flying.size == 1 and flying[0].room == inlet) or is_up_to_date(legs, flying)

    invariant history.is_lawful(board, sandwich.size) and history.end == Stage { flying, legs }

    // No piece is on a closed ring, so each step opens a junction or gets further along a run.
    invariant are_on_runs(board, flying)
    decreases (rooms_left(Stage { flying, legs }), steps_left(board, flying))

    next =
      flying.find_where(piece => can_move(board, piece, flying)) else fail standstill(flying, legs)
    advance(board, edit flying, next, edit legs)

    spec step = history.end.step_to(Stage { flying, legs }, board, next)
    proof a_step_nears_the_end(board, step)
    proof a_history_goes_on(board, sandwich.size, history, step)
    spec history = history.then(step)
  }

  flying[0]
}

// If no piece can move, some offices' junctions are waiting for each other. A piece in the return
// pipe, or one that has got home, isn't to blame.
fn standstill(flying: [Piece], legs: [Leg]) -> Mishap {
  piece = flying.max_by(it => it.room.is_office()) else panic("a lap has a piece")
  has_come_back = legs.any(leg => leg.entering.room == piece.room)
  Mishap { trouble: if has_come_back { :circling } else { :kept_waiting }, piece }
}

// The newest leg is the one that brought the newest piece to where it is.
spec fn is_up_to_date(legs: [Leg], flying: [Piece]) -> Bool {
  legs.last() is some(leg) and flying.last() == leg.leaving
}

// A junction stays shut for as long as a piece elsewhere has a way to it.
fn can_move(board: Board, piece: Piece, flying: [Piece]) -> Bool {
  claim result == not is_held_up(piece, flying, board)

  if board.at(piece.room) is not some(:junction(_)) { return piece.room != home }
  flying.all(other => other.room == piece.room or not board.leads_to(other.door(), piece.room))
}

// Takes one piece through its room, along with any others that are in the same junction.
fn advance(board: Board, edit flying: List<Piece>, index: Int, edit legs: List<Leg>) fails Mishap {
  require 0 <= index < flying.size
  proved require not is_held_up(flying[index], flying, board)
  proved require Stage { flying, legs }.is_in_bounds()
  claim terminates
  claim never panics
  claim if succeeds { Stage { flying, legs }.is_in_bounds() }
  claim if succeeds {
    every filling: Filling { tally(flying, filling) == tally(old flying, filling) }
  }

  claim if succeeds { is_up_to_date(legs, flying) }

  spec before = old Stage { flying, legs }
  claim if succeeds {
    before.step_to(Stage { flying, legs }, board, index).is_lawful(board)
  }

  claim if fails {
    any piece in before.flying { before.loses(piece, board) }
  }

  prove every piece in flying { piece.layers.size <= 4 }
  room = flying[index].room
  tile = board.at(room)
  if not room.is_inside() {
    fail Mishap { trouble: :through_the_roof, piece: flying[index] }
  }

  if tile is some(:junction(outlet)) {
    arrivals = take_from(edit flying, room)
    check_junction(board, arrivals, legs)
    prove arrivals.has(old flying[index]) and not before.has_worked(room)
    prove thickness_of(arrivals + flying) <= 4 and thickness_of(arrivals) <= 4
    piled = pile(arrivals, outlet)
    for entering in arrivals { legs.push(Leg { entering, leaving: piled }) }
    flying.push(piled)
  } else {
    piece = flying.remove(index)
    onward = way_out(tile, piece.heading) else fail Mishap { trouble: :wrong_way, piece }
    parts = piece.through(tile, onward)
    for leaving in parts { legs.push(Leg { entering: piece, leaving }) }
    flying.append(parts)
  }

  // The step is lawful, and what it makes has just the layers that it took.
  spec step = before.step_to(Stage { flying, legs }, board, index)
  prove step.is_recorded()
  prove step.suits_its_tile(board)
  prove thickness_of(step.made) == thickness_of(step.taken)
  prove thickness_of(step.taken + step.rest) == thickness_of(old flying)
  prove is_permutation(step.taken + step.rest, old flying) and flying == step.rest + step.made
  prove every filling: Filling { tally(step.made, filling) == tally(step.taken, filling) }
  prove every filling: Filling {
    tally(step.taken + step.rest, filling) == tally(old flying, filling)
  }
}

// Removes the pieces that are in this room, and returns them.
fn take_from(edit flying: List<Piece>, room: Room) -> List<Piece> {
  claim is_permutation(result + flying, old flying)
  claim result == (old flying).filter(piece => piece.room == room)
  claim flying == (old flying).filter(piece => piece.room != room)

  here = flying.filter(piece => piece.room == room)
  flying.retain(piece => piece.room != room)
  here
}

// A junction opens once in a lap.
fn check_junction(board: Board, arrivals: [Piece], legs: [Leg]) fails Mishap {
  claim succeeds == every piece in arrivals {
    way_out(board.at(piece.room), piece.heading) is not none
      and every leg in legs { leg.entering.room != piece.room }
  }

  for piece in arrivals {
    if way_out(board.at(piece.room), piece.heading) is none {
      fail Mishap { trouble: :wrong_way, piece }
    }

    if legs.any(leg => leg.entering.room == piece.room) {
      fail Mishap { trouble: :circling, piece }
    }
  }
}
