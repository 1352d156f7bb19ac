// The drain is the return pipe, along with a bottom corner that has been made to empty into it.
// Whatever gets into it only goes further down.
import ../board { Board, Distance }
import ../grid { Door, Room, home }

// `board` is `original` with the drain's corner, if it has one.
pub spec data Drain { original: Board, board: Board, corner: Room? }

pub spec fn is_bottom_corner(room: Room) -> Bool { room.row == 3 and room.column is 1 | 5 }

pub spec fn Drain.is_sound(self) -> Bool {
  @original.has_return_pipe()
    and (if @corner is some(room) { is_bottom_corner(room) and empties_outward(@board, room) })
    and every room: Room { @corner == room or @board.at(room) == @original.at(room) }
}

pub spec fn empties_outward(board: Board, corner: Room) -> Bool {
  board.at(corner) is some(:junction(outlet))
    and (outlet == :down or outlet == if corner.column == 1 { :left } else { :right })
}

// How far down the drain a room is. It's 0 for the other offices, and -1 for the open air.
pub spec fn Drain.fall(self, room: Room) -> Int {
  if room == home { return 10 }
  if not room.is_inside() { return -1 }
  if room.is_office() { return Int(@corner == room) }
  if room.row < 4 { 2 + room.row } else { 9 - max(room.column - 3, 3 - room.column) }
}

// Whether this door leads down into the drain, or on down it.
pub spec fn Drain.descends(self, door: Door) -> Bool {
  @fall(door.room) > 0 and 0 <= @fall(door.room.next(door.heading.opposite())) < @fall(door.room)
}

pub proof fn the_drain_runs_down(drain: Drain, room: Room) {
  require drain.is_sound(), room.is_inside(), drain.fall(room) > 0
  claim drain.board.at(room) is some(:junction(outlet))
    and drain.fall(room.next(outlet)) > drain.fall(room)
}

// No tube leads back up the drain, so any way to another office was there before.
pub proof fn reach_only_falls(drain: Drain, from: Door, goal: Room) {
  require drain.is_sound(), goal.is_inside(), drain.board.reaches(from, goal)
  claim drain.may_reach(from.room, goal)
  claim if drain.fall(goal) == 0 { drain.original.reaches(from, goal) }

  prove every distance: Distance {
    if drain.board.reaches_within(from, goal, distance.rooms) {
      drain.may_reach(from.room, goal)
        and (drain.fall(goal) != 0 or drain.original.reaches(from, goal))
    }
  } by {
    each_room_falls(drain, from, goal, distance.rooms)
  }
}

pub spec fn Drain.may_reach(self, from: Room, goal: Room) -> Bool {
  from == goal or 0 <= @fall(from) < @fall(goal) or (@fall(from) == 0 and @fall(goal) == 0)
}

proof fn each_room_falls(drain: Drain, from: Door, goal: Room, rooms: Int) {
  require drain.is_sound(), goal.is_inside(), drain.board.reaches_within(from, goal, rooms)
  decreases max(rooms, 0)
  claim drain.may_reach(from.room, goal)
  claim if drain.fall(goal) == 0 { drain.original.reaches_within(from, goal, rooms) }

  if from.room != goal
      and drain.board.doors_after(from)
          .first_where(it => drain.board.reaches_within(it, goal, rooms - 1))
        is some(next) {
    each_room_falls(drain, next, goal, rooms - 1)
    if drain.fall(from.room) > 0 { the_drain_runs_down(drain, from.room) }
  }
}
