// Why the search in `leads_to` finds just the rooms that the tubes reach.
part of board

proof fn any_distance_will_do(board: Board, from: Door, goal: Room, distance: Distance) {
  require board.reaches_within(from, goal, distance.rooms)
  claim board.reaches(from, goal)
}

pub proof fn reach_carries_back(board: Board, from: Door, goal: Room) {
  claim if from.room == goal { board.reaches(from, goal) }
  claim every next in board.doors_after(from) {
    if board.reaches(next, goal) { board.reaches(from, goal) }
  }

  if from.room == goal {
    any_distance_will_do(board, from, goal, Distance { rooms: 0 })
  }

  prove every next in board.doors_after(from) {
    every distance: Distance {
      if board.reaches_within(next, goal, distance.rooms) { board.reaches(from, goal) }
    }
  } by {
    prove board.reaches_within(next, goal, max(distance.rooms, 0))
    any_distance_will_do(board, from, goal, Distance { rooms: max(distance.rooms, 0) + 1 })
  }
}

// Whether these doors lead only to each other, to those in `open`, or out of the building, and none
// is the goal's.
spec fn Board.is_explored(self, seen: [Door], open: [Door], from: Door, goal: Room) -> Bool {
  is_noted(from, seen, open, goal) and every door in seen {
    door.room != goal and every next in @doors_after(door) { is_noted(next, seen, open, goal) }
  }
}

spec fn is_noted(door: Door, seen: [Door], open: [Door], goal: Room) -> Bool {
  seen.has(door) or open.has(door) or (door.room != goal and not door.room.is_inside())
}

proof fn no_way_is_missed(board: Board, seen: [Door], from: Door, goal: Room, rooms: Int) {
  require board.is_explored(seen, [], from, goal)
  decreases max(rooms, 0)
  claim not board.reaches_within(from, goal, rooms)

  if rooms > 0 {
    prove every next in board.doors_after(from) {
      not board.reaches_within(next, goal, rooms - 1)
    } by {
      no_way_is_missed(board, seen, next, goal, rooms - 1)
    }
  }
}
