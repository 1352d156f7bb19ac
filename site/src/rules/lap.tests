import ./grid { Heading, offices }
import ./tiles { Tile }

const lunch: Stack = [:toast, :cheese, :tomato, :pickle]

// The floors of a plan are separated by spaces here.
fn outcome(plan: Str) -> Text {
  match blow(Board(plan.replace(" ", "\n")), lunch).ending {
    :home(stack) => sandwich.describe(stack)
    :astray(mishap) => "{sandwich.describe(mishap.piece.layers)}: {mishap.trouble.name}"
  }
}

test "bare ducts and bends leave the sandwich as it is" {
  expect outcome("..... ..... ..... .....") == "pickle on tomato on cheese on toast"
  expect outcome("..7.7 ..... ./../ .....") == "pickle on tomato on cheese on toast"
}

test "a hairpin and a twist work along their axis, and not across it" {
  expect outcome("..H.. ..... ..... .....") == "toast on cheese on tomato on pickle"
  expect outcome("..T.. ..... ..... .....") == "tomato on pickle on cheese on toast"
  expect outcome("..h.. ..t.. ..... .....") == "pickle on tomato on cheese on toast"
}

test "a junction puts the first piece in at the bottom" {
  // From the fork, the pickle has six rooms at 6 ticks each, and the rest has four at 10.
  expect outcome("..R7. ..... ..... .....") == "tomato on cheese on toast on pickle"

  // By way of the return pipe the pickle has ten rooms, so it's last unless the rest is held up.
  expect outcome("..R.. ..... ..... .....") == "pickle on tomato on cheese on toast"
  expect outcome("..R.. ..I.. ..... .....") == "tomato on cheese on toast on pickle"
  expect outcome("..R.. ..H.. ..... .....") == "pickle on toast on cheese on tomato"
}

test "in a dead heat, the piece from above lands on top" {
  // The pickle has five rooms at 6 ticks, and the rest has three at 10.
  expect outcome("..... ..R7. ..... .....") == "tomato on cheese on toast on pickle"
}

test "a single layer goes straight through a fork" {
  lap = blow(Board("..R..\n..R..\n..R..\n..L.."), lunch)
  expect lap.delivery() is not none and not lap.visits(Room.numbered(102))
}

test "a lap names the piece that can't get home" {
  expect outcome("..R/. ..... ..... .....") == "pickle: through_the_roof"
  expect outcome("..R<. ..... ..... .....") == "pickle: wrong_way"
  expect outcome("..RR. ..... ..... .....") == "pickle: wrong_way"
  expect outcome("..v7. ..R/. ..... .....") == "pickle: circling"
}

// The model works backward from the desk, and asks what comes out of each room on each side. It
// answers with the layers and the time that they left the room's middle.
fn comes_out(board: Board, room: Room, heading: Heading, depth: Int) -> (Stack, Int)? {
  if room == inlet.next(:up) { return (lunch, -6) }
  if not room.is_inside() or depth > 70 { return none }

  match board.at(room) {
    none => goes_in(board, room, heading, depth)
    some(:junction(outlet)) => {
      if heading != outlet { return none }
      sides: List<Heading> = [:up, :right, :left, :down]
      arrivals = sides
        .filter(side => side != outlet.opposite())
        .filter_map(side => goes_in(board, room, side, depth))
        .sorted_by(arrival => arrival.1)
      (arrivals.flat_map(arrival => arrival.0), (try arrivals.last()).1)
    }
    some(:fork(spout)) if heading == spout => {
      side = spout.clockwise()
      (layers, time) =
        goes_in(board, room, side, depth) else try goes_in(board, room, side.opposite(), depth)
      if layers.size == 1 { none } else { ([try layers.last()], time) }
    }
    some(:fork(spout)) => {
      if heading == spout.opposite() { return none }
      (layers, time) = try goes_in(board, room, heading, depth)
      (layers[..max(layers.size - 1, 1)], time)
    }
    some(:bend(slant)) => {
      sign = if slant == :rising { -1 } else { 1 }
      way_in = try Heading.all.first_where(
        way => (way.dx, way.dy) == (sign * heading.dy, sign * heading.dx)
      )
      goes_in(board, room, way_in, depth)
    }
    some(tile) => {
      (layers, time) = try goes_in(board, room, heading, depth)
      cut = max(layers.size - 2, 0)
      if tile == :hairpin(heading.axis()) { return (layers.reversed(), time + 10) }
      if tile == :twist(heading.axis()) { return (layers[..cut] + layers[cut..].reversed(), time) }
      (layers, if tile == :in_tray(heading.axis()) { time + 50 } else { time })
    }
  }
}

fn goes_in(board: Board, room: Room, heading: Heading, depth: Int) -> (Stack, Int)? {
  (layers, time) = try comes_out(board, room.next(heading.opposite()), heading, depth + 1)
  (layers, time + 4 + 2 * layers.size)
}

test "a lap agrees with a model that works backward" (changes: [(u8, Tile); 16]) {
  var board = Board("..R..\n.....\n.....\n.....")
  for (choice, tile) in changes {
    current = blow(board, lunch)
    on_route = offices.filter(room => current.visits(room))
    changed = board.with_tile(on_route[choice % on_route.size], tile)
    delivered = blow(changed, lunch).delivery() else continue
    expect goes_in(changed, home, :down, 0).map(arrival => arrival.0) == some(delivered)
    board = changed
  }
}

test "on any board, a lap that gets home has an unbroken trail for each layer" (laid: [Tile?; 20]) {
  var board = Board(".....\n.....\n.....\n.....")
  for index, tile in laid {
    board = board.with_tile(offices[index], tile else continue)
    lap = blow(board, lunch)
    if lap.delivery() is none { continue }

    for filling in lunch {
      var room = inlet
      for leg in lap.legs {
        if not leg.carries(filling) { continue }
        expect leg.entering.room == room
        room = room.next(leg.leaving.heading)
      }

      expect room == home
    }
  }
}
