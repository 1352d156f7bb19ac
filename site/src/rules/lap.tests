import random
import ./grid { Heading, offices }
import ./tiles { Kind, Tile }

const lunch: Stack = [:toast, :cheese, :tomato, :pickle]

// The floors of a plan are separated by spaces here.
fn outcome(plan: Str) -> Text {
  match blow(Board(plan.replace(" ", "\n")), lunch).ending {
    :home(stack) => sandwich.describe(stack)
    :astray(mishap) => "{sandwich.describe(mishap.piece.layers)}: {mishap.trouble.name}"
  }
}

test "bare ducts and bends leave the sandwich as it is" {
  expect outcome("..... ..... ..... .....") == "pickle on tomato on cheese on toast"
  expect outcome("..7.7 ..... ./../ .....") == "pickle on tomato on cheese on toast"
}

test "a hairpin and a twist work along their axis, and not across it" {
  expect outcome("..H.. ..... ..... .....") == "toast on cheese on tomato on pickle"
  expect outcome("..T.. ..... ..... .....") == "tomato on pickle on cheese on toast"
  expect outcome("..h.. ..t.. ..... .....") == "pickle on tomato on cheese on toast"
}

test "a junction puts the first piece in at the bottom" {
  // From the fork, the pickle has six rooms at 6 ticks each, and the rest has four at 10.
  expect outcome("..R7. ..... ..... .....") == "tomato on cheese on toast on pickle"

  // By way of the return pipe the pickle has ten rooms, so it's last unless the rest is held up.
  expect outcome("..R.. ..... ..... .....") == "pickle on tomato on cheese on toast"
  expect outcome("..R.. ..I.. ..... .....") == "tomato on cheese on toast on pickle"
  expect outcome("..R.. ..H.. ..... .....") == "pickle on toast on cheese on tomato"
}

test "in a dead heat, the piece from above lands on top" {
  // The pickle has five rooms at 6 ticks, and the rest has three at 10.
  expect outcome("..... ..R7. ..... .....") == "tomato on cheese on toast on pickle"
}

test "a single layer goes straight through a fork" {
  lap = blow(Board("..R..\n..R..\n..R..\n..L.."), lunch)
  expect lap.delivery() is not none and not lap.visits(Room.numbered(102))
}

test "a lap names the piece that can't get home" {
  expect outcome("..R/. ..... ..... .....") == "pickle: through_the_roof"
  expect outcome("..R<. ..... ..... .....") == "pickle: wrong_way"
  expect outcome("..RR. ..... ..... .....") == "pickle: wrong_way"
  expect outcome("..v7. ..R/. ..... .....") == "pickle: circling"
}

test "two junctions that wait for each other jam, even by a spout that no piece would take" {
  // The pickle waits in 204 for the rest, which is in 205. Only a lone slice crosses the fork in
  // 103, but the junction in 105 joins its spout up to 205.
  expect outcome("..7Dv ..... ..D<< ..R..") == "cheese on toast on pickle on tomato"
  expect outcome("..7Dv ..... ..D<< ..R.^") == "pickle: kept_waiting"
}

test "a piece that comes back to a junction is in a loop, even if it's then kept waiting there" {
  expect outcome("^HRtD tDTD< HvIL^ RR>>^") == "cheese: circling"
}

// The model works backward from the desk, and asks what comes out of each room on each side. It
// answers with the layers and the time that they left the room's middle.
fn comes_out(board: Board, room: Room, heading: Heading, depth: Int) -> (Stack, Int)? {
  if room == inlet.next(:up) { return (lunch, -6) }
  if not room.is_inside() or depth > 70 { return none }

  match board.at(room) {
    none => goes_in(board, room, heading, depth)
    some(:junction(outlet)) => {
      if heading != outlet { return none }
      sides: List<Heading> = [:up, :right, :left, :down]
      arrivals = sides
        .filter(side => side != outlet.opposite())
        .filter_map(side => goes_in(board, room, side, depth))
        .sorted_by(arrival => arrival.1)
      (arrivals.flat_map(arrival => arrival.0), (try arrivals.last()).1)
    }
    some(:fork(spout)) if heading == spout => {
      side = spout.clockwise()
      (layers, time) =
        goes_in(board, room, side, depth) else try goes_in(board, room, side.opposite(), depth)
      if layers.size == 1 { none } else { ([try layers.last()], time) }
    }
    some(:fork(spout)) => {
      if heading == spout.opposite() { return none }
      (layers, time) = try goes_in(board, room, heading, depth)
      (layers[..max(layers.size - 1, 1)], time)
    }
    some(:bend(slant)) => {
      sign = if slant == :rising { -1 } else { 1 }
      way_in = try Heading.all.first_where(
        way => (way.dx, way.dy) == (sign * heading.dy, sign * heading.dx)
      )
      goes_in(board, room, way_in, depth)
    }
    some(tile) => {
      (layers, time) = try goes_in(board, room, heading, depth)
      cut = max(layers.size - 2, 0)
      if tile == :hairpin(heading.axis()) { return (layers.reversed(), time + 10) }
      if tile == :twist(heading.axis()) { return (layers[..cut] + layers[cut..].reversed(), time) }
      (layers, if tile == :in_tray(heading.axis()) { time + 50 } else { time })
    }
  }
}

fn goes_in(board: Board, room: Room, heading: Heading, depth: Int) -> (Stack, Int)? {
  (layers, time) = try comes_out(board, room.next(heading.opposite()), heading, depth + 1)
  (layers, time + 4 + 2 * layers.size)
}

test "a lap agrees with a model that works backward" (changes: [(u8, Tile); 16]) {
  var board = Board("..R..\n.....\n.....\n.....")
  for (choice, tile) in changes {
    current = blow(board, lunch)
    on_route = offices.filter(room => current.visits(room))
    changed = board.with_tile(on_route[choice % on_route.size], tile)
    delivered = blow(changed, lunch).delivery() else continue
    expect goes_in(changed, home, :down, 0).map(arrival => arrival.0) == some(delivered)
    board = changed
  }
}

test "on any board, a lap that gets home has an unbroken trail for each layer" (laid: [Tile?; 20]) {
  var board = Board(".....\n.....\n.....\n.....")
  for index, tile in laid {
    board = board.with_tile(offices[index], tile else continue)
    lap = blow(board, lunch)
    if lap.delivery() is none { continue }

    for filling in lunch {
      var room = inlet
      for leg in lap.legs {
        if not leg.carries(filling) { continue }
        expect leg.entering.room == room
        room = room.next(leg.leaving.heading)
      }

      expect room == home
    }
  }
}

// This model works forward from README.md's rules, so it also knows which laps don't get home. It
// shares no rule with `blow`. Each parcel flies all the way to its next junction at once, and its
// time is when it gets to the middle of its room.
data Parcel { layers: Stack, room: Room, heading: Heading, time: Int }

// The ways on from a room, with any spout last. There are none for a parcel that would be lost.
fn exits(board: Board, room: Room, heading: Heading) -> List<Heading> {
  if room.row is not 0..=4 { return [] }

  match board.at(room) {
    some(:junction(outlet)) => if dot(heading, outlet) < 0 { [] } else { [outlet] }
    some(:fork(spout)) => if dot(heading, spout) != 0 { [] } else { [heading, spout] }
    some(:bend(slant)) => {
      sign = if slant == :rising { -1 } else { 1 }
      Heading.all.filter(way => (way.dx, way.dy) == (sign * heading.dy, sign * heading.dx))
    }
    else => [heading]
  }
}

fn dot(one: Heading, other: Heading) -> Int { one.dx * other.dx + one.dy * other.dy }

// Whether the tubes run there, however thin the parcel is.
fn could_reach(board: Board, parcel: Parcel, goal: Room) -> Bool {
  var reached: List<(Room, Heading)> = [(parcel.room, parcel.heading)], done = 0
  while copy reached.get(done) is some((room, heading)) {
    for way in exits(board, room, heading) {
      if not reached.has((room.next(way), way)) { reached.push((room.next(way), way)) }
    }

    done += 1
  }

  reached.any(((room, _)) => room == goal)
}

fn Parcel.passes_on(self, layers: Stack, heading: Heading, delay: Int = 0) -> Parcel {
  Parcel { layers, room: @room.next(heading), heading, time: @time + delay + 4 + 2 * layers.size }
}

// Where the parcel's parts next have to stop, or none if one is lost on the way.
fn next_stops(board: Board, parcel: Parcel) -> List<Parcel>? {
  Parcel { layers, room, heading, .. } = parcel
  if room == home { return [parcel] }
  ways = exits(board, room, heading)
  onward = try ways.first()
  tile = board.at(room)
  if tile is some(:junction(_)) { return [parcel] }

  top = layers.size - 1
  if ways is [_, spout] and top > 0 {
    rest = try next_stops(board, parcel.passes_on(layers[..top], onward))
    return rest + try next_stops(board, parcel.passes_on(layers[top..], spout))
  }

  next_stops(
    board,
    if tile == :hairpin(heading.axis()) {
      parcel.passes_on(layers.reversed(), onward, delay: 10)
    } else if tile == :twist(heading.axis()) and top > 0 {
      parcel.passes_on(layers[..top - 1] + [layers[top], layers[top - 1]], onward)
    } else {
      parcel.passes_on(layers, onward, delay: if tile == :in_tray(heading.axis()) { 50 } else { 0 })
    },
  )
}

fn arrival_by_the_rules(board: Board) -> Parcel? {
  sides: List<Heading> = [:up, :right, :left, :down]
  var waiting =
    try next_stops(board, Parcel { layers: lunch, room: inlet, heading: :down, time: 6 })
  var opened = List<Room>()
  while waiting.any(parcel => parcel.room != home) {
    ready = copy try waiting.last_where(parcel => {
      waiting.all(other => other.room == parcel.room or not could_reach(board, other, parcel.room))
    })

    if ready.room == home or opened.has(ready.room) { return none }
    opened.push(ready.room)

    queue = sides
      .flat_map(side => waiting.filter(it => it.room == ready.room and it.heading == side))
      .sorted_by(it => it.time)
    outlet = exits(board, ready.room, ready.heading)[0]
    piled = queue[queue.size - 1].passes_on(queue.flat_map(it => it.layers), outlet)
    waiting = waiting.filter(it => it.room != ready.room) + try next_stops(board, piled)
  }

  waiting[0]
}

// Returns whether the lap gets home.
fn expect_lap_by_the_rules(board: Board) -> Bool {
  (lap, arrival) = (blow(board, lunch), arrival_by_the_rules(board))
  expect lap.delivery() == arrival?.layers
  if arrival is some(parcel) {
    expect lap.legs.last()?.leaving.time_at_middle() == parcel.time
  }

  arrival is not none
}

test "as the tubes get tangled, a lap is refused exactly when the rules say so" (seed: u32) {
  set_time_limit(120s)
  tiles = Kind.all.flat_map(kind => kind.sample.rotations())
  var board = Board("..R..\n.....\n.....\n....."), rng = random.new(seed)
  for _ in 0..1000 {
    changed = board.with_tile(offices[rng.below(offices.size)], tiles[rng.below(tiles.size)])
    if not expect_lap_by_the_rules(changed) { continue }

    // A change that cuts the route short is dropped, or no tangle would last.
    if blow(changed, lunch).legs.size + 2 >= blow(board, lunch).legs.size { board = changed }
  }
}
