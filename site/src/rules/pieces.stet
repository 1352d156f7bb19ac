// The pieces of a sandwich in flight, and what one room does to them. Time is counted in ticks.
import ./grid { Door, Heading, Room }
import ./sandwich { Filling, Stack, with_top_two_swapped }
import ./tiles { Tile, way_out }

const hairpin_ticks = 10
const in_tray_ticks = 50

// A piece that enters `room` at `time`.
pub data Piece { layers: Stack, room: Room, heading: Heading, time: Int }

pub fn Piece.door(self) -> Door { Door { room: @room, heading: @heading } }

// One way through one room. A fork has a leg for each piece out, and a junction for each piece in.
pub data Leg { entering: Piece, leaving: Piece }

pub fn Leg.carries(self, filling: Filling) -> Bool {
  @entering.layers.has(filling) and @leaving.layers.has(filling)
}

// How many layers of this filling there are, among all the pieces.
pub spec fn tally(pieces: [Piece], filling: Filling) -> Int {
  pieces.sum(piece => piece.layers.count_of(filling))
}

pub spec fn thickness_of(pieces: [Piece]) -> Int { pieces.sum(piece => piece.layers.size) }

// Thin pieces fly faster.
pub fn ticks_for_half_a_room(layers: [Filling]) -> Int { 2 + layers.size }

pub fn Piece.time_at_middle(self) -> Int { @time + ticks_for_half_a_room(@layers) }

// The piece that these layers make, if they set off from the middle of this one's room.
fn Piece.sends(self, layers: Stack, heading: Heading, delay: Int = 0) -> Piece {
  time = @time_at_middle() + delay + ticks_for_half_a_room(layers)
  Piece { layers, room: @room.next(heading), heading, time }
}

// Where the parts that come out of a room are, and how thick, if it isn't a junction.
pub spec fn Piece.becomes(self, parts: [Piece], tile: Tile?) -> Bool {
  if not @room.is_inside() { return false }
  heading = way_out(tile, @heading) else return false
  onward = @room.exit(heading)
  if tile is some(:fork(spout)) and @layers.size > 1 {
    parts is [rest, top]
      and (rest.door(), rest.layers.size) == (onward, @layers.size - 1)
      and (top.door(), top.layers.size) == (@room.exit(spout), 1)
  } else {
    parts is [whole] and (whole.door(), whole.layers.size) == (onward, @layers.size)
  }
}

// What comes out of a room that isn't a junction.
pub fn Piece.through(self, tile: Tile?, onward: Heading) -> List<Piece> {
  claim every filling: Filling { tally(result, filling) == @layers.count_of(filling) }
  claim if @room.is_inside() and way_out(tile, @heading) == onward { @becomes(result, tile) }

  along = @heading.axis()
  match tile {
    some(:fork(spout)) if @layers.size > 1 => {
      top = @layers.size - 1
      [@sends(@layers[..top], onward), @sends(@layers[top..], spout)]
    }
    some(:hairpin(axis)) if axis == along => [
      @sends(@layers.reversed(), onward, delay: hairpin_ticks),
    ]
    some(:twist(axis)) if axis == along => [@sends(with_top_two_swapped(@layers), onward)]
    some(:in_tray(axis)) if axis == along => [@sends(@layers, onward, delay: in_tray_ticks)]
    else => [@sends(@layers, onward)]
  }
}

// What comes out of a junction. The first piece to get to its middle is at the bottom.
pub fn pile(arrivals: [Piece], outlet: Heading) -> Piece {
  require not arrivals.is_empty()
  claim every filling: Filling { result.layers.count_of(filling) == tally(arrivals, filling) }
  claim result.layers.size == thickness_of(arrivals)
  claim any last in arrivals {
    not last.room.is_inside() or result == last.sends(result.layers, outlet)
  }

  queue = arrivals.sorted_by(piece => (piece.time_at_middle(), place_in_a_tie(piece.heading)))
  var layers = Stack()
  for done, piece in queue {
    invariant every filling: Filling { layers.count_of(filling) == tally(queue[..done], filling) }
    invariant layers.size == queue[..done].sum(it => it.layers.size)

    layers.extend(piece.layers)
  }

  queue[queue.size - 1].sends(layers, outlet)
}

// In a dead heat, a piece from below ends up underneath, and one from above on top.
table place_in_a_tie(heading: Heading) -> Int {
  :up    => 0
  :right => 1
  :left  => 2
  :down  => 3
}
