// Turning a tool and a room into a move to preview, and putting that move into words.
import ../rules/grid { Room }
import ../rules/lap { Lap, Mishap, blow }
import ../rules/position { Move, Objection, Position }
import ../rules/sandwich { Filling, describe }
import ../rules/tiles { Kind, Tile }

pub type Tool = lay(Kind) | wrench

pub fn Tool.place_in_tray(self) -> Int {
  match self {
    :lay(kind) => Int(kind)
    :wrench => Kind.all.size
  }
}

// A move that rotates a tile counts as the wrench's, though that tile's own tool can make it too.
pub fn tool_for(position: Position, move: Move) -> Tool {
  if position.is_rotation(move) { :wrench } else { :lay(move.tile.kind()) }
}

// A move that's being thought about. The blower is only tried if nobody objects to it.
pub type Draft = nothing_to_rotate | objected(Objection) | tried(Move, Lap)

// What the tool does in this room, once it has been given some extra quarter turns.
pub fn draft_for(position: Position, tool: Tool, room: Room, turns: Size) -> Draft {
  claim if result is :tried(move, lap) {
    move.room == room and position.objection(move) is none and lap == position.preview(move)
  }

  tiles = tiles_for(position, tool, room) else return :nothing_to_rotate
  move = Move { room, tile: tiles[turns % tiles.size] }
  if position.objection(move) is some(objection) { return :objected(objection) }
  :tried(move, position.preview(move))
}

// The quarter turns with which its tool drafts this move.
pub fn turns_for(position: Position, move: Move) -> Size {
  claim if draft_for(position, tool_for(position, move), move.room, result) returns draft {
    position.objection(move) is not none or draft == :tried(move, position.preview(move))
  }

  tiles_for(position, tool_for(position, move), move.room)?.find(move.tile)
    else panic("a move changes its room")
}

// The tiles that the tool goes round in this room.
fn tiles_for(position: Position, tool: Tool, room: Room) -> List<Tile>? {
  first = match tool {
    :lay(kind) => best_fit(position, kind, room)
    :wrench => try position.board.at(room)
  }

  first.rotations().filter(tile => position.board.at(room) != tile)
}

// A new tile starts out turned so that every piece gets home, and if possible so that it matters.
fn best_fit(position: Position, kind: Kind, room: Room) -> Tile {
  untouched = blow(position.board, position.sandwich)
  kind.sample.rotations().max_by(tile => {
    lap = position.preview(Move { room, tile })
    (lap.ending is :home(_), lap.ending != untouched.ending, lap != untouched)
  }) else kind.sample
}

pub fn Draft.explain(self, position: Position) -> Text {
  match self {
    :nothing_to_rotate => "There's no tile there to rotate."
    :objected(objection) => explain_objection(objection)
    :tried(move, lap) => {
      if lap.ending is :astray(mishap) { return explain_mishap(mishap) }
      verb = if position.is_rotation(move) { "Rotate" } else { "Lay" }
      "{verb} the {name_of(move.tile)} in room {move.room.number()}. Every piece gets home."
    }
  }
}

table explain_objection(objection: Objection) -> Str {
  :not_an_office => "The return pipe belongs to Maintenance."
  :still_warm    => "The basement has just worked there, and the tile is too warm to touch."
  :no_change     => "That tile is there already."
  :too_dark      => "It's too dark to lay a tile there. The wrench still works by feel."
}

fn explain_mishap(mishap: Mishap) -> Text {
  layers = mishap.piece.layers
  piece = if layers.size == Filling.all.size { "sandwich" } else { describe(layers) }
  room = mishap.piece.room.number()
  match mishap.trouble {
    :through_the_roof => "The {piece} would shoot out through the roof."
    :wrong_way => "The {piece} would jam, going the wrong way into room {room}."
    :circling => "The {piece} would be caught in a loop."
    :kept_waiting =>
      "The {piece} would wait for ever in room {room}. Two junctions lead to each other."
  }
}

pub fn name_of(tile: Tile) -> Text { tile.kind().title.lower_ascii() }

pub fn describe_tile(tile: Tile?) -> Text {
  laid = tile else return "bare ducts"
  lie = match laid {
    :hairpin(axis) | :twist(axis) | :in_tray(axis) => axis.name
    :fork(heading) | :junction(heading) => heading.name
    :bend(slant) => slant.name
  }

  "{name_of(laid)}, {lie}"
}
