import random
import ../rules/board { Board }
import ../rules/grid { offices }
import ../rules/helpers { position_of }

fn drafted(plan: Str, tool: Tool, room: Int, turns: Size = 0) -> Text {
  position = position_of(plan)
  draft = draft_for(position, tool, Room.numbered(room), turns)
  words = draft.explain(position)
  if draft is :tried(move, _) { "{describe_tile(move.tile)}: {words}" } else { words }
}

const forked = "..R.. ..... ..... ....."

test "a new tile lines up with the tube that it's laid on" {
  expect drafted(forked, :lay(:hairpin), 303)
    == "hairpin, upright: Lay the hairpin in room 303. Every piece gets home."
  expect drafted(forked, :lay(:in_tray), 404).starts_with("in-tray, level")
  expect drafted(forked, :lay(:bend), 404).starts_with("bend, falling")
}

test "a refusal names the piece and what would become of it" {
  expect drafted(forked, :lay(:bend), 404, turns: 1)
    == "bend, rising: The pickle would shoot out through the roof."
  expect drafted(forked, :wrench, 403)
    == "fork, down: The sandwich would jam, going the wrong way into room 403."
  expect drafted("..v7. ..R7. ..... .....", :wrench, 304)
    == "bend, rising: The pickle would be caught in a loop."
}

test "a move that leaves two junctions waiting for each other is refused for that reason" {
  expect drafted("..7Dv ..... ..D<< ..R.<", :wrench, 105)
    == "junction, up: The pickle would wait for ever in room 204. Two junctions lead to each other."
}

test "the wrench goes round the other ways that a tile can lie, and needs a tile" {
  expect drafted(forked, :wrench, 403, turns: 1)
    == "fork, left: Rotate the fork in room 403. Every piece gets home."
  expect drafted(forked, :wrench, 403, turns: 3) == drafted(forked, :wrench, 403)
  expect drafted(forked, :wrench, 101) == "There's no tile there to rotate."
}

test "every legal move can be drafted, by its tool and its turns" {
  position = position_of(each(forked, "/h/.. 7D..7 .v../ .7.7.", "..7t7 /..D/ 7..v. ./h/."))
  for choice in position.choices() {
    move = choice.move
    expect draft_for(position, tool_for(position, move), move.room, turns_for(position, move))
      == :tried(move, position.preview(move))
  }
}

// What has become of the piece, going by where it is and where its layers have been.
fn fate_of(mishap: Mishap, lap: Lap, board: Board) -> Text {
  piece = mishap.piece
  if piece.room.row < 0 { return "through the roof" }
  expect piece.room.is_office()
  if tiles.way_out(board.at(piece.room), piece.heading) is none {
    return "the wrong way into room {piece.room.number()}"
  }

  if lap.legs.any(
    leg => leg.entering.room == piece.room and piece.layers.any(it => leg.carries(it))
  ) {
    return "caught in a loop"
  }

  expect board.at(piece.room) is some(:junction(_)) and not lap.visits(piece.room)
  "wait for ever in room {piece.room.number()}"
}

test "as the tubes get tangled, each refusal says what really becomes of a piece" (seed: u32) {
  set_time_limit(120s)
  start = position_of(forked)
  every_tile = Kind.all.flat_map(kind => kind.sample.rotations())
  var board = start.board, rng = random.new(seed)
  for _ in 0..1000 {
    changed =
      board.with_tile(offices[rng.below(offices.size)], every_tile[rng.below(every_tile.size)])
    lap = blow(changed, start.sandwich)
    if lap.ending is :astray(mishap) {
      expect explain_mishap(mishap).contains(fate_of(mishap, lap, changed))
    } else if lap.legs.size + 2 >= blow(board, start.sandwich).legs.size {
      board = changed
    }
  }
}
