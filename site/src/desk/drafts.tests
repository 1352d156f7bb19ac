import ../rules/helpers { position_of }

fn drafted(plan: Str, tool: Tool, room: Int, turns: Size = 0) -> Text {
  position = position_of(plan)
  draft = draft_for(position, tool, Room.numbered(room), turns)
  words = draft.explain(position)
  if draft is :tried(move, _) { "{describe_tile(move.tile)}: {words}" } else { words }
}

const forked = "..R.. ..... ..... ....."

test "a new tile lines up with the tube that it's laid on" {
  expect drafted(forked, :lay(:hairpin), 303)
    == "hairpin, upright: Lay the hairpin in room 303. Every piece gets home."
  expect drafted(forked, :lay(:in_tray), 404).starts_with("in-tray, level")
  expect drafted(forked, :lay(:bend), 404).starts_with("bend, falling")
}

test "a refusal names the piece and what would become of it" {
  expect drafted(forked, :lay(:bend), 404, turns: 1)
    == "bend, rising: The pickle would shoot out through the roof."
  expect drafted(forked, :wrench, 403)
    == "fork, down: The sandwich would jam, going the wrong way into room 403."
  expect drafted("..v7. ..R7. ..... .....", :wrench, 304)
    == "bend, rising: The pickle would be caught in a loop."
}

test "a move that leaves two junctions waiting for each other is refused for that reason" {
  expect drafted("..7Dv ..... ..D<< ..R.<", :wrench, 105)
    == "junction, up: The pickle would wait for ever in room 204. Two junctions lead to each other."
}

test "the wrench goes round the other ways that a tile can lie, and needs a tile" {
  expect drafted(forked, :wrench, 403, turns: 1)
    == "fork, left: Rotate the fork in room 403. Every piece gets home."
  expect drafted(forked, :wrench, 403, turns: 3) == drafted(forked, :wrench, 403)
  expect drafted(forked, :wrench, 101) == "There's no tile there to rotate."
}
