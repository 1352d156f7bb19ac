import random
import ./helpers { move, position_of, stack }

fn played(position: Position, moves: [Move]) -> Position {
  var now = position
  for next in moves { now = now.after(next) else panic("an illegal move") }
  now
}

test "each lap starts from the sandwich that the last one left" {
  once = played(position_of("..... ..... ..... ....."), [move(403, :hairpin(:upright))])
  expect once.sandwich == stack("toast on cheese on tomato on pickle") and once.mover() == :basement
  twice = played(once, [move(303, :twist(:upright))])
  expect twice.sandwich == stack("tomato on pickle on cheese on toast") and twice.mover() == :you
}

test "a move that strands a piece is illegal" {
  position = position_of("..R.. ..... ..... .....")
  expect position.after(move(404, :bend(:rising))) is none
  expect position.after(move(404, :bend(:falling))) is not none
}

test "a move has to change an office, and not the one that was just worked in" {
  position = played(position_of("H.... ..... ..... ....."), [move(403, :hairpin(:upright))])
  expect position.objection(move(403, :hairpin(:level))) == some(:still_warm)
  expect position.objection(move(401, :hairpin(:upright))) == some(:no_change)
  expect position.objection(move(400, :hairpin(:upright))) == some(:not_an_office)
  expect position.objection(move(3, :hairpin(:upright))) == some(:not_an_office)
  expect position.objection(move(401, :twist(:upright))) is none
}

test "on a dark floor a tile can be rotated, but not laid" {
  idle_moves = [101, 102, 104].map(number => move(number, :twist(:level)))
  position = played(position_of("H.... ..... ..... ....."), idle_moves)
  expect position.objection(move(401, :hairpin(:level))) is none
  expect position.objection(move(401, :twist(:level))) == some(:too_dark)
  expect position.objection(move(402, :twist(:level))) == some(:too_dark)
  expect position.objection(move(302, :twist(:level))) is none
}

test "the choices are exactly the legal moves, and there always is one" {
  var rng = random.new(each(0..12)), position = position_of("/h/.. 7D..7 .v../ .7.7.")
  for _ in 0..last_lap {
    moves = offices.flat_map(room => every_tile.map(tile => Move { room, tile }))
    legal = moves.filter_map(it => position.after(it)
      .map(next => Choice { move: it, made: next.sandwich }))
    expect position.choices() == legal
    position = played(position, [(rng.choice(legal) else panic("no legal move")).move])
  }
}

test "a tile off the route isn't among the choices if it would jam the lap" {
  position = position_of("..7Dv ..... ..D<< ..R..")
  jam = move(105, :junction(:up))
  expect position.objection(jam) is none and position.after(jam) is none
  expect position.choices().all(choice => choice.move != jam)
}
