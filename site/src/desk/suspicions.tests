import random
import ../basement/opponent { manner_in, reply }
import ../rules/grid { offices }
import ../rules/night { Night }
import ../rules/position { Player, Position }
import ../rules/sandwich { menu }
import ../rules/tiles { Kind }

fn legal_moves(position: Position) -> List<Move> {
  tiles = Kind.all.flat_map(kind => kind.sample.rotations())
  moves = offices.flat_map(room => tiles.map(tile => Move { room, tile }))
  moves.filter(move => position.after(move) is not none)
}

// Plays your move against a basement that does hold this order, and lets it answer.
fn would_be_served(round: Round, move: Move, order: Stack, manner: Manner) -> Bool {
  var imagined = Round { ..round, basement_order: order }
  _ = imagined.play(move)
  if imagined.verdict() is none { _ = imagined.play(reply(imagined, manner)) }
  imagined.verdict() == some(:served(:basement))
}

// The possible orders share all the odds, in the proportions that the basement's moves give them.
fn expect_odds_on(possible: [Stack], round: Round, manner: Manner) {
  hunch = suspect(round, manner)
  expect hunch.chance_of(round.basement_order) > 0.0
  expect menu.filter(order => hunch.chance_of(order) != 0.0) == possible

  by_moves = deduce(round.turns_by(:basement), polite_turns: manner.polite_turns)
  total = by_moves.chance_that(order => possible.has(order))
  for order in possible {
    expect (hunch.chance_of(order) - by_moves.chance_of(order) / total).abs() < 1e-9
  }
}

// An order is possible if it could have been dealt, and a basement that held it would still be
// waiting for its lunch.
test "all round, just the possible orders have odds, and just the fatal ones rings" (seed: u32) {
  set_time_limit(120s)
  winners = [Player.you, :basement, :you, :basement]
  night = Night.after_rounds(seed, winners[..Int(seed) % 5]) else panic("nobody has three")
  manner = manner_in(night.round_number())
  var round = copy night.round, rng = random.new(seed)

  start = night.round.position
  too_easy = legal_moves(start).filter_map(move => start.preview(move).delivery())
  var possible =
    menu.filter(order => not (too_easy + [start.sandwich, round.your_order]).has(order))
  while round.verdict() is none {
    expect_odds_on(possible, round, manner)

    move = rng.choice(legal_moves(round.position)) else panic("no legal move")
    fatal = possible.filter(order => would_be_served(round, move, order, manner))
    exposed = dangers(round, move, manner)
    expect possible.filter(order => exposed.has(order)) == fatal

    expect round.play(move) is not none
    if round.verdict() is not none { break }
    possible.retain(order => order != round.position.sandwich)
    expect_odds_on(possible, round, manner)

    expect round.play(reply(round, manner)) is not none
    possible.retain(order => order != round.position.sandwich and not fatal.has(order))
  }
}
