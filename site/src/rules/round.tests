import ./helpers { move, position_of, stack }

fn round_for(yours: Str, theirs: Str) -> Round {
  position = position_of("..... ..... ..... .....")
  Round { position, your_order: stack(yours), basement_order: stack(theirs) }
}

test "the basement's own move can serve your order, and then nobody may move" {
  var round =
    round_for("toast on cheese on tomato on pickle", "cheese on toast on tomato on pickle")
  expect round.play(move(401, :twist(:level))) is not none and round.verdict() is none
  expect round.play(move(403, :hairpin(:upright))) is not none
  expect round.verdict() == some(:served(:you))
  expect round.play(move(303, :twist(:upright))) is none
}

// After two moves both players idle in a corner, and these four laps come round three times:
//   yours       tomato, pickle, cheese, toast
//   basement's  toast, cheese, tomato, pickle
//   yours       pickle, tomato, toast, cheese
//   basement's  cheese, toast, pickle, tomato
fn dawdle(edit round: Round) {
  expect round.play(move(403, :twist(:upright))) is not none
  expect round.play(move(303, :hairpin(:upright))) is not none
  for lap in 2..12 {
    expect round.verdict() is none
    idle = move(101 + lap % 2, :twist(if lap % 4 < 2 { :level } else { :upright }))
    expect round.play(idle) is not none
  }
}

test "when the lights are all out, the most crumbs take the round" {
  var round =
    round_for("pickle on cheese on toast on tomato", "toast on cheese on pickle on tomato")
  dawdle(edit round)
  expect (round.crumbs(:you), round.crumbs(:basement)) == (2, 4)
  expect round.verdict() == some(:on_crumbs(:basement))
}

test "a tie on crumbs goes to you" {
  var round =
    round_for("pickle on cheese on toast on tomato", "toast on tomato on cheese on pickle")
  dawdle(edit round)
  expect (round.crumbs(:you), round.crumbs(:basement)) == (2, 2)
  expect round.verdict() == some(:on_crumbs(:you))
}
