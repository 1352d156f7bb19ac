import ./lap { blow }

test "every round starts with working tubes, and orders that take more than one move" {
  round = deal(u32(each(0..8)), each(1..=5))
  position = round.position
  expect blow(position.board, position.sandwich).delivery() is not none
  expect round.verdict() is none and round.your_order != round.basement_order
  expect position.choices()
    .all(it => it.made != round.your_order and it.made != round.basement_order)
}

test "whatever sandwich a round starts with, there are two fair orders to deal" {
  board = Board(plans[each(0..2 * rounds_to_win - 1)])
  for stack in menu { expect fair_orders(Position(board, stack)).size >= 2 }
}

// A fair deal could still let the basement peek, if its own order gave yours away.
test "neither order follows from the other" {
  set_time_limit(120s)
  deals = List.filled_by(400, seed => {
    round = deal(u32(seed), 1 + seed % 5)
    (
      menu.find(round.your_order) else panic("on the menu"),
      menu.find(round.basement_order) else panic("on the menu"),
    )
  })

  // Even draws from the 552 pairs would hit about 285, and put yours first about 200 times.
  expect Set.of(deals).size > 250 and 160 < deals.count(((yours, its)) => yours < its) < 240
}

fn hand_round_to(edit night: Night, player: Player) {
  if player == :you {
    night.round.your_order = night.round.position.sandwich
  } else {
    night.round.basement_order = night.round.position.sandwich
  }

  night.start_next_round()
}

test "the first to three rounds takes the night, and no round is dealt after that" {
  var night = Night(1)
  night.start_next_round()
  expect night.round_number() == 1

  for player in [Player.you, :basement, :basement, :you] { hand_round_to(edit night, player) }
  expect night.champion() is none and night.round_number() == 5

  hand_round_to(edit night, :basement)
  expect night.champion() == some(:basement) and night.round_number() == 5
  expect (night.score(:you), night.score(:basement)) == (2, 3)
}
