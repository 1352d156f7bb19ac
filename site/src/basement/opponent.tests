import ../rules/helpers { move, position_of, stack }
import ../rules/night { Night }

test "it takes a win, unless it's still being polite" {
  var round = Round {
    position: position_of("..... ..... ..... ....."),
    your_order: stack("cheese on toast on tomato on pickle"),
    basement_order: stack("toast on cheese on tomato on pickle"),
  }

  _ = round.play(move(401, :twist(:level)))

  polite_turns = each(0, 1)
  expect round.play(reply(round, Manner { polite_turns, shortlist: 3 })) is not none
  expect (round.verdict() == some(:served(:basement))) == (polite_turns == 0)
}

// You make whatever earns the most crumbs.
fn play_greedily(edit round: Round) {
  best = round.position.choices()
    .max_by(choice => crumbs_for(choice.made, round.your_order, round.position.seen))
  expect round.play((best else panic("no legal move")).move) is not none
}

test "it plays whole rounds legally, and gets wise to a greedy player" {
  set_time_limit(120s)
  var belief_in_the_truth = 0.0
  for seed in 0..12 {
    var round = Night(u32(seed)).round, belief = 0.0
    while round.verdict() is none {
      belief = deduce(round.turns_by(:you)).chance_of(round.your_order)
      expect belief > 0.0
      play_greedily(edit round)
      if round.verdict() is none { expect round.play(reply(round, manner_in(3))) is not none }
    }

    belief_in_the_truth += belief / 12.0
  }

  // A blind guess is right one time in 24.
  expect belief_in_the_truth > 4.0 / 24.0
}

test "with a longer shortlist, it leaves you fewer chances" {
  set_time_limit(120s)
  var risks = [0.0, 0.0]
  for seed in 0..8 {
    var round = Night(u32(seed)).round
    play_greedily(edit round)
    for index, shortlist in [1, 5] {
      chosen = reply(round, Manner { polite_turns: 1, shortlist })
      left = (round.position.after(chosen) else panic("an illegal move")).within_reach()
      risks[index] += deduce(round.turns).chance_that(order => left.has(order))
    }
  }

  expect risks[1] < risks[0]
}

test "it still answers where a tile off the route would jam the lap" {
  night = Night.after_rounds(3489, [:you, :basement, :you, :basement]) else panic("two all")
  yours = [
    move(201, :fork(:left)), move(405, :fork(:down)), move(103, :junction(:left)),
    move(102, :bend(:rising)), move(202, :junction(:down)), move(105, :fork(:left)),
  ]

  var round = copy night.round
  for next in yours {
    expect round.play(next) is not none
    expect round.play(reply(round, manner_in(5))) is not none
  }
}

// The round once you've made these moves, with a reply to each but the last.
fn round_after(night: Night, yours: [Move]) -> Round {
  var round = copy night.round
  for index, next in yours {
    if index > 0 {
      expect round.play(reply(round, manner_in(night.round_number()))) is not none
    }

    expect round.play(next) is not none
  }

  round
}

test "in round 1 it may still make the order that it has named" {
  round = round_after(Night(59), [
    move(402, :twist(:level)), move(404, :fork(:up)), move(304, :junction(:down)),
  ])
  chosen = reply(round, manner_in(1))
  named = deduce(round.turns_by(:you)).favorite() else panic("it names an order")
  expect chosen == move(202, :fork(:left)) and round.position.after(chosen)?.sandwich == named
}

test "naming an order doesn't change a reply that wouldn't have made it" {
  // A move that makes it is on the shortlist here, and the next in line would beat this reply.
  night = Night.after_rounds(163, [:you, :basement]) else panic("one all")
  round = round_after(night, [move(402, :in_tray(:upright)), move(403, :fork(:right))])
  expect deduce(round.turns_by(:you)).favorite() is not none
  expect reply(round, manner_in(3)) == move(105, :hairpin(:level))
}
