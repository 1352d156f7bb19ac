import test_tabs { BrowserTab, css }
import ../helpers {
  draft, exchange, on_ticket, open_third_round, send, send_and_skip, skip_reply, text_of,
}
import ../rules/helpers as rules { greedy_move, move, position_of, stack }
import ../rules/night { Night }

test "it takes a win, unless it's still being polite" {
  var round = Round {
    position: position_of("..... ..... ..... ....."),
    your_order: stack("cheese on toast on tomato on pickle"),
    basement_order: stack("toast on cheese on tomato on pickle"),
  }

  _ = round.play(move(401, :twist(:level)))

  polite_turns = each(0, 1)
  expect round.play(reply(round, Manner { ..manner_in(2), polite_turns })) is not none
  expect (round.verdict() == some(:served(:basement))) == (polite_turns == 0)
}

test "it plays whole rounds legally, and gets wise to a greedy player" {
  set_time_limit(120s)
  var belief_in_the_truth = 0.0
  for seed in 0..12 {
    var night = Night(u32(seed)), belief = 0.0
    while night.round.verdict() is none {
      belief = deduce(night.round.turns_by(:you)).chance_of(night.round.your_order)
      expect belief > 0.0
      exchange(edit night, greedy_move(night.round), manner: manner_in(3))
    }

    belief_in_the_truth += belief / 12.0
  }

  // A blind guess is right one time in 24.
  expect belief_in_the_truth > 4.0 / 24.0
}

test "with a longer shortlist, it leaves you fewer chances" {
  set_time_limit(120s)
  var your_chances = [0.0, 0.0]
  for seed in 0..8 {
    var round = Night(u32(seed)).round
    expect round.play(greedy_move(round)) is not none
    for index, (shortlist, avoids_named_order) in [(1, false), (5, true)] {
      chosen = reply(round, Manner { polite_turns: 1, shortlist, avoids_named_order })
      left = (round.position.after(chosen) else panic("an illegal move")).within_reach()
      your_chances[index] += deduce(round.turns).chance_that(order => left.has(order))
    }
  }

  expect your_chances[1] < your_chances[0]
}

test "it still answers where a tile off the route would jam the lap" {
  var night = Night.after_rounds(3489, [:you, :basement, :you, :basement]) else panic("two all")
  yours = [
    move(201, :fork(:left)), move(405, :fork(:down)), move(103, :junction(:left)),
    move(102, :bend(:rising)), move(202, :junction(:down)), move(105, :fork(:left)),
  ]

  for next in yours { exchange(edit night, next) }
  expect night.round.turns.size == 12
}

// The round once you've made these moves, with a reply to each but the last.
fn round_after(take night: Night, yours: [Move]) -> Round {
  last = yours.size - 1
  for next in yours[..last] { exchange(edit night, next) }
  expect night.round.play(yours[last]) is not none
  night.round
}

test "in round 1 it may still make the order that it has named" {
  round = round_after(Night(59), [
    move(402, :twist(:level)), move(404, :fork(:up)), move(304, :junction(:down)),
  ])
  chosen = reply(round, manner_in(1))
  named = named_order(deduce(round.turns_by(:you))) else panic("it names an order")
  expect chosen == move(202, :fork(:left)) and round.position.after(chosen)?.sandwich == named
}

test "naming an order doesn't change a reply that wouldn't have made it" {
  // A move that makes it is on the shortlist here, and the next in line would beat this reply.
  night = Night.after_rounds(163, [:you, :basement]) else panic("one all")
  round = round_after(night, [move(402, :in_tray(:upright)), move(403, :fork(:right))])
  expect named_order(deduce(round.turns_by(:you))) is not none
  expect reply(round, manner_in(3)) == move(105, :hairpin(:level))
}

// Sends the draft, which makes the basement name this order, and lets it reply.
fn expect_named_and_not_served(tab: BrowserTab, stamp: Str, order: Str, next_lap: Int) {
  send(tab)
  expect tab.texts(css(".stamp"))[0] == stamp
  expect tab.texts(css(".slip strong"))[0] == "It's {order}, isn't it."
  expect skip_reply(tab).ends_with("The blower sighs.")
  expect on_ticket(tab, "now") != order and text_of(tab, ".report").starts_with("Your move.")
  expect text_of(tab, ".tallies li").starts_with("Lap {next_lap}/12")
}

test "it doesn't serve the order that it has just named, and its other replies stand"
    with test_tabs {
  tab = open_third_round(488)
  draft(tab, "Hairpin", 202, turns: 1)
  send(tab)
  expect skip_reply(tab) == "The basement laid the junction in room 302. The blower sighs."
  draft(tab, "Twist", 403)
  send(tab)
  expect skip_reply(tab) == "The basement laid the hairpin in room 203. The blower sighs."
  draft(tab, "Fork", 105)
  expect_named_and_not_served(tab, "73% sure", "toast on cheese on pickle on tomato", 7)
}

test "nor does it serve one that it's nearly certain of" with test_tabs {
  tab = open_third_round(328)
  for (tool, room, turns) in [("Twist", 404, 1), ("Hairpin", 105, 0), ("Fork", 204, 2)] {
    draft(tab, tool, room, turns: turns)
    send_and_skip(tab)
  }

  draft(tab, "Twist", 204)
  expect_named_and_not_served(tab, "96% sure", "pickle on tomato on cheese on toast", 9)
}
