import test_tabs { css }
import ../helpers { draft, open_game, play_moves, text_of }

with test_tabs

test "at first the notes rule out only the sandwich and your own order" {
  tab = open_game()
  expect tab.texts(css(".notes li")) == List<Text>.filled(22, "5%") + ["no", "no"]

  // The basement is still being polite, so only this lap's own sandwich is a danger.
  draft(tab, "Fork", 304)
  expect text_of(tab, ".risk strong") == "5% risk"
  expect tab.attribute(css(".exposed svg"), "aria-label") == "tomato on cheese on toast on pickle"
}

test "a move that lets the basement win has its order ringed beforehand" {
  tab = open_game()
  play_moves(tab, [("Fork", 201), ("Fork", 403)])
  draft(tab, "Fork", 203)
  expect tab.count(css(".exposed [aria-label='toast on cheese on pickle on tomato']")) == 1

  // Each figure is rounded, so their sum may be off by half a point for each.
  ringed = tab.texts(css(".exposed"))
    .map(it => it.replace("<1", "0").replace("%", "").to_int() else panic("a percent"))
  risk = text_of(tab, ".risk strong").cut('%').0.to_int() else panic("a percent")
  expect ringed.size > 1 and (risk - ringed.sum()).abs() * 2 <= ringed.size + 1

  helpers.send_and_skip(tab)
  expect tab.count(css(".score-place .basement .won")) == 1
}

test "a winning move runs no risk" {
  tab = open_game()
  play_moves(tab, [("Hairpin", 103)])
  draft(tab, "Fork", 203)
  expect text_of(tab, ".appraisal") == "That's your order!"
  expect text_of(tab, ".risk strong") == "0% risk"
}

test "each order is shown with the chance that the basement's own moves give it" {
  tab = open_game()
  play_moves(tab, [("Fork", 201), ("Fork", 403)])
  round = helpers.saved_round(tab)
  ruled_out = round.position.seen + [round.your_order]
  expected =
    deduction.deduce([round.turns[1], round.turns[3]], polite_turns: 2, ruled_out: ruled_out)
  for order in menu {
    shown = text_of(tab, ".notes li:has([aria-label='{sandwich.describe(order)}'])")
    figure = "{percent(expected.chance_of(order))}%"
    expect shown.replace("<1", "0") == if ruled_out.has(order) { "no" } else { figure }
  }
}
