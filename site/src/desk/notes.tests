import random
import test_tabs { BrowserTab, css }
import ../helpers { draft, exchange, open_game, open_night, play_moves, text_of }
import ../rules/grid { Room }
import ../rules/night { Night }
import ../rules/position { Move }
import ../rules/tiles { Tile }

with test_tabs

const third_round = `{"seed": 12, "earlier_winners": ["you", "basement"]}`

fn figures(tab: BrowserTab) -> List<Text> { tab.texts(css(".notes li")) }

fn figure_for(tab: BrowserTab, order: Str) -> Text {
  text_of(tab, ".notes li:has([aria-label='{order}'])")
}

test "at first the notes rule out all that the first move could make, so it runs no risk" {
  tab = open_game()
  expect figures(tab) == List<Text>.filled(13, "8%") + List<Text>.filled(11, "no")

  for (tool, room) in [("Hairpin", 103), ("Fork", 304)] {
    draft(tab, tool, room)
    expect text_of(tab, ".risk") == "0% risk that this move hands it lunch."
    expect tab.count(css(".exposed")) == 0
  }
}

test "what the basement passes up is ruled out, but only once it has stopped being polite" {
  tab = open_game()
  play_moves(tab, [("Twist", 301), ("Hairpin", 403)])
  expect figures(tab).count(figure => figure == "no") == 12
  expect figure_for(tab, "pickle on cheese on toast on tomato").ends_with("%")

  play_moves(tab, [("Twist", 205)])
  expect figures(tab).count(figure => figure == "no") == 14
  expect figure_for(tab, "tomato on toast on pickle on cheese") == "no"

  before = menu.map(order => figure_for(tab, sandwich.describe(order)))
  tab.reload()
  expect menu.map(order => figure_for(tab, sandwich.describe(order))) == before
}

test "in round 3, its second move already rules out what it passes up" {
  tab = open_game(save: third_round)
  expect figures(tab) == List<Text>.filled(9, "11%") + List<Text>.filled(15, "no")

  play_moves(tab, [("Twist", 405), ("Bend", 405)])
  expect menu.map(sandwich.describe).filter(order => figure_for(tab, order) != "no").sorted() == [
    "pickle on tomato on cheese on toast",
    "pickle on tomato on toast on cheese",
    "toast on cheese on pickle on tomato",
    "toast on tomato on pickle on cheese",
  ]
}

test "a move that lets the basement win has its order ringed beforehand" {
  tab = open_game()
  play_moves(tab, [("Fork", 201), ("Fork", 403)])
  draft(tab, "Fork", 203)
  expect tab.count(css(".exposed [aria-label='toast on cheese on pickle on tomato']")) == 1

  // Each figure is rounded, so their sum may be off by half a point for each.
  ringed = tab.texts(css(".exposed"))
    .map(it => it.replace("<1", "0").replace("%", "").to_int() else panic("a percent"))
  risk = text_of(tab, ".risk strong").cut('%').0.to_int() else panic("a percent")
  expect ringed.size > 1 and (risk - ringed.sum()).abs() * 2 <= ringed.size + 1

  helpers.send_and_skip(tab)
  expect tab.count(css(".score-place .basement .won")) == 1
}

test "a move that leaves a polite basement nothing but a win has its order ringed too" {
  tab = open_game(save: `{"seed": 61, "earlier_winners": ["you"]}`)
  order = sandwich.describe(helpers.saved_round(tab).basement_order)
  play_moves(tab, [("Wrench", 403)])
  draft(tab, "Fork", 401)
  was_ringed = tab.count(css(".exposed [aria-label='{order}']")) == 1

  helpers.send_and_skip(tab)
  expect tab.count(css(".score-place .basement .won")) == 1
  expect was_ringed
}

test "a winning move runs no risk" {
  tab = open_game()
  play_moves(tab, [("Hairpin", 103)])
  draft(tab, "Fork", 203)
  expect text_of(tab, ".appraisal") == "That's your order!"
  expect text_of(tab, ".risk strong") == "0% risk"
}

test "each order is shown with the chance that the basement's own moves give it" {
  tab = open_game()
  play_moves(tab, [("Fork", 201), ("Fork", 403)])
  round = helpers.saved_round(tab)
  ruled_out = round.position.seen + [round.your_order] + round.turns[0].on_offer
  expected =
    deduction.deduce([round.turns[1], round.turns[3]], polite_turns: 2, ruled_out: ruled_out)
  for order in menu {
    shown = figure_for(tab, sandwich.describe(order))
    figure = "{percent(expected.chance_of(order))}%"
    expect shown.replace("<1", "0") == if ruled_out.has(order) { "no" } else { figure }
  }
}

test "the last order that's left is certain, and is still shown once it has been served" {
  tab = open_game(save: third_round)
  play_moves(tab, [("Fork", 105), ("Junction", 405), ("In-tray", 202), ("Junction", 405)])
  certain = ["100%"] + List<Text>.filled(23, "no")
  expect figures(tab) == certain

  draft(tab, "Junction", 104)
  expect text_of(tab, ".risk strong") == "100% risk" and tab.texts(css(".exposed")) == ["100%"]
  helpers.send_and_skip(tab)
  expect tab.count(css(".score-place .basement .won")) == 2 and figures(tab) == certain
}

test "a slight risk isn't shown as none, nor a likely order as certain" {
  var night = Night.after_rounds(11, [:you]) else panic("nobody has three")
  yours: List<(Int, Tile)> = [
    (401, :hairpin(:upright)), (201, :hairpin(:upright)), (305, :fork(:left)),
    (104, :hairpin(:level)),
  ]
  for (number, tile) in yours {
    exchange(edit night, Move { room: Room.numbered(number), tile })
  }

  tab = open_night(night)
  draft(tab, "Twist", 205)
  tab.click("Rotate")
  expect tab.texts(css(".exposed")) == ["<1%"]
  expect (figures(tab)[0], text_of(tab, ".risk"))
    == (">99%", "<1% risk that this move hands it lunch. The ringed ones would do it.")
}

// You try random moves that make a new sandwich, and take back any that ends the round.
fn drawn_out_round(seed: u32) -> Night {
  var night = Night(seed), rng = random.new(seed)
  for _ in 0..10 {
    position = copy night.round.position
    fresh = position.choices().filter(it => not position.seen.has(it.made))
    choice = rng.choice(fresh) else break
    var next = night
    exchange(edit next, choice.move)
    if next.round.verdict() is none { night = next }
  }

  night
}

test "however long the odds, only what can't happen is 0%, and only what must is 100%" {
  set_time_limit(120s)
  tab = open_night(drawn_out_round(u32(each(0..16))))
  possible = figures(tab).count(figure => figure != "no")
  expect figures(tab).has("100%") == (possible == 1) and not figures(tab).has("0%")

  for tool in ["Hairpin", "Fork", "Twist"] {
    for room in 101..=105 {
      draft(tab, tool, room)
      if tab.is_disabled("Send it") { continue }
      (risk, ringed) = (text_of(tab, ".risk"), tab.count(css(".exposed")))
      expect risk.starts_with("0%") == (ringed == 0) and risk.contains("ringed") == (ringed > 0)
      expect risk.starts_with("100%") == (ringed == possible)
    }
  }
}

test "the handbook gives each reason for a no" {
  tab = open_game()
  tab.click("Rules")
  for reason in ["your own", "has been round", "first move could have made", "made and didn't"] {
    expect tab.texts(css("dialog p")).any(it => it.starts_with("Notes.") and it.contains(reason))
  }
}
