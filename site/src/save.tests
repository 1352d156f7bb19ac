import json
import random
import test_tabs { BrowserTab, css, open_blank_tab, open_tab, wait }
import ./helpers {
  calls_left, draft, on_ticket, open_game, play_moves, saved_diary, second_tab, send, text_of,
}
import ./rules/grid { Room }
import ./rules/position { Move }
import ./rules/tiles { Kind }

with test_tabs

test "a reload in the middle of a lap keeps the move, and the basement still answers" {
  tab = open_game()
  draft(tab, "Fork", 304)
  tab.click("Send it")
  wait(1s)
  tab.reload()
  expect on_ticket(tab, "now") == "tomato on cheese on toast on pickle"
  wait(15s)
  expect text_of(tab, ".tallies li").starts_with("Lap 3/12")
}

test "a reload keeps the score and the new round's order" {
  tab = open_game()
  play_moves(tab, [("Hairpin", 103), ("Fork", 203)])
  tab.click(css("dialog button"))
  order = on_ticket(tab, "order")
  tab.reload()
  expect on_ticket(tab, "order") == order and text_of(tab, ".stamp") == "Round 2"
  expect tab.count(css(".you .won")) == 1
}

test "a save that's damaged, or breaks the rules, gives way to a new night" {
  text = each(
    "not a diary",
    json.encode(Diary { seed: 1, earlier_winners: [:you, :you, :you] }),
    json.encode(Diary { seed: 1, moves: [Move { room: Room.numbered(302), tile: :fork(:left) }] }),
    json.encode(Diary { seed: 1, moves: [Move { room: Room.numbered(999), tile: :fork(:left) }] }),
  )

  tab = open_blank_tab()
  tab.store(:local, "night", text)
  tab.visit("/")
  expect text_of(tab, ".tallies li").starts_with("Lap 1/12") and tab.count(css(".won")) == 0
}

test "so does a save with three calls in a round, or two take-backs" {
  too_much = each(
    `"calls":{"made":[{"round_number":2,"laps":0},{"round_number":2,"laps":2},`
      + `{"round_number":2,"laps":4}]}`,
    `"take_backs":{"rounds":[1,1]}`,
  )

  tab = open_game(save: `{"seed":1,"earlier_winners":["you"],` + too_much + `}`)
  expect tab.is_visible("Play for it") and text_of(tab, ".spike .stamp") == "Round 1"
  expect calls_left(tab) == "2 calls left" and tab.count(css(".won")) == 0
}

test "closing the invitation in a tab that was left open doesn't lose the night" {
  forgotten = open_tab("/", browser: "yours")
  expect forgotten.is_visible("Play for it")
  tab = open_game()
  play_moves(tab, [("Hairpin", 103), ("Fork", 203)])

  forgotten.press("escape")
  expect not forgotten.is_visible("Play for it")
  tab.reload()
  expect tab.count(css(".score-place .you .won")) == 1
}

test "going back to a tab that was left in the middle of a lap doesn't undo a round" {
  forgotten = open_game()
  draft(forgotten, "Hairpin", 103)
  forgotten.click("Send it")
  forgotten.hide()

  tab = second_tab()
  wait(1600ms)
  tab.click("Skip the lap")
  play_moves(tab, [("Fork", 203)])

  forgotten.show()
  wait(15s)
  tab.reload()
  expect tab.count(css(".score-place .you .won")) == 1
}

test "a second tab follows the night, and cuts neither lap short in the first" {
  (tab, other) = (open_game(), open_game())
  draft(tab, "Hairpin", 103)
  tab.click("Send it")

  // With no wait, the basement answers in both tabs at once.
  wait(each(0s, 3s))
  tab.click("Skip the lap")
  wait(2s)
  expect text_of(tab, ".report") == "The basement laid the twist in room 104. The blower sighs."

  wait(15s)
  expect [tab, other].all(it => on_ticket(it, "now") == "toast on pickle on cheese on tomato")
  expect saved_diary(tab).moves.size == 2
}

// Does anything that a player might, short of starting a new night.
fn potter(tab: BrowserTab, edit rng: random.Rng) {
  tab.show()
  match rng.below(8) {
    0 => tab.hide()
    1 => tab.reload()
    2 | 3 => tab.press("f")
    4 => wait([800ms, 1600ms, 8s][rng.below(3)])
    else => {
      tab.press("escape")
      if tab.is_visible("Next round") { tab.click("Next round") }
      draft(tab, Kind.all[rng.below(Kind.all.size)].title, rng.between(101, 105))
      tab.press("s")
    }
  }
}

test "whatever is done in two tabs, no saved move is undone, and they end up showing one night" {
  set_time_limit(120s)
  var rng = random.new(each(0..4))
  tabs = [open_game(), open_game()]
  for tab in tabs { tab.set_frame_rate(10) }

  for _ in 0..60 {
    before = saved_diary(tabs[0])
    potter(tabs[rng.below(2)], edit rng)
    after = saved_diary(tabs[0])
    expect after.seed == before.seed and after.earlier_winners.starts_with(before.earlier_winners)
    expect after.earlier_winners != before.earlier_winners or after.moves.starts_with(before.moves)
  }

  for tab in tabs { tab.show() }
  wait(30s)
  expect on_ticket(tabs[0], "now") == on_ticket(tabs[1], "now")
  expect text_of(tabs[0], ".tallies, .spike") == text_of(tabs[1], ".tallies, .spike")
}

test "a tab whose last save failed still keeps the calls that another has made since" {
  set_time_limit(180s)
  tab = open_game()
  tab.set_storage_full(true)
  draft(tab, "Hairpin", 103)
  send(tab)
  tab.set_storage_full(false)
  tab.store(:local, "night", `{"seed":1,"calls":{"made":[{"round_number":1,"laps":0}]}}`)
  wait(1600ms)
  expect calls_left(tab) == "1 call left"
  expect saved_diary(tab).calls.made.size == 1 and saved_diary(tab).moves.size == 2
}

test "a tab that drops its reply for a missed take-back answers the move that was sent instead" {
  tab = open_game()
  draft(tab, "Hairpin", 103)
  send(tab)
  instead = `{"seed":1,"moves":[{"room":{"column":1,"row":1},"tile":{"hairpin":"level"}}],`
    + `"take_backs":{"rounds":[1]}}`
  tab.store(:local, "night", instead, is_heard: false)
  wait(1600ms)
  expect tab.stored(:local, "night") == instead
  wait(1600ms)
  expect text_of(tab, ".report") == "The basement laid the twist in room 401. The blower sighs."
}
