import json
import test_tabs { BrowserTab, css, wait }
import ../helpers { draft, on_ticket, open_game, play_moves, saved_diary, text_of }

with test_tabs

const bell = "Ring the porter"

fn calls_left(tab: BrowserTab) -> Text { text_of(tab, "#calls-left") }

test "ringing spends one call, leaves the draft alone, and does nothing the second time" {
  tab = open_game()
  draft(tab, "Hairpin", 103)
  tab.press("r")
  expect calls_left(tab) == "2 calls left"
  if each(true, false) { tab.click(bell) } else { tab.press("p") }
  expect calls_left(tab) == "1 call left" and tab.is_disabled(bell)
  tab.press("p")
  expect calls_left(tab) == "1 call left"
  expect tab.count(css("#room-103.drafted")) == 1
  expect on_ticket(tab, "coming") == "pickle on tomato on cheese on toast"
}

test "you can't ring during either lap, while the basement thinks, or after the round" {
  tab = open_game()
  draft(tab, "Hairpin", 103)
  tab.click("Send it")
  for go_on in ["skip", "wait", "skip"] {
    tab.press("p")
    expect tab.is_disabled(bell) and calls_left(tab) == "2 calls left"
    if go_on == "skip" { tab.press("f") } else { wait(1600ms) }
  }

  expect tab.is_enabled(bell)
  draft(tab, "Fork", 203)
  tab.press("s")
  tab.press("f")
  tab.press("p")
  expect tab.is_disabled(bell) and calls_left(tab) == "2 calls left"
}

test "a new round, or a new night, starts with two calls however many were left" {
  tab = open_game()
  if each(true, false) { tab.click(bell) }
  if each(true, false) {
    play_moves(tab, [("Hairpin", 103), ("Fork", 203)])
    tab.click(css("dialog button"))
  } else {
    tab.click("New night")
    tab.click("Start over")
  }

  expect calls_left(tab) == "2 calls left" and tab.is_enabled(bell)
  tab.reload()
  expect calls_left(tab) == "2 calls left"
}

// The save of a night in which you've rung on laps 1 and 3, and it's still lap 3.
fn save_with_no_calls_left() -> Text {
  tab = open_game(browser: "another")
  tab.click(bell)
  play_moves(tab, [("Hairpin", 103)])
  tab.click(bell)
  json.encode(saved_diary(tab))
}

test "a tab that hasn't heard of your calls can't ring, or undo the moves that it missed" {
  tab = open_game()
  save = save_with_no_calls_left()
  tab.store(:local, "night", save, is_heard: false)
  expect calls_left(tab) == "2 calls left"
  tab.click(bell)
  expect calls_left(tab) == "0 calls left" and tab.stored(:local, "night") == save
  expect text_of(tab, ".tallies li").starts_with("Lap 3/12")
}

test "a tab that hasn't heard of your calls doesn't hand them back when it moves" {
  tab = open_game()
  draft(tab, "Hairpin", 103)
  tab.store(:local, "night", save_with_no_calls_left(), is_heard: false)
  tab.click("Send it")
  expect text_of(tab, ".report") == "You laid the hairpin in room 103. The blower sighs."
  tab.reload()
  expect calls_left(tab) == "0 calls left"
}

test "calls are still counted when the browser has no room to save them" {
  tab = open_game()
  tab.set_storage_full(true)
  tab.click(bell)
  play_moves(tab, [("Hairpin", 103)])
  expect calls_left(tab) == "1 call left"
  tab.click(bell)
  expect calls_left(tab) == "0 calls left"
  expect text_of(tab, ".tallies li").starts_with("Lap 3/12")
}
