import json
import random
import test_tabs { BrowserTab, css, wait }
import ../helpers {
  bell, calls_left, draft, entry, has_list, list_in, night_with_the_longest_list, on_ticket,
  open_game, open_night, pick_in, play_moves, ring_in, save_before_the_porter, saved_diary,
  second_tab, send_and_skip, text_of,
}
import ../rules/helpers as rules { idle }
import ../rules/night { Night }

// A list takes the simulated browser several seconds to work out, hence the time limits.
with test_tabs

test "ringing spends one call, leaves the draft alone, and does nothing the second time" {
  set_time_limit(180s)
  tab = open_game()
  draft(tab, "Hairpin", 103)
  tab.press("r")
  expect calls_left(tab) == "2 calls left"
  if each(true, false) { tab.click(bell) } else { tab.press("p") }
  expect calls_left(tab) == "1 call left" and tab.is_disabled(bell)
  tab.press("p")
  expect calls_left(tab) == "1 call left"
  expect tab.count(css("#room-103.drafted")) == 1
  expect on_ticket(tab, "coming") == "pickle on tomato on cheese on toast"
}

test "you can't ring during either lap, while the basement thinks, or after the round" {
  tab = open_game()
  draft(tab, "Hairpin", 103)
  tab.click("Send it")
  for go_on in ["skip", "wait", "skip"] {
    tab.press("p")
    expect tab.is_disabled(bell) and calls_left(tab) == "2 calls left"
    if go_on == "skip" { tab.press("f") } else { wait(1600ms) }
  }

  expect tab.is_enabled(bell)
  draft(tab, "Fork", 203)
  tab.press("s")
  tab.press("f")
  tab.press("p")
  expect tab.is_disabled(bell) and calls_left(tab) == "2 calls left"
}

test "a new round, or a new night, starts with two calls however many were left" {
  set_time_limit(180s)
  tab = open_game()
  if each(true, false) { tab.click(bell) }
  if each(true, false) {
    play_moves(tab, [("Hairpin", 103), ("Fork", 203)])
    tab.click(css("dialog button"))
  } else {
    tab.click("New night")
    tab.click("Start over")
  }

  expect calls_left(tab) == "2 calls left" and tab.is_enabled(bell)
  tab.reload()
  expect calls_left(tab) == "2 calls left"
}

// The save of a night in which you've rung on laps 1 and 3, and it's still lap 3.
fn save_with_no_calls_left() -> Text {
  tab = open_game(browser: "another")
  tab.click(bell)
  play_moves(tab, [("Hairpin", 103)])
  tab.click(bell)
  json.encode(saved_diary(tab))
}

test "a tab that hasn't heard of your calls can't ring, or undo the moves that it missed" {
  set_time_limit(180s)
  tab = open_game()
  save = save_with_no_calls_left()
  tab.store(:local, "night", save, is_heard: false)
  expect calls_left(tab) == "2 calls left"
  tab.click(bell)
  expect calls_left(tab) == "0 calls left" and tab.stored(:local, "night") == save
  expect text_of(tab, ".tallies li").starts_with("Lap 3/12")
}

test "a tab that hasn't heard of your calls doesn't hand them back when it moves" {
  set_time_limit(180s)
  tab = open_game()

  // The first is the move that the other tab made.
  room = each(103, 301)
  draft(tab, "Hairpin", room)
  tab.store(:local, "night", save_with_no_calls_left(), is_heard: false)
  tab.click("Send it")
  expect text_of(tab, ".report") == "You laid the hairpin in room {room}. The blower sighs."
  tab.reload()
  expect calls_left(tab) == "0 calls left"
}

test "calls are still counted when the browser has no room to save them" {
  set_time_limit(180s)
  tab = open_game()
  tab.set_storage_full(true)
  tab.click(bell)
  play_moves(tab, [("Hairpin", 103)])
  expect calls_left(tab) == "1 call left"
  tab.click(bell)
  expect calls_left(tab) == "0 calls left"
  expect text_of(tab, ".tallies li").starts_with("Lap 3/12")
}

test "ringing brings up the list of what you can make" {
  set_time_limit(180s)
  tab = open_game()
  expect not has_list(tab)
  list = ring_in(tab)
  expect list.size == 10 and list.all(it => it.ends_with(" 0% risk"))
  expect [list[0], list[1], list[9]] == [
    "toast on pickle on tomato on cheese 2 crumbs 0% risk",
    "tomato on cheese on pickle on toast 1 crumb 0% risk",
    "cheese on pickle on toast on tomato 0 crumbs 0% risk",
  ]
  expect tab.count(css(".porter .mark")) == 0
  tab.press("p")
  expect calls_left(tab) == "1 call left" and list_in(tab) == list
}

test "the list outlasts a reload, is in every tab until you move, and the basement never knows" {
  set_time_limit(180s)
  tab = open_game()
  list = ring_in(tab)
  tab.reload()
  other = second_tab()
  expect [tab, other].all(it => list_in(it) == list and calls_left(it) == "1 call left")

  draft(tab, "Hairpin", 103)
  expect on_ticket(tab, "coming") == "toast on cheese on tomato on pickle" and has_list(tab)
  tab.click("Send it")
  tab.press("p")
  expect [tab, other].all(it => not has_list(it) and calls_left(it) == "1 call left")
  other.close()
  tab.click("Skip the lap")
  wait(1600ms)
  expect text_of(tab, ".report") == "The basement laid the twist in room 104. The blower sighs."
  tab.click("Skip the lap")
  expect not has_list(tab)

  unrung = open_game(browser: "another")
  play_moves(unrung, [("Hairpin", 103)])
  expect text_of(tab, ".slip") == text_of(unrung, ".slip") and tab.count(css(".slip")) == 2
}

test "your order heads the list, and is marked" {
  set_time_limit(180s)
  (tab, other) = (open_game(), second_tab())
  _ = ring_in(tab)
  play_moves(tab, [("Hairpin", 103)])
  list = ring_in(tab)
  expect list.size == 15
    and list[..4] == [
      "Your order toast on tomato on pickle on cheese 4 crumbs 0% risk",
      "toast on pickle on tomato on cheese 2 crumbs 0% risk",
      "tomato on toast on pickle on cheese 2 crumbs 2% risk",
      "toast on tomato on cheese on pickle 2 crumbs 17% risk",
    ]
  expect tab.count(css(".porter .mark")) == 1
  expect list_in(other) == list and [tab, other].all(it => calls_left(it) == "0 calls left")
}

test "a tab that goes straight from one call to the next never shows the earlier list" {
  set_time_limit(180s)
  tab = open_game()
  expect ring_in(tab).size == 10
  tab.store(:local, "night", save_with_no_calls_left())
  expect tab.count(css(".porter li")) != 10 and list_in(tab).size == 15
}

test "the longest list covers nothing on a laptop, is all in sight on a tall one, and fits a phone" {
  set_time_limit(180s)
  tab = open_night(night_with_the_longest_list())
  tab.resize(1366, 768)
  expect ring_in(tab).size == 23
  for target in [css(".ticket"), css(".rooms"), "Send it", css(".notes"), css(".porter")] {
    box = tab.bounding_box(target)
    expect box.overlaps(tab.bounding_box(css(".porter"))) == (target == css(".porter"))
    expect box.y >= 0.0 and box.y + box.height <= 768.0
  }

  tab.resize(1366, 880)
  (porter, last) = (tab.bounding_box(css(".porter")), tab.bounding_box(entry(23)))
  expect last.overlaps(porter) and last.y + last.height < porter.y + porter.height

  for width in [1366, 800, 390, 340] {
    tab.resize(width, 768)
    for target in [css("html"), css(".porter ol")] + List.filled_by(23, index => entry(index + 1)) {
      expect not tab.overflows_horizontally(target)
    }
  }
}

test "on a phone, ringing brings the whole list into sight" {
  set_time_limit(180s)
  tab = open_game()
  tab.resize(390, 700)
  expect ring_in(tab).size == 10
  porter = tab.bounding_box(css(".porter"))
  expect porter.y >= 0.0 and porter.y + porter.height < 701.0
}

test "a list that you didn't ring for in this tab doesn't scroll the page" {
  set_time_limit(180s)
  tab = open_game()
  tab.resize(390, 700)
  second_tab().click(bell)
  expect list_in(tab).size == 10
  porter = tab.bounding_box(css(".porter"))
  expect tab.bounding_box(css("html")).y == 0.0 and porter.y + porter.height > 701.0
}

fn lap_of(tab: BrowserTab) -> Text { tab.texts(css(".tallies li"))[0] }

test "picking an entry again and again goes round its rooms, and sends nothing" {
  set_time_limit(180s)
  tab = open_game()
  tab.click("Fork")
  _ = ring_in(tab)
  for (room, place) in [(301, 1), (302, 2), (401, 3), (403, 4), (301, 1)] {
    expect pick_in(tab, 1) == "Lay the hairpin in room {room}, {place} of 4"
    expect on_ticket(tab, "coming") == "toast on pickle on tomato on cheese"
    expect tab.attribute("Hairpin", "aria-pressed") == "true"
    expect tab.attribute("Room {room}", "aria-pressed") == "true"
  }

  expect lap_of(tab) == "Lap 1/12" and saved_diary(tab).moves.is_empty()
}

test "an entry starts again once its move has been changed, and not before" {
  set_time_limit(180s)
  tab = open_game()
  _ = ring_in(tab)
  for change in ["rotate", "put back", "tool", "room", "entry", "by hand"] {
    expect pick_in(tab, 1) == "Lay the hairpin in room 301, 1 of 4"

    // None of these changes the penciled move.
    tab.hover("Room 302")
    tab.press("left")
    tab.hover("Room 105")
    expect pick_in(tab, 1) == "Lay the hairpin in room 302, 2 of 4"

    match change {
      "rotate" => tab.click("Rotate")
      "put back" => tab.press("escape")
      "tool" => tab.click("Twist")
      "room" => tab.click("Room 401")
      "entry" => tab.click(entry(2))
      else => {
        tab.press("escape")
        draft(tab, "Hairpin", 301)
        expect on_ticket(tab, "coming") == "toast on pickle on tomato on cheese"
      }
    }

    expect tab.count(css(".porter li:nth-child(1) .place")) == 0
  }

  expect pick_in(tab, 1) == "Lay the hairpin in room 301, 1 of 4"
}

fn ring_twice() -> BrowserTab {
  tab = open_game()
  _ = ring_in(tab)
  play_moves(tab, [("Hairpin", 103)])
  _ = ring_in(tab)
  tab
}

test "picking your order and sending it takes the round" {
  set_time_limit(180s)
  tab = ring_twice()
  expect pick_in(tab, 1) == "Lay the hairpin in room 101, 1 of 15"
  expect text_of(tab, ".appraisal") == "That's your order!"
  send_and_skip(tab)
  expect tab.count(css(".score-place .you .won")) == 1 and not has_list(tab)
  tab.click(css("dialog button"))
  expect calls_left(tab) == "2 calls left" and not has_list(tab)
}

test "there's no third call, after a reload or in another tab" {
  set_time_limit(180s)
  tab = ring_twice()
  expect pick_in(tab, 2) == "Lay the fork in room 103, 1 of 1"
  expect pick_in(tab, 2) == "Lay the fork in room 103, 1 of 1"
  send_and_skip(tab)
  expect tab.attribute("Room 205", "aria-description")?.starts_with("fork") == true

  other = second_tab()
  for is_reloaded in [false, true] {
    for it in [tab, other] {
      if is_reloaded { it.reload() }
      it.press("p")
      expect lap_of(it) == "Lap 5/12" and it.is_disabled(bell) and not has_list(it)
      expect calls_left(it) == "0 calls left"
    }
  }
}

test "an older save has two calls, and the porter will rotate a tile in the dark" {
  set_time_limit(180s)
  tab = open_game(save: save_before_the_porter)
  expect calls_left(tab) == "2 calls left" and lap_of(tab) == "Lap 5/12"
  list = ring_in(tab)
  expect list.size == 12
    and [list[0], list[1], list[3]] == [
      "cheese on tomato on toast on pickle 1 crumb 83% risk",
      "pickle on toast on tomato on cheese 1 crumb 83% risk",
      "tomato on cheese on pickle on toast 0 crumbs 0% risk",
    ]

  expect pick_in(tab, 4) == "Rotate the bend in room 403, 1 of 4"
  expect tab.attribute("Wrench", "aria-pressed") == "true"
  expect pick_in(tab, 4) == "Lay the hairpin in room 301, 2 of 4"
  expect text_of(tab, ".risk strong") == "3% risk"
}

test "each entry says what the ticket and your notes say once it's picked" {
  set_time_limit(180s)
  tab = open_game(save: save_before_the_porter)
  for index, promised in ring_in(tab) {
    _ = pick_in(tab, index + 1)
    crumbs = text_of(tab, ".appraisal")
      .replace("No crumbs. It's been round before", "0 crumbs")
      .replace("This lap earns ", "")
      .replace(".", "")
    expect promised == "{on_ticket(tab, "coming")} {crumbs} {text_of(tab, ".risk strong")}"
  }
}

test "the list works by keys alone, and by touch" {
  set_time_limit(180s)
  tab = open_game()
  tab.press("p")
  _ = list_in(tab)
  for key in ["tab", "enter", "space"] { tab.press(key) }
  expect tab.is_focused(entry(1))
  expect tab.name_of(entry(1)) == "toast on pickle on tomato on cheese 2 crumbs 0% risk 2 of 4"
  tab.tap(entry(1))
  expect text_of(tab, ".place") == "3 of 4"

  // The keys are still heard once the list has gone from under the focus.
  tab.press("s")
  tab.press("f")
  expect on_ticket(tab, "now") == "toast on pickle on tomato on cheese"
}

// Three of your turns are left, and with half the floors dark a list is quick to work out.
fn night_on_lap_7() -> Night {
  var night = Night(1)
  idle(edit night, 6)
  night
}

test "whatever is done in two tabs, he comes on just the turns that you paid for, and at most two" {
  set_time_limit(300s)
  var rng = random.new(each(0..4)), answered = Set<Text>()
  tabs = [open_night(night_on_lap_7()), second_tab()]
  for tab in tabs { tab.set_frame_rate(10) }

  for _ in 0..90 {
    tab = tabs[rng.below(2)]
    tab.show()
    match rng.below(9) {
      0 => tab.hide()
      1 => tab.reload()
      2 | 3 => tab.press("f")
      4 => wait(1600ms)
      5 => for it in tabs {
        it.show()
        it.press("p")
      }
      else => if tab.is_enabled(bell) {
        tab.click(bell)
      } else {
        tab.press("p")
        draft(tab, "In-tray", rng.between(101, 105))
        tab.press("s")
      }
    }

    if tabs.any(it => text_of(it, ".report") == "The round is over.") { break }
    for it in tabs {
      if has_list(it) { answered.add(lap_of(it)) }
    }

    expect answered.size <= 2
    expect tabs.all(it => calls_left(it).starts_with("{2 - answered.size} call"))
  }

  // So the limit was really reached, with a turn still to come.
  expect answered.size == 2 and saved_diary(tabs[0]).moves.size >= 10
}

test "the handbook explains the porter, and his key" {
  tab = open_game()
  tab.click("Rules")
  expect tab.texts(css("dialog p")).any(it => it.starts_with("The porter. Twice in a round"))
  tab.click(css("dialog summary"))
  expect tab.has_text(css("dialog dl"), bell)
}
