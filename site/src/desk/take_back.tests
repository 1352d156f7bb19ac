import json
import random
import test_tabs { BrowserTab, css, wait }
import ../helpers {
  bell, calls_left, draft, entry, has_list, list_in, on_ticket, open_game, pick_in, play_moves,
  ring_in, save_before_take_backs, saved_diary, second_tab, send_and_skip, text_of,
}

with test_tabs

const button = "Take it back"

fn tallies(tab: BrowserTab) -> Text { text_of(tab, ".tallies li") }

fn tile_in(tab: BrowserTab, room: Int) -> Text? { tab.attribute("Room {room}", "aria-description") }

fn is_pressed(tab: BrowserTab, target: Str) -> Bool {
  tab.attribute(target, "aria-pressed") == "true"
}

fn expect_no_take_back(tab: BrowserTab) {
  before = (tab.screen(), tab.stored(:local, "night"))
  tab.press("u")
  expect tab.is_disabled(button) and (tab.screen(), tab.stored(:local, "night")) == before
}

test "you can take back a move only on your turn, and sending it again gets the same reply" {
  tab = open_game()
  expect_no_take_back(tab)
  draft(tab, "Hairpin", 103)
  tab.click("Send it")
  for go_on in ["skip", "wait", "skip"] {
    expect_no_take_back(tab)
    if go_on == "skip" { tab.press("f") } else { wait(1600ms) }
  }

  expect tallies(tab).starts_with("Lap 3/12") and tile_in(tab, 104) == "twist, level"
  tab.click(button)
  expect tallies(tab) == "Lap 1/12 | 0 crumbs | Blackout in 3 laps"
  expect text_of(tab, ".stamp") == "Round 1" and tab.is_disabled("Skip the lap")
  expect on_ticket(tab, "now") == "cheese on tomato on pickle on toast"
  expect tile_in(tab, 104) == "bend, falling" and tile_in(tab, 103) == "bare ducts"
  expect is_pressed(tab, "Room 103") and is_pressed(tab, "Hairpin")
  expect text_of(tab, ".appraisal") == "This lap earns 1 crumb."

  send_and_skip(tab)
  expect tallies(tab).starts_with("Lap 3/12") and tile_in(tab, 104) == "twist, level"
  expect_no_take_back(tab)
}

test "the basement forgets the move, and there's no second take-back by a reload or another tab" {
  tab = open_game()
  play_moves(tab, [("Hairpin", 103)])
  tab.click(button)
  draft(tab, "Hairpin", 301)
  expect on_ticket(tab, "coming") == "toast on pickle on tomato on cheese"
  send_and_skip(tab)
  expect tallies(tab) == "Lap 3/12 | 2 crumbs | Blackout in 1 lap"
  expect tile_in(tab, 401)?.starts_with("twist") == true
  expect text_of(tab, ".stamp") == "47% sure | Round 1"
  expect tab.texts(css(".slip p"))[0]
    == "A hairpin. Nobody turns over a sandwich they're happy with. You want the toast on top, don't you."

  expect_no_take_back(tab)
  tab.reload()
  expect_no_take_back(tab)
  expect_no_take_back(second_tab())
}

fn take_back_the_fork(tab: BrowserTab) {
  play_moves(tab, [("Hairpin", 103)])
  draft(tab, "Fork", 103)
  expect on_ticket(tab, "coming") == "toast on pickle on tomato on cheese"
  send_and_skip(tab)
  expect tile_in(tab, 205)?.starts_with("fork") == true
  expect tallies(tab).starts_with("Lap 5/12 | 3 crumbs")
  expect tab.count(css(".slip")) == 4 and tab.count(css(".fallen")) == 1
  tab.press("u")
}

test "the lights and the warm room come back, and every tab follows, but only one has the draft" {
  set_time_limit(120s)
  (tab, other) = (open_game(), second_tab())
  take_back_the_fork(tab)
  expect text_of(tab, ".report") == "Lay the fork in room 103. Every piece gets home."
  expect text_of(tab, ".appraisal") == "This lap earns 2 crumbs." and is_pressed(tab, "Fork")
  expect other.count(css(".drafted")) == 0 and is_pressed(other, "Hairpin")

  for is_reloaded in [false, true] {
    for it in [tab, other] {
      if is_reloaded { it.reload() }
      expect tallies(it) == "Lap 3/12 | 1 crumb | Blackout in 1 lap"
      expect on_ticket(it, "now") == "toast on pickle on cheese on tomato"
      expect it.count(css(".slip")) == 2 and it.count(css(".fallen")) == 0
      expect it.count(css("#room-104.warm")) == 1 and tile_in(it, 103) == "hairpin, level"
      expect_no_take_back(it)
    }
  }

  draft(tab, "Fork", 104)
  expect text_of(tab, ".report").ends_with("too warm to touch.")
}

test "the next round has its own take-back, which goes no further back than its first lap" {
  tab = open_game()
  take_back_the_fork(tab)
  play_moves(tab, [("Hairpin", 101)])
  expect tab.is_disabled(button)
  tab.click(css("dialog button"))
  expect_no_take_back(tab)

  draft(tab, "Wrench", 103)
  expect text_of(tab, ".report").starts_with("Rotate the hairpin in room 103.")
  send_and_skip(tab)
  expect tile_in(tab, 403)?.starts_with("twist") == true
  tab.click(button)
  expect tallies(tab).starts_with("Lap 1/12") and text_of(tab, ".stamp") == "Round 2"
  expect on_ticket(tab, "now") == "cheese on toast on tomato on pickle"
  expect tab.count(css(".score-place .you .won")) == 1
}

test "a new night has its own take-back" {
  tab = open_game()
  take_back_the_fork(tab)
  tab.click("New night")
  tab.click("Start over")
  play_moves(tab, [("In-tray", 101)])
  expect tallies(tab).starts_with("Lap 3/12") and tab.is_enabled(button)
}

test "an older save has its take-back, and a rotation comes back with the wrench, over any draft" {
  tab = open_game(save: save_before_take_backs)
  expect tab.is_enabled(button)
  play_moves(tab, [(each("Wrench", "Bend"), 403)])
  expect tallies(tab).starts_with("Lap 7/12") and tile_in(tab, 204)?.starts_with("twist") == true
  draft(tab, "Hairpin", 101)
  tab.hover("Room 102")
  tab.press("u")
  expect tallies(tab).starts_with("Lap 5/12 | 3 crumbs")
  expect tab.count(css(".slip")) == 4 and tab.count(css(".fallen")) == 1
  expect is_pressed(tab, "Wrench") and not is_pressed(tab, "Room 101")
  expect text_of(tab, ".report") == "Rotate the bend in room 403. Every piece gets home."
  expect text_of(tab, ".appraisal") == "No crumbs. It's been round before."
}

fn desk_of(tab: BrowserTab) -> (Text, List<Text>, Int) {
  notes = List.filled_by(24, index => tab.name_of(css(".notes li:nth-child({index + 1}) svg")))
  (text_of(tab, ".ticket, .tray, .spike, .notes"), notes, tab.count(css(".notes .exposed")))
}

test "your notes, their rings and the rest of the desk read just as they did before you sent it" {
  tab = open_game()
  play_moves(tab, [("Hairpin", 103)])
  draft(tab, "Fork", 103)
  before = desk_of(tab)
  send_and_skip(tab)
  expect desk_of(tab).1 != before.1
  tab.click(button)
  expect desk_of(tab) == before
}

test "a move can't be taken back once the round is over, whoever took it" {
  tab = open_game()
  (moves, winner) = each(
    ([("Hairpin", 103), ("Hairpin", 101)], "you"),
    ([("Twist", 103), ("In-tray", 402)], "basement"),
  )

  play_moves(tab, moves)
  for is_reloaded in [false, true] {
    if is_reloaded { tab.reload() }
    wait(1s)
    tab.press("escape")
    expect_no_take_back(tab)
    expect tab.count(css(".score-place .{winner} .won")) == 1
  }
}

test "the move comes back turned as it was sent, and is an ordinary draft" {
  tab = open_game()
  draft(tab, "Hairpin", 103)
  tab.click("Rotate")
  send_and_skip(tab)
  tab.click(button)
  expect on_ticket(tab, "coming") == "pickle on tomato on cheese on toast"
  tab.press("r")
  expect on_ticket(tab, "coming") == "toast on cheese on tomato on pickle"
  tab.press("escape")
  expect tab.count(css(".drafted")) == 0
}

test "a call on the turn that's undone stays spent, and buys no list when that lap comes again" {
  set_time_limit(180s)
  tab = open_game()
  play_moves(tab, [("Hairpin", 103)])
  tab.click(bell)
  tab.press("u")
  expect calls_left(tab) == "1 call left" and not has_list(tab) and tab.is_enabled(bell)

  // The first is the same move again.
  tab.press("escape")
  play_moves(tab, [("Hairpin", each(103, 301))])
  tab.reload()
  expect tallies(tab).starts_with("Lap 3/12")
  expect calls_left(tab) == "1 call left" and not has_list(tab)
  tab.click(bell)
  expect calls_left(tab) == "0 calls left" and has_list(tab)
  expect_no_take_back(tab)
}

test "the list of the turn that you go back to returns at no cost, and there's no third call" {
  set_time_limit(180s)
  tab = open_game()
  tab.click(bell)
  play_moves(tab, [("Hairpin", 103)])
  tab.click(bell)
  expect list_in(tab).size == 15
  tab.press("u")
  expect list_in(tab).size == 10 and calls_left(tab) == "0 calls left"

  play_moves(tab, [("Hairpin", 301)])
  tab.press("p")
  expect calls_left(tab) == "0 calls left" and tab.is_disabled(bell) and not has_list(tab)
}

// You've rung on laps 1 and 3, and taken back the move between them.
const save_with_all_spent = `{"seed":1,"earlier_winners":[],"moves":[],"calls":{"made":[`
  + `{"round_number":1,"laps":0,"is_undone":false},{"round_number":1,"laps":2,"is_undone":true}]},`
  + `"take_backs":{"rounds":[1]}}`

test "the porter's remark follows a take-back, and the save has both calls and the take-back" {
  set_time_limit(180s)
  tab = open_game()
  first_list = ring_in(tab)
  expect text_of(tab, ".porter p") == "That's all these pipes will do. I've known them forty years."
  play_moves(tab, [("Hairpin", 103)])
  _ = ring_in(tab)
  expect text_of(tab, ".porter p") == "That first one's yours, I believe. Not a word downstairs."
  tab.click(button)
  expect list_in(tab) == first_list
  expect text_of(tab, ".porter p") == "That's the lot. Don't ring again, I've a kettle on."
  expect tab.stored(:local, "night") == save_with_all_spent
}

// Checks that it's lap 1 with his list, and that the hairpin in 103 finds nothing left to spend.
fn expect_all_to_stay_spent(tab: BrowserTab) {
  expect tallies(tab).starts_with("Lap 1/12")
  expect list_in(tab).size == 10 and calls_left(tab) == "0 calls left"
  tab.press("escape")
  play_moves(tab, [("Hairpin", 103)])
  expect tallies(tab).starts_with("Lap 3/12")
  expect not has_list(tab) and calls_left(tab) == "0 calls left" and tab.is_disabled(bell)
  expect_no_take_back(tab)
}

test "that save opens in a fresh browser with its list, no draft, and nothing left to spend" {
  set_time_limit(180s)
  tab = open_game(save: save_with_all_spent)
  expect tab.count(css(".drafted")) == 0
  expect_all_to_stay_spent(tab)
}

test "with no room to save, the calls and the take-back stay spent until a reload" {
  set_time_limit(180s)
  tab = open_game()
  tab.set_storage_full(true)
  tab.click(bell)
  play_moves(tab, [("Hairpin", 103)])
  tab.click(bell)
  tab.click(button)
  expect_all_to_stay_spent(tab)
  tab.reload()
  expect tallies(tab).starts_with("Lap 1/12") and calls_left(tab) == "2 calls left"
}

test "a pick that's taken back keeps its place among the entry's rooms, unless you've reloaded" {
  set_time_limit(180s)
  (is_reloaded, place, next_pick) = each(
    (false, "2 of 4", "Lay the hairpin in room 401, 3 of 4"),
    (true, "", "Lay the hairpin in room 301, 1 of 4"),
  )

  tab = open_game()
  _ = ring_in(tab)
  _ = pick_in(tab, 1)
  expect pick_in(tab, 1) == "Lay the hairpin in room 302, 2 of 4"
  send_and_skip(tab)
  if is_reloaded { tab.reload() }
  tab.click(button)
  expect list_in(tab).size == 10 and is_pressed(tab, "Room 302") and is_pressed(tab, "Hairpin")
  expect text_of(tab, ".place") == place and tab.count(css(".picked")) == Int(not is_reloaded)
  expect pick_in(tab, 1) == next_pick
}

test "the move comes back as the porter's pick only if it was that when you sent it" {
  set_time_limit(180s)
  tab = open_game()
  tab.click(bell)
  expect list_in(tab).size == 10
  tab.click(entry(1))

  // By hand it's the very move that he penciled in. The key sends a room that's pointed at.
  how = each("picked", "by hand", "pointed at")
  if how == "by hand" {
    tab.press("escape")
    draft(tab, "Hairpin", 301)
  }

  if how == "pointed at" { tab.hover("Room 302") }
  sent = (text_of(tab, ".report"), on_ticket(tab, "coming"))
  tab.press("s")
  tab.press("f")
  wait(1600ms)
  tab.press("f")
  tab.press("u")
  expect list_in(tab).size == 10 and (text_of(tab, ".report"), on_ticket(tab, "coming")) == sent
  expect text_of(tab, ".place") == if how == "picked" { "1 of 4" } else { "" }
}

// The save of a night in which you've taken back your first move, the hairpin in 103.
fn save_after_a_take_back() -> Text {
  tab = open_game(browser: "another")
  play_moves(tab, [("Hairpin", 103)])
  tab.click(button)
  json.encode(saved_diary(tab))
}

test "a tab that hasn't heard of a take-back can't bring the move back, or take back another" {
  save = save_after_a_take_back()
  tab = open_game()
  draft(tab, "Hairpin", 103)
  tab.click("Send it")
  tab.click("Skip the lap")
  next = each("reply", "move", "take back")
  if next != "reply" {
    wait(1600ms)
    tab.click("Skip the lap")
    draft(tab, "Fork", 103)
  }

  tab.store(:local, "night", save, is_heard: false)
  match next {
    "reply" => wait(1600ms)
    "move" => tab.click("Send it")
    else => tab.click(button)
  }

  expect tab.stored(:local, "night") == save and tab.is_disabled("Skip the lap")
  expect tallies(tab).starts_with("Lap 1/12") and tile_in(tab, 103) == "bare ducts"

  play_moves(tab, [("Hairpin", 301)])
  expect tallies(tab).starts_with("Lap 3/12") and saved_diary(tab).moves.size == 2
  expect_no_take_back(tab)
}

test "a take-back is still counted when the browser has no room to save it" {
  tab = open_game()
  play_moves(tab, [("Hairpin", 103)])
  tab.set_storage_full(true)
  tab.click(button)
  expect tallies(tab).starts_with("Lap 1/12")
  send_and_skip(tab)
  expect tallies(tab).starts_with("Lap 3/12")
  expect_no_take_back(tab)
}

test "whatever is done in two tabs, only a take-back undoes moves, and only once in a round" {
  set_time_limit(300s)
  var rng = random.new(each(0..4)), rounds_gone_back = List<Int>()
  tabs = [open_game(), second_tab()]
  for tab in tabs { tab.set_frame_rate(10) }

  for _ in 0..90 {
    (tab, before) = (tabs[rng.below(2)], saved_diary(tabs[0]))
    tab.show()
    choice = rng.below(10)
    match choice {
      0 => for it in tabs {
        it.show()
        it.press("u")
      }
      1 => tab.press("u")
      2 => tab.hide()
      3 => tab.reload()
      4 | 5 => tab.press("f")
      6 | 7 => wait(1600ms)
      else => {
        tab.press("escape")
        if tab.is_visible("Next round") { tab.click("Next round") }
        draft(tab, ["Hairpin", "Fork", "Twist"][rng.below(3)], rng.between(101, 105))
        tab.press("s")
      }
    }

    after = saved_diary(tabs[0])
    expect after.earlier_winners.starts_with(before.earlier_winners)
    if after.earlier_winners == before.earlier_winners
        and not after.moves.starts_with(before.moves) {
      expect choice <= 1 and before.moves.size % 2 == 0
      expect after.moves == before.moves[..before.moves.size - 2]
      expect not rounds_gone_back.has(after.earlier_winners.size)
      rounds_gone_back.push(after.earlier_winners.size)
    }
  }

  for tab in tabs { tab.show() }
  wait(30s)
  expect not rounds_gone_back.is_empty()
  expect text_of(tabs[0], ".tallies, .spike") == text_of(tabs[1], ".tallies, .spike")
}

test "the button is in sight on a laptop, fits a phone, and leaves the keys working" {
  set_time_limit(120s)
  tab = open_game()
  play_moves(tab, [("Hairpin", 103)])

  // This refusal is one of the longest that the tray shows.
  draft(tab, "Fork", 104)
  for width in [1366, 390] {
    tab.resize(width, 768)
    box = tab.bounding_box(button)
    expect box.x >= 0.0 and box.x + box.width <= F64(width)
    expect not tab.overflows_horizontally(css("html"))
    if width == 1366 { expect box.y >= 0.0 and box.y + box.height <= 768.0 }
  }

  // The click leaves the focus on a button that's disabled.
  tab.click(button)
  tab.press("s")
  expect text_of(tab, ".report") == "You laid the hairpin in room 103. The blower sighs."
}

test "the handbook explains the take-back, and its key" {
  tab = open_game()
  tab.click("Rules")
  expect tab.texts(css("dialog p")).any(it => it.starts_with("Second thoughts. Once in a round"))
  tab.click(css("dialog summary"))
  expect tab.has_text(css("dialog dl"), button)
}
