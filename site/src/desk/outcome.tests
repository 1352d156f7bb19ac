import json
import test_tabs { BoundingBox, BrowserTab, becomes_true, css, wait }
import ../helpers {
  draft, exchange, in_scene, open_game, play_moves, saved_diary, second_tab, text_of,
}
import ../rules/diary { Diary, nothing_spent }
import ../rules/helpers as rules { greedy_move }
import ../rules/night { Night }

with test_tabs

fn points(tab: BrowserTab) -> (Int, Int) {
  (tab.count(css(".score-place .you .won")), tab.count(css(".score-place .basement .won")))
}

test "serving your order takes the round, and the next one starts afresh" {
  tab = open_game()
  play_moves(tab, [("Hairpin", 103), ("Fork", 203)])
  expect text_of(tab, "dialog h2") == "Lunch is served!" and points(tab) == (1, 0)
  expect in_scene(tab, ".lunch") == "toast on tomato on pickle on cheese"
  expect tab.attribute(css(".wanted-by-basement svg"), "aria-label")
    == "toast on cheese on pickle on tomato"

  tab.click(css("dialog button"))
  expect text_of(tab, ".stamp") == "Round 2" and points(tab) == (1, 0)
  expect text_of(tab, ".tallies li") == "Lap 1/12 | 0 crumbs | Blackout in 3 laps"
}

test "you can serve the basement by mistake, and go on after closing the verdict" {
  tab = open_game()
  play_moves(tab, [("Twist", 103), ("In-tray", 402)])
  expect text_of(tab, "dialog h2") == "Lunch for the basement" and points(tab) == (0, 1)
  tab.press("escape")
  tab.click("Next round")
  expect text_of(tab, ".stamp") == "Round 2"
}

test "each tab closes its own dialog, which a reload brings back, and either goes on for both" {
  (tab, other) = (open_game(), second_tab())
  play_moves(tab, [("Hairpin", 103), ("Hairpin", 101)])
  expect [tab, other].all(it => text_of(it, "dialog h2") == "Lunch is served!")
  tab.press("escape")
  expect text_of(tab, ".tray > button") == "Next round" and tab.count(css("dialog")) == 0
  expect text_of(other, "dialog h2") == "Lunch is served!"

  tab.reload()
  expect not tab.is_visible("Next round")
  wait(1s)
  tab.click(css("dialog button", text: "Next round"))
  expect [tab, other].all(it => text_of(it, ".stamp") == "Round 2" and it.count(css("dialog")) == 0)
}

const to_crumbs: List<(Str, Int)> = [
  ("Bend", 105), ("Bend", 405), ("Bend", 204), ("Bend", 202), ("Fork", 305), ("Twist", 105),
]

test "when the last floor goes dark, the crumbs are counted" {
  // Only two laps are new. Yours has the tomato in place, and the basement's its toast and cheese.
  tab = open_game()
  play_moves(tab, to_crumbs)
  wait(1s)
  expect tab.count(css(".darkness.fallen")) == 4
  expect text_of(tab, "dialog h2") == "The basement's round, on crumbs"
  expect text_of(tab, "dialog b") == "1 crumb | 2 crumbs"
}

test "a tie on crumbs is yours" {
  tab = open_game()
  play_moves(tab, [
    ("Hairpin", 104), ("Twist", 303), ("Fork", 203), ("In-tray", 102), ("In-tray", 103),
    ("Bend", 104),
  ])
  wait(1s)
  expect text_of(tab, "dialog h2") == "Your round, on crumbs"
  expect text_of(tab, "dialog b") == "3 crumbs | 3 crumbs"
  expect text_of(tab, "dialog .slip p")
    == "Lights out. We've counted the crumbs by feel, and the round is yours."
}

// A night that went to a fifth round, in which you made whatever earned the most crumbs.
fn night_taken_by(champion: Player) -> Night {
  for seed in 0..30 {
    var night =
      Night.after_rounds(u32(seed), [:you, :basement, :basement, :you]) else panic("two all")
    while night.round.verdict() is none { exchange(edit night, greedy_move(night.round)) }
    if night.champion() == champion { return night }
  }

  panic("either player can win a last round")
}

test "the third round won ends the night, and another night can be started" {
  (champion, title, score) = each(
    (Player.you, "You take the night!", (3, 2)),
    (Player.basement, "The basement takes the night", (2, 3)),
  )

  tab = open_game()
  tab.store(:local, "night", json.encode(Diary.of_night(night_taken_by(champion), nothing_spent)))
  tab.reload()
  wait(1s)
  expect text_of(tab, "dialog h2") == title and points(tab) == score
  tab.click(css("dialog button", text: "Work late again"))
  expect text_of(tab, ".stamp") == "Round 1" and points(tab) == (0, 0)
}

type Pointer = mouse | finger

// Lets the round's last lap end by itself, and returns where "Skip the lap" was during it.
fn aim_at_skip(tab: BrowserTab) -> BoundingBox {
  tab.set_frame_rate(10)
  tab.hover("Skip the lap")
  spot = tab.bounding_box("Skip the lap")
  expect becomes_true(20s, () => text_of(tab, ".report") == "The round is over.")
  spot
}

// Clicks or taps the middle of a spot in the window, whatever is there by now.
fn press_at(tab: BrowserTab, spot: BoundingBox, pointer: Pointer) {
  front = css(if tab.count(css("dialog")) > 0 { "dialog" } else { "html" })
  origin = tab.bounding_box(front)
  (x, y) = (spot.x + spot.width / 2.0 - origin.x, spot.y + spot.height / 2.0 - origin.y)
  if pointer == :mouse {
    tab.point_at(front, x, y)
    tab.pointer_down()
    tab.pointer_up()
  } else {
    tab.finger_down(front, x, y)
    tab.finger_up()
  }
}

test "a click or a tap just too late to skip the last lap doesn't start a new night" {
  set_time_limit(120s)
  (width, pointer) = each((1280, Pointer.mouse), (390, Pointer.finger))
  tab = open_game(save: `{"seed": 1, "earlier_winners": ["you", "you"]}`)
  tab.resize(width, 800)
  play_moves(tab, [("Hairpin", 102)])
  draft(tab, "Hairpin", 403)
  tab.click("Send it")
  spot = aim_at_skip(tab)
  wait(100ms)
  press_at(tab, spot, pointer)
  wait(1s)
  expect saved_diary(tab).seed == 1 and saved_diary(tab).moves.size == 3
  expect text_of(tab, "dialog h2") == "You take the night!"

  tab.click(css("dialog button", text: "Work late again"))
  expect text_of(tab, ".stamp") == "Round 1" and saved_diary(tab).seed != 1
}

test "a late click doesn't start the next round, which the tray offers once the dialog is closed" {
  set_time_limit(120s)
  tab = open_game()
  play_moves(tab, [("Hairpin", 103)])
  draft(tab, "Hairpin", 101)
  tab.click("Send it")
  spot = aim_at_skip(tab)
  wait(600ms)
  press_at(tab, spot, :mouse)
  wait(1s)
  expect saved_diary(tab).earlier_winners.is_empty()
  expect text_of(tab, "dialog h2") == "Lunch is served!" and tab.count(css("dialog figure")) == 2

  tab.press("escape")
  tab.click("Next round")
  expect text_of(tab, ".stamp") == "Round 2"
}

// Each is a round's earlier winners, and your moves in it.
table Ending | winners: List<Player> | moves: List<(Str, Int)> {
  night      | [:you, :you]          | [("Hairpin", 102), ("Hairpin", 403)]
  round      | []                    | [("Hairpin", 103), ("Hairpin", 101)]
  lights_out | []                    | to_crumbs
}

// Plays until the round's last lap is flying, which at lights out is the basement's.
fn fly_last_lap(tab: BrowserTab, ending: Ending) {
  last = ending.moves.size - 1
  play_moves(tab, ending.moves[..last])
  (tool, room) = ending.moves[last]
  draft(tab, tool, room)
  tab.click("Send it")
  if ending == :lights_out {
    tab.click("Skip the lap")
    wait(1600ms)
  }
}

test "however a round ends, and however late you skip its last lap, the ending is there to read" {
  set_time_limit(180s)
  (ending, width, pointer) = each(
    (Ending.lights_out, 1366, Pointer.mouse),
    (Ending.night, 800, Pointer.mouse),
    (Ending.round, 390, Pointer.finger),
  )

  tab = open_game(save: json.encode(Diary { seed: 1, earlier_winners: ending.winners }))
  tab.resize(width, 834)
  fly_last_lap(tab, ending)
  spot = aim_at_skip(tab)
  ended = saved_diary(tab)
  for pause in List.filled(12, 100ms) + [1s, 1m] {
    press_at(tab, spot, pointer)
    expect saved_diary(tab) == ended
    wait(pause)
  }

  press_at(tab, spot, pointer)
  expect tab.count(css("dialog figure")) == 2

  // On the tablet, the dialog's own button has come up at that spot.
  expect width != 800 or tab.bounding_box(css("dialog button")).overlaps(spot)

  // A click anywhere else outside the dialog closes it, and then the tray's button goes on.
  press_at(tab, BoundingBox { x: 0.0, y: 0.0, width: 4.0, height: 4.0 }, pointer)
  tab.click(if ending == :night { "Work late again" } else { "Next round" })
  expect saved_diary(tab).moves.is_empty()
}
