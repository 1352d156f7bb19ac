import test_tabs { BrowserTab, becomes_true, css }
import ./helpers { draft, open_game, text_of }

with test_tabs

const no_draft = "Your move. Pick a tile, and then a room on the sandwich's route."

// Drafts the hairpin in 103, and takes the pointer off the rooms.
fn open_with_hairpin() -> BrowserTab {
  tab = open_game()
  tab.set_frame_rate(10)
  draft(tab, "Hairpin", 103)
  tab.hover("Rules")
  tab
}

fn wait_for_the_twist(tab: BrowserTab) {
  twist = "The basement laid the twist in room 104. The blower sighs."
  expect becomes_true(15s, () => text_of(tab, ".report") == twist)
  expect becomes_true(15s, () => text_of(tab, ".report") != twist)
}

test "after a move, an arrow goes on from the room that has the focus" {
  tab = open_with_hairpin()
  tab.press("s")
  wait_for_the_twist(tab)
  tab.press("2")
  tab.press("up")
  expect tab.is_focused("Room 203")
  expect text_of(tab, ".report") == "Lay the fork in room 203. Every piece gets home."
  expect text_of(tab, ".appraisal") == "That's your order!"
}

test "an arrow that points out of the offices does nothing" {
  tab = open_with_hairpin()
  tab.press("s")
  wait_for_the_twist(tab)
  tab.press("2")
  tab.press("down")
  expect tab.is_focused("Room 103")
  expect text_of(tab, ".report") == no_draft and tab.count(css(".drafted")) == 0
}

test "after Escape, an arrow goes on from the room that was drafted" {
  tab = open_with_hairpin()
  tab.press("escape")
  tab.press("right")
  expect text_of(tab, ".report") == "Lay the hairpin in room 104. Every piece gets home."
}

test "during a lap, an arrow moves the focus and drafts nothing, then or later" {
  tab = open_with_hairpin()
  tab.press("s")
  tab.press("left")
  expect tab.is_focused("Room 102")
  expect text_of(tab, ".report") == "You laid the hairpin in room 103. The blower sighs."

  wait_for_the_twist(tab)
  expect text_of(tab, ".report") == no_draft and tab.count(css(".drafted")) == 0
  tab.press("up")
  expect tab.is_focused("Room 202") and tab.count(css("#room-202.drafted")) == 1
}

test "on a page that has just opened, any arrow drafts 403" {
  tab = open_game()
  tab.press(each("up", "down", "left", "right"))
  expect tab.is_focused("Room 403") and tab.count(css("#room-403.drafted")) == 1
}

test "an arrow goes on from the room that's pointed at, and not the one that's penciled in" {
  tab = open_with_hairpin()
  tab.hover("Room 301")
  tab.press("right")
  expect tab.is_focused("Room 302") and tab.count(css("#room-302.drafted")) == 1
}
