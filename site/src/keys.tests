import random { Rng }
import test_tabs { BrowserTab, becomes_true, css, wait }
import ./helpers { draft, on_ticket, open_game, saved_diary, text_of }
import ./rules/grid { offices }

with test_tabs

const no_draft = "Your move. Pick a tile, and then a room on the sandwich's route."

// Drafts the hairpin in 103, and takes the pointer off the rooms.
fn open_with_hairpin() -> BrowserTab {
  tab = open_game()
  tab.set_frame_rate(10)
  draft(tab, "Hairpin", 103)
  tab.hover("Rules")
  tab
}

fn wait_for_the_twist(tab: BrowserTab) {
  twist = "The basement laid the twist in room 104. The blower sighs."
  expect becomes_true(15s, () => text_of(tab, ".report") == twist)
  expect becomes_true(15s, () => text_of(tab, ".report") != twist)
}

test "after a move, an arrow goes on from the room that has the focus" {
  tab = open_with_hairpin()
  tab.press("s")
  wait_for_the_twist(tab)
  tab.press("2")
  tab.press("up")
  expect tab.is_focused("Room 203")
  expect text_of(tab, ".report") == "Lay the fork in room 203. Every piece gets home."
  expect text_of(tab, ".appraisal") == "That's your order!"
}

test "an arrow that points out of the offices does nothing" {
  tab = open_with_hairpin()
  tab.press("s")
  wait_for_the_twist(tab)
  tab.press("2")
  tab.press("down")
  expect tab.is_focused("Room 103")
  expect text_of(tab, ".report") == no_draft and tab.count(css(".drafted")) == 0
}

test "after Escape, an arrow goes on from the room that was drafted" {
  tab = open_with_hairpin()
  tab.press("escape")
  tab.press("right")
  expect text_of(tab, ".report") == "Lay the hairpin in room 104. Every piece gets home."
}

test "during a lap, an arrow moves the focus and drafts nothing, then or later" {
  tab = open_with_hairpin()
  tab.press("s")
  tab.press("left")
  expect tab.is_focused("Room 102")
  expect text_of(tab, ".report") == "You laid the hairpin in room 103. The blower sighs."

  wait_for_the_twist(tab)
  expect text_of(tab, ".report") == no_draft and tab.count(css(".drafted")) == 0
  tab.press("up")
  expect tab.is_focused("Room 202") and tab.count(css("#room-202.drafted")) == 1
}

test "on a page that has just opened, any arrow drafts 403" {
  tab = open_game()
  tab.press(each("up", "down", "left", "right"))
  expect tab.is_focused("Room 403") and tab.count(css("#room-403.drafted")) == 1
}

test "an arrow goes on from the room that's pointed at, and not the one that's penciled in" {
  tab = open_with_hairpin()
  tab.hover("Room 301")
  tab.press("right")
  expect tab.is_focused("Room 302") and tab.count(css("#room-302.drafted")) == 1
}

test "an arrow from a pointed-at room into the penciled one leaves its tile as it lies" {
  tab = open_with_hairpin()
  is_rotated = each(false, true)
  if is_rotated { tab.press("r") }
  tab.hover("Room 102")
  tab.press("right")
  expect tab.is_focused("Room 103") and tab.count(css("#room-103.drafted")) == 1
  expect on_ticket(tab, "coming")
    == if is_rotated {
      "pickle on tomato on cheese on toast"
    } else {
      "toast on cheese on tomato on pickle"
    }
}

// Where you are, by the numbers on the doors. A room that's under the pointer stops being pointed
// at once a room is penciled in or the draft is put back.
type Place { focused: Int? = none, penciled: Int? = none, pointed_at: Int? = none }

fn Place.drafted(self, is_your_turn: Bool) -> Int? {
  if not is_your_turn { return none }
  if @pointed_at is none { @penciled } else { @pointed_at }
}

fn Place.go_to(edit self, number: Int, is_your_turn: Bool) {
  @focused = number
  if is_your_turn { self = Place { focused: number, penciled: number } }
}

fn Place.follow_arrow(edit self, offset: Int, is_your_turn: Bool) {
  number = match (@drafted(is_your_turn), @focused) {
    (some(from), _) | (none, some(from)) => from + offset
    (none, none) => 403
  }

  if 1 <= number / 100 <= 4 and 1 <= number % 100 <= 5 { @go_to(number, is_your_turn) }
}

fn can_move(tab: BrowserTab) -> Bool { tab.attribute("Room 403", "aria-disabled") == "false" }

fn number_of(tab: BrowserTab, selector: Str) -> Int? {
  if tab.count(css(selector)) == 0 { return none }
  try (try tab.name_of(css(selector)).strip_prefix("Room ")).to_int()
}

// Does anything that moves the focus, the pointer, the draft or the turn, and does it to `place`.
fn wander(tab: BrowserTab, edit place: Place, edit rng: Rng) {
  is_your_turn = can_move(tab)
  number = offices[rng.below(offices.size)].number()
  match rng.below(9) {
    0 | 1 => {
      tab.hover("Rules")
      tab.hover("Room {number}")
      place.pointed_at = number
      if rng.chance(0.5) {
        tab.click("Room {number}")
        place.go_to(number, is_your_turn)
      }
    }
    2 => {
      tab.focus("Room {number}")
      place.focused = number
    }
    3 => {
      tab.click("Twist")
      place = Place { penciled: place.penciled }
    }
    4 => {
      tab.press("escape")
      place = Place { focused: place.focused }
    }
    5 => if tab.is_enabled("Send it") {
      tab.press("s")
      place = Place { focused: place.focused }
    }
    6 => {
      tab.hover("Rules")
      place.pointed_at = none
    }
    7 => tab.press("f")
    else => wait(1600ms)
  }
}

test "wherever you are, an arrow goes one room on, drafts only on your turn and sends nothing" {
  set_time_limit(180s)
  var rng = random.new(each(0..4)), place = Place {}
  tab = open_game()
  tab.set_frame_rate(10)

  for _ in 0..150 {
    if rng.chance(0.4) {
      (key, offset) = [("up", 100), ("down", -100), ("left", -1), ("right", 1)][rng.below(4)]
      (is_your_turn, save) = (can_move(tab), saved_diary(tab))
      tab.press(key)
      place.follow_arrow(offset, is_your_turn)
      expect saved_diary(tab) == save and can_move(tab) == is_your_turn
    } else {
      wander(tab, edit place, edit rng)
    }

    if text_of(tab, ".report") == "The round is over." { break }
    expect number_of(tab, ".rooms :focus") == place.focused
    expect number_of(tab, ".drafted") == place.drafted(can_move(tab))
  }
}
