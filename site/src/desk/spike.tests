import random
import test_tabs { BrowserTab, css, wait }
import ../basement/deduction { deduce, percent }
import ../helpers {
  draft, entry, exchange, night_with_the_longest_list, open_game, open_night, open_third_round,
  play_moves, ring_in, send_and_skip, text_of,
}
import ../rules/helpers as rules { move }

with test_tabs

test "a deduction arrives after each of your laps, and a floor goes dark after the third" {
  tab = open_game()
  draft(tab, "Fork", 304)
  expect text_of(tab, ".stamp") == "Round 1"
  send_and_skip(tab)
  expect tab.count(css(".slip strong")) == 1 and tab.count(css(".darkness.fallen")) == 0

  draft(tab, "Twist", 405)
  send_and_skip(tab)
  stamps = tab.texts(css(".stamp")).map(it => if it.ends_with("% sure") { "sure" } else { it })
  expect stamps == ["sure", "Re: the lights", "sure", "Round 1"]
  expect tab.attribute(css(".darkness.fallen"), "y") == "0"

  draft(tab, "Twist", 404)
  expect text_of(tab, ".report").starts_with("It's too dark") and tab.is_disabled("Send it")
  draft(tab, "Wrench", 405)
  expect not tab.is_disabled("Send it")
}

test "each slip guesses from the moves so far, and not from your real order" {
  // You want toast on tomato on pickle on cheese. But you make pickle on tomato on cheese on toast,
  // and then tomato on cheese on pickle on toast.
  tab = open_game()
  play_moves(tab, [("Fork", 201), ("Fork", 403)])
  expect tab.texts(css(".pink p")) == [
    "We said the pickle on top. Kindly shred that. You want the cheese second from the bottom, don't you.",
    "A fork. You pick at things. It's in your file. You want the pickle on top, don't you.",
  ]

  pickle_on_top = deduce(helpers.saved_round(tab).turns[..1]).chance_that(it => it[3] == :pickle)
  expect tab.texts(css(".pink .stamp"))[1] == "{percent(pickle_on_top)}% sure"
}

test "a slip may venture a long shot, which the next one shreds" {
  tab = open_third_round(83)
  for (tool, room, turns) in [
    ("Twist", 404, 0), ("Junction", 404, 3), ("Fork", 205, 0), ("Twist", 201, 1), ("Fork", 102, 0),
  ] {
    draft(tab, tool, room, turns: turns)
    send_and_skip(tab)
  }

  (stamps, slips) =
    (tab.texts(css(".pink .stamp")).reversed(), tab.texts(css(".pink p")).reversed())
  expect stamps == ["41% sure", "54% sure", "32% sure", "7% sure", "60% sure"]
  expect slips[2].ends_with("Might you want the pickle second from the bottom?")
  expect slips[3].ends_with("Might you want the cheese on top?")
  expect slips[4]
    == "We said the cheese on top. Kindly shred that. "
      + "You want the tomato second from the top, don't you."
}

// Whether all of it is in the window and in the box that scrolls it, clear of that box's last
// `faded` pixels.
fn is_in_sight(
  tab: BrowserTab,
  target: Str,
  scroller: Str,
  window_height: Int,
  faded: F64 = 0.0,
) -> Bool {
  (box, frame) = (tab.bounding_box(target), tab.bounding_box(scroller))
  box.y >= max(frame.y, 0.0) - 1.0
    and box.y + box.height <= min(frame.y + frame.height - faded, F64(window_height)) + 1.0
}

fn can_read_newest(tab: BrowserTab, window_height: Int) -> Bool {
  [".slip:first-child header", ".slip:first-child p"].all(part => {
    is_in_sight(tab, css(part), css(".spike"), window_height, faded: 19.0)
  })
}

fn expect_to_pick(tab: BrowserTab, place: Int, window_height: Int) {
  tab.click(entry(place))
  expect tab.count(css(".porter li:nth-child({place}) .picked")) == 1
  expect is_in_sight(tab, entry(place), css(".porter ol"), window_height)
}

test "in a short window the newest slip can be read beside the porter's list and the notes" {
  set_time_limit(180s)
  tab = open_game()
  tab.resize(1366, 625)
  play_moves(tab, [("Hairpin", 103)])
  expect ring_in(tab).size == 15
  expect tab.texts(css(".stamp"))[0] == "43% sure"
  expect text_of(tab, ".slip strong") == "You want the toast on top, don't you."
  for place in 1..=15 {
    expect can_read_newest(tab, 625) and is_in_sight(tab, css(".notes"), css("html"), 625)
    expect_to_pick(tab, place, 625)
  }
}

// How far down the slips have been scrolled, give or take their padding.
fn depth(tab: BrowserTab) -> F64 {
  tab.bounding_box(css(".spike")).y - tab.bounding_box(css(".slip:first-child")).y
}

test "the slips stay where you've scrolled them until one arrives, and then go back to their top" {
  set_time_limit(120s)
  tab = open_game()
  tab.resize(390, 800)
  play_moves(tab, [("Hairpin", 103)])
  wait(1s)
  tab.scroll_by(css(".spike"), 0.0, 500.0)
  left_at = depth(tab)
  draft(tab, "Fork", 103)
  expect left_at > 80.0 and depth(tab) == left_at

  tab.click("Send it")
  tab.click("Skip the lap")
  wait(1s)
  expect depth(tab) <= 0.0 and tab.texts(css(".stamp"))[0] == "45% sure"
  expect tab.texts(css(".slip strong"))[0]
    == "You want the tomato second from the bottom, don't you."
}

// This slip shreds three guesses, and is as long as any in 1,200 random rounds.
fn night_with_a_long_slip() -> Night {
  var night = Night(13)
  for next in [
    move(405, :in_tray(:level)), move(102, :hairpin(:level)), move(105, :junction(:right)),
    move(201, :bend(:rising)), move(102, :twist(:upright)),
  ] {
    exchange(edit night, next)
  }

  night
}

test "on any laptop, wherever the page is scrolled, the newest slip and every entry are in reach" {
  set_time_limit(240s)
  night = match each("greeting", "long slip", "long list") {
    "greeting" => Night.after_rounds(1, [:you, :basement]) else panic("one all")
    "long slip" => night_with_a_long_slip()
    else => night_with_the_longest_list()
  }

  tab = open_night(night)
  entries = ring_in(tab).size
  wait(1s)
  for (width, height) in [(1366, 625), (1100, 600), (1366, 700), (1366, 768), (1920, 950)] {
    tab.resize(width, height)
    for (scroll, place) in [(-500.0, 1), (500.0, entries)] {
      tab.scroll_by(css(".ticket"), 0.0, scroll)
      expect can_read_newest(tab, height)
      expect height < 625 or is_in_sight(tab, css(".notes"), css("html"), height)
      expect not tab.bounding_box(css(".porter")).overlaps(tab.bounding_box(css(".notes")))
      expect_to_pick(tab, place, height)
    }
  }
}

test "whatever you do, only a slip's arrival moves the slips, and it moves nothing else" {
  set_time_limit(240s)
  (width, height, seed) = each((1366, 625, 1), (390, 800, 2))
  var rng = random.new(seed), arrivals = 0, take_backs = 0
  tab = open_game()
  tab.resize(width, height)
  tab.set_frame_rate(10)
  for (tool, room) in [("Bend", 105), ("Bend", 405), ("Bend", 204), ("Bend", 202), ("Fork", 305)] {
    draft(tab, tool, room)
    var steps: List<Str> = ["s", "f", "wait", "f"]
    if room == 202 { steps += ["u"] + steps }
    for step in steps {
      tab.scroll_by(css(".spike"), 0.0, F64(rng.between(10, 40)))
      (slips, left_at, page) = (tab.count(css(".slip")), depth(tab), tab.bounding_box(css("html")))
      if step == "wait" { wait(1600ms) } else { tab.press(step) }
      wait(600ms)

      if tab.count(css(".slip")) > slips {
        expect depth(tab) <= 0.0
        arrivals += Int(left_at > 0.0)
      } else {
        expect (depth(tab) - left_at).abs() < 1.0
        take_backs += Int(tab.count(css(".slip")) < slips and left_at > 0.0)
      }

      expect tab.bounding_box(css("html")).y == page.y and tab.is_focused("Room {room}")
    }
  }

  // So slips really did arrive, and go, while the slips were scrolled.
  expect arrivals >= 4 and take_backs == 1
}
