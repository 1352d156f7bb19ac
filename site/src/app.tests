import test_tabs { css, open_tab, wait }
import ./helpers { draft, on_ticket, open_game, play_moves, text_of }

with test_tabs

test "you lay a tile, the sandwich makes a lap, and the basement answers" {
  tab = open_game()
  expect tab.is_disabled("Send it")
  tab.click("Twist")
  tab.click("Room 103")
  expect tab.texts(css(".report")) == ["Lay the twist in room 103. Every piece gets home."]
  tab.click("Send it")
  expect tab.texts(css(".report")) == ["You laid the twist in room 103. The blower sighs."]
  wait(20s)
  expect tab.has_text(css(".report"), "Your move.")
  expect tab.attribute("Room 103", "aria-description") == "twist, level"
  expect tab.count(css(".warm")) == 1 and tab.count(css("#room-103.warm")) == 0
}

test "a move that would lose a piece is shown, explained and can't be sent" {
  tab = open_game()
  tab.click("Wrench")
  tab.click("Room 302")
  expect tab.texts(css(".report")) == ["The sandwich would jam, going the wrong way into room 302."]
  expect tab.is_disabled("Send it")
  expect text_of(tab, ".appraisal") == "That move can't be sent."
  expect tab.attribute(css(".splat"), "transform") == "translate(200 150)"
}

test "a first visit opens with an invitation that shows your order, and a second doesn't" {
  tab = open_tab("/")
  order = tab.attribute(css("dialog svg"), "aria-label")
  tab.click("Play for it")
  tab.reload()
  expect not tab.is_visible("Play for it") and order == on_ticket(tab, "order")
}

test "a move can be made from the keyboard" {
  tab = open_game()
  for key in ["2", "down", "up", "down", "right", "r", "r", "r", "r"] { tab.press(key) }
  expect tab.is_focused("Room 304")
  tab.press("s")
  tab.press("f")
  expect on_ticket(tab, "now") == "tomato on cheese on toast on pickle"
}

test "the key sends what's previewed, even if another room is penciled in" {
  tab = open_game()
  draft(tab, "Twist", 103)
  tab.hover("Room 402")
  previewed = on_ticket(tab, "coming")
  expect previewed == "cheese on pickle on toast on tomato"
  tab.press("s")
  tab.press("f")
  expect on_ticket(tab, "now") == previewed
}

test "the key won't send an illegal move, or one that's behind the rules" {
  tab = open_game()
  draft(tab, "Wrench", 302)
  tab.press("s")
  draft(tab, "Twist", 103)
  tab.click("Rules")
  tab.press("s")
  tab.click("Back to work")
  expect tab.is_disabled("Skip the lap") and not tab.is_disabled("Send it")
}

test "a new night that's started in the middle of a turn leaves nothing of the old one" {
  tab = open_game()
  draft(tab, "Twist", 103)
  tab.click("Send it")
  if each(true, false) { tab.click("Skip the lap") }
  tab.click("New night")
  tab.click("Start over")
  wait(10s)
  expect text_of(tab, ".tallies li").starts_with("Lap 1/12") and tab.count(css(".warm")) == 0
  expect tab.attribute("Room 103", "aria-description") == "bare ducts"
}

test "random clicks and reloads never break the page" {
  set_time_limit(180s)
  tab = open_game()
  tab.set_frame_rate(10)
  tab.run_random_steps(80)
}

test "the page fits a phone, a tablet and a laptop, with each room's button over its room" {
  set_time_limit(120s)
  tab = open_game()
  for width in [340, 800, 1280] {
    tab.resize(width, 720)
    expect not tab.overflows_horizontally(css("html"))
    (button, room) = (tab.bounding_box("Room 105"), tab.bounding_box(css("#office-105")))
    expect (button.x - room.x).abs() < 3.0 and (button.y - room.y).abs() < 4.0
  }
}

test "a second click on a room rotates its tile, unless the tool has changed in between" {
  tab = open_game()
  draft(tab, "Twist", 103)
  draft(tab, "Hairpin", 103)
  expect on_ticket(tab, "coming") == "toast on cheese on tomato on pickle"
  tab.click("Room 103")
  expect on_ticket(tab, "coming") == "pickle on tomato on cheese on toast"
  tab.click("Rotate")
  expect on_ticket(tab, "coming") == "toast on cheese on tomato on pickle"
}

test "a round can be played with sound, which stays off once it has been turned off" {
  set_time_limit(120s)
  tab = open_game()
  tab.click("Sound")
  play_moves(tab, [("Hairpin", 103), ("Fork", 203)])
  tab.click(css("dialog button"))
  expect tab.attribute("Sound", "aria-pressed") == "true"
  tab.click("Sound")
  tab.reload()
  expect tab.attribute("Sound", "aria-pressed") == "false"
}

test "the strands show the drafted move, and go back when it's erased" {
  tab = open_game()

  // This fork sends the pickle alone down the right-hand return pipe.
  draft(tab, "Fork", 304)
  expect tab.attribute(css(".strand[d*='650.0,400.0']"), "class") == "strand pickle"
  tab.press("escape")
  expect tab.count(css(".strand[d*='650.0,400.0']")) == 0 and tab.count(css(".strand")) == 4
}

test "a drafted tile is drawn in its room, pointing the way that it sends things" {
  tab = open_game()
  tile = ".laid[transform='translate(450 150)']"
  expect tab.count(css(tile)) == 0
  draft(tab, "Fork", 304)
  expect tab.count(css("{tile} .plate.fork")) == 1
  expect tab.attribute(css("{tile} g"), "transform") == "rotate(90)"
}
