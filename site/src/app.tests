import test_tabs { css, wait }
import ./helpers { open_game }

with test_tabs

test "you lay a tile, the sandwich makes a lap, and the basement answers" {
  tab = open_game()
  expect tab.is_disabled("Send it")
  tab.click("Twist")
  tab.click("Room 103")
  expect tab.texts(css(".report")) == ["Lay the twist in room 103. Every piece gets home."]
  tab.click("Send it")
  expect tab.texts(css(".report")) == ["You laid the twist in room 103. The blower sighs."]
  wait(20s)
  expect tab.has_text(css(".report"), "Your move.")
  expect tab.attribute("Room 103", "aria-description") == "twist, level"
  expect tab.count(css(".warm")) == 1 and tab.count(css("#room-103.warm")) == 0
}

test "a move that would lose a piece is shown, explained and can't be sent" {
  tab = open_game()
  tab.click("Wrench")
  tab.click("Room 302")
  expect tab.texts(css(".report")) == ["The sandwich would jam, going the wrong way into room 302."]
  expect tab.is_disabled("Send it")
  expect tab.attribute(css(".splat"), "transform") == "translate(200 150)"
}
