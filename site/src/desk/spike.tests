import test_tabs { css }
import ../basement/deduction { deduce, percent }
import ../helpers { draft, open_game, send_and_skip, text_of }

with test_tabs

test "a deduction arrives after each of your laps, and a floor goes dark after the third" {
  tab = open_game()
  draft(tab, "Fork", 304)
  expect text_of(tab, ".stamp") == "Round 1"
  send_and_skip(tab)
  expect tab.count(css(".slip strong")) == 1 and tab.count(css(".darkness.fallen")) == 0

  draft(tab, "Twist", 405)
  send_and_skip(tab)
  stamps = tab.texts(css(".stamp")).map(it => if it.ends_with("% sure") { "sure" } else { it })
  expect stamps == ["sure", "Re: the lights", "sure", "Round 1"]
  expect tab.attribute(css(".darkness.fallen"), "y") == "0"

  draft(tab, "Twist", 404)
  expect text_of(tab, ".report").starts_with("It's too dark") and tab.is_disabled("Send it")
  draft(tab, "Wrench", 405)
  expect not tab.is_disabled("Send it")
}

test "each slip guesses from the moves so far, and not from your real order" {
  // You want toast on tomato on pickle on cheese. But you make pickle on tomato on cheese on toast,
  // and then tomato on cheese on pickle on toast.
  tab = open_game()
  helpers.play_moves(tab, [("Fork", 201), ("Fork", 403)])
  expect tab.texts(css(".pink p")) == [
    "We said the pickle on top. Kindly shred that. You want the cheese second from the bottom, don't you.",
    "A fork. You pick at things. It's in your file. You want the pickle on top, don't you.",
  ]

  pickle_on_top = deduce(helpers.saved_round(tab).turns[..1]).chance_that(it => it[3] == :pickle)
  expect tab.texts(css(".pink .stamp"))[1] == "{percent(pickle_on_top)}% sure"
}
