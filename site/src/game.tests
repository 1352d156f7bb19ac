import random
import test_tabs { becomes_true, css, wait }
import ./helpers {
  draft, on_ticket, open_game, open_third_round, saved_round, send_and_skip, text_of,
}
import ./rules/grid { offices }
import ./rules/tiles { Kind }

with test_tabs

test "the sandwich flies, unless less motion has been asked for" {
  set_time_limit(120s)
  is_reduced = each(false, true)
  tab = open_game()
  tab.set_reduced_motion(is_reduced)
  tab.set_frame_rate(10)
  pickle = css(".lunch [data-filling=pickle]")
  at_rest = tab.attribute(pickle, "transform")
  draft(tab, "Fork", 304)
  tab.click("Send it")
  wait(1s)
  expect (tab.attribute(pickle, "transform") == at_rest) == is_reduced
  expect becomes_true(8s, () => on_ticket(tab, "now") == "tomato on cheese on toast on pickle")
}

test "the same clicks get the same replies and slips, whatever your order is" {
  set_time_limit(120s)

  // These seeds deal the same sandwich as seed 1, and the same order to the basement.
  twin = u32(each(110, 598, 876, 1002))
  (one, other) = (open_third_round(1), open_third_round(twin))
  expect saved_round(one).your_order != saved_round(other).your_order

  var rng = random.new(twin)
  while [one, other].all(tab => text_of(tab, ".report") != "The round is over.") {
    expect saved_round(one).turns == saved_round(other).turns
    expect text_of(one, ".slip") == text_of(other, ".slip")

    (kind, room) = (Kind.all[rng.below(Kind.all.size)], offices[rng.below(offices.size)])
    for tab in [one, other] {
      draft(tab, kind.title, room.number())
      if not tab.is_disabled("Send it") { send_and_skip(tab) }
    }
  }
}
