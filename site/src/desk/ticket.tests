import test_tabs { BrowserTab, css, wait }
import ../helpers { draft, in_scene, on_ticket, open_game, play_moves, send_and_skip, text_of }

with test_tabs

test "the preview comes true, on the ticket and in the picture" {
  tab = open_game()
  tab.set_frame_rate(10)
  expect on_ticket(tab, "now") == "cheese on tomato on pickle on toast"
  expect in_scene(tab, ".lunch") == "cheese on tomato on pickle on toast"

  // The sandwich is flipped, and loses its toast and then its pickle, which both get in ahead of
  // it.
  draft(tab, "Fork", 304)
  expected = "tomato on cheese on toast on pickle"
  expect on_ticket(tab, "coming") == expected and in_scene(tab, ".foreseen") == expected

  tab.click("Send it")
  var last_in_flight = ""
  always(
    () => tab.count(css(".lunch .layer")) == 4,
    () => {
      while not tab.is_disabled("Skip the lap") {
        last_in_flight = in_scene(tab, ".lunch")
        wait(200ms)
      }
    },
  )

  expect last_in_flight == expected
  expect on_ticket(tab, "now") == expected and in_scene(tab, ".lunch") == expected
}

test "the ticket marks the layers that are in place, and pays the crumbs that it offers" {
  tab = open_game()
  expect on_ticket(tab, "order") == "toast on tomato on pickle on cheese"
  draft(tab, "Hairpin", 303)
  expect text_of(tab, ".appraisal") == "No crumbs. It's been round before."
  expect tab.count(css(".matches .match")) == 2

  draft(tab, "Hairpin", 103)
  expect on_ticket(tab, "coming") == "toast on cheese on tomato on pickle"
  expect tab.count(css(".matches .match")) == 1 and tab.count(css(".match:first-child")) == 1
  expect text_of(tab, ".appraisal") == "This lap earns 1 crumb."
  send_and_skip(tab)
  expect text_of(tab, ".tallies li") == "Lap 3/12 | 1 crumb | Blackout in 1 lap"
}

test "pointing at another room previews it, and leaving goes back to the penciled one" {
  tab = open_game()
  draft(tab, "Hairpin", 103)
  tab.hover("Room 303")
  expect on_ticket(tab, "coming") == "cheese on tomato on pickle on toast"
  tab.hover("Send it")
  expect on_ticket(tab, "coming") == "toast on cheese on tomato on pickle"
}

test "nothing can be drafted or sent during a lap, or on the basement's turn" {
  tab = open_game()
  draft(tab, "Hairpin", 103)
  tab.double_click("Send it")
  tab.press_in("Room 303", "enter")
  expect tab.is_disabled("Send it")
  tab.click("Skip the lap")
  tab.press_in("Room 303", "enter")
  expect tab.is_disabled("Send it") and text_of(tab, ".tallies li").starts_with("Lap 2/12")
}

fn middle_of(tab: BrowserTab, selector: Str) -> F64 {
  box = tab.bounding_box(css(selector))
  box.y + box.height / 2.0
}

// `places` count from 1 at the top. Even on a phone, the layers are 14 pixels apart.
fn expect_level_marks(tab: BrowserTab, places: [Int]) {
  expect tab.count(css(".match")) == places.size
  for place in places {
    mark = middle_of(tab, ".match:nth-child({place})")
    for column in ["coming", "order"] {
      expect (mark - middle_of(tab, "#{column} svg > g:nth-last-child({place})")).abs() < 2.0
    }
  }
}

test "on a phone, each of the four marks is level with its layer" {
  set_time_limit(120s)
  tab = open_game()
  tab.resize(390, 800)
  play_moves(tab, [("Hairpin", 103)])
  draft(tab, "Fork", 203)
  expect text_of(tab, ".appraisal") == "That's your order!"
  expect_level_marks(tab, [1, 2, 3, 4])
}

test "in every layout, the marks are level with their layers, however many there are" {
  set_time_limit(120s)
  tab = open_game()
  tab.resize(each(320, 719, 720, 1280, 1800), 950)
  draft(tab, "Hairpin", 303)
  expect_level_marks(tab, [2, 3])
  draft(tab, "Hairpin", 103)
  expect_level_marks(tab, [1])
  send_and_skip(tab)
  draft(tab, "Fork", 203)
  expect_level_marks(tab, [1, 2, 3, 4])
}
