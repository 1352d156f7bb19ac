import json
import test_tabs { BrowserTab, css, wait }
import ../basement/opponent { manner_in, reply }
import ../helpers { in_scene, open_game, play_moves, text_of }
import ../rules/diary { Diary }
import ../rules/night { Night }
import ../rules/sandwich { crumbs_for }

with test_tabs

fn points(tab: BrowserTab) -> (Int, Int) {
  (tab.count(css(".score-place .you .won")), tab.count(css(".score-place .basement .won")))
}

test "serving your order takes the round, and the next one starts afresh" {
  tab = open_game()
  play_moves(tab, [("Hairpin", 103), ("Fork", 203)])
  expect text_of(tab, "dialog h2") == "Lunch is served!" and points(tab) == (1, 0)
  expect in_scene(tab, ".lunch") == "toast on tomato on pickle on cheese"
  expect tab.attribute(css(".wanted-by-basement svg"), "aria-label")
    == "toast on cheese on pickle on tomato"

  tab.click(css("dialog button"))
  expect text_of(tab, ".stamp") == "Round 2" and points(tab) == (1, 0)
  expect text_of(tab, ".tallies li") == "Lap 1/12 | 0 crumbs | Blackout in 3 laps"
}

test "you can serve the basement by mistake, and go on after closing the verdict" {
  tab = open_game()
  play_moves(tab, [("Twist", 103), ("In-tray", 402)])
  expect text_of(tab, "dialog h2") == "Lunch for the basement" and points(tab) == (0, 1)
  tab.press("escape")
  tab.click("Next round")
  expect text_of(tab, ".stamp") == "Round 2"
}

test "when the last floor goes dark, the crumbs are counted" {
  // Only two laps are new. Yours has the tomato in place, and the basement's its toast and cheese.
  tab = open_game()
  play_moves(tab, [
    ("Bend", 105), ("Bend", 405), ("Bend", 204), ("Bend", 202), ("Fork", 305), ("Twist", 105),
  ])
  wait(1s)
  expect tab.count(css(".darkness.fallen")) == 4
  expect text_of(tab, "dialog h2") == "The basement's round, on crumbs"
  expect text_of(tab, "dialog b") == "1 crumb | 2 crumbs"
}

// A night that went to a fifth round, in which you made whatever earned the most crumbs.
fn night_taken_by(champion: Player) -> Night {
  for seed in 0..30 {
    var night =
      Night.after_rounds(u32(seed), [:you, :basement, :basement, :you]) else panic("two all")
    while night.round.verdict() is none {
      round = copy night.round
      best = round.position.choices()
          .max_by(it => crumbs_for(it.made, round.your_order, round.position.seen))
        else panic("no legal move")
      _ = night.round.play(
        if round.position.mover() == :you { best.move } else { reply(round, manner_in(5)) }
      )
    }

    if night.champion() == champion { return night }
  }

  panic("either player can win a last round")
}

test "the third round won ends the night, and another night can be started" {
  (champion, title, score) = each(
    (Player.you, "You take the night!", (3, 2)),
    (Player.basement, "The basement takes the night", (2, 3)),
  )

  tab = open_game()
  tab.store(:local, "night", json.encode(Diary.of_night(night_taken_by(champion))))
  tab.reload()
  wait(1s)
  expect text_of(tab, "dialog h2") == title and points(tab) == score
  tab.click(css("dialog button", text: "Work late again"))
  expect text_of(tab, ".stamp") == "Round 1" and points(tab) == (0, 0)
}
