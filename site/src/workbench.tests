import json
import random { Rng }
import test_tabs { BrowserTab, css, wait }
import ./desk/drafts { name_of }
import ./helpers { in_scene, on_ticket, open_game, saved_round, text_of }
import ./rules/diary { Diary }
import ./rules/grid { offices }
import ./rules/position { Player }
import ./rules/sandwich { Filling, describe }
import ./rules/tiles { Kind }

with test_tabs

fn any_room(edit rng: Rng) -> Text { "Room {offices[rng.below(offices.size)].number()}" }

// Does one of the things that change the draft, by the pointer or by a key.
fn fiddle(tab: BrowserTab, edit rng: Rng) {
  office = any_room(edit rng)
  tools = Kind.all.map(kind => kind.title) + ["Wrench"]
  match rng.below(9) {
    0 => tab.click(tools[rng.below(tools.size)])
    1 => tab.press("{rng.between(1, 7)}")
    2 => tab.click(office)
    3 => tab.double_click(office)
    4 => tab.hover(office)
    5 => tab.hover("Rules")
    6 => tab.press(["up", "down", "left", "right", "escape"][rng.below(5)])
    7 => tab.press("r")
    else => if not tab.is_disabled("Rotate") { tab.click("Rotate") }
  }
}

fn strands(tab: BrowserTab) -> List<Text?> {
  Filling.all.map(filling => tab.attribute(css(".strand.{filling.name}"), "d"))
}

// Which way each tile is drawn, since the strands don't show that for one that's off the route.
fn tile_angles(tab: BrowserTab) -> List<Text?> {
  offices.map(office => {
    middle = "{office.column * 100 + 50} {office.row * 100 + 50}"
    tile = css(".laid[transform='translate({middle})'] > g")
    if tab.count(tile) == 0 { none } else { tab.attribute(tile, "transform") }
  })
}

fn expect_preview_to_come_true(tab: BrowserTab, send: fn()) {
  (words, route, promised) = (text_of(tab, ".report"), strands(tab), on_ticket(tab, "coming"))
  angles = tile_angles(tab)
  expect in_scene(tab, ".foreseen") == promised and angles.any(angle => angle is not none)

  send()
  turn = saved_round(tab).turns.last() else panic("the move wasn't saved")
  expect turn.mover == :you and describe(turn.made) == promised
  expect words.contains("the {name_of(turn.move.tile)} in room {turn.move.room.number()}.")
  expect not tab.is_disabled("Skip the lap") and strands(tab) == route
  expect tile_angles(tab) == angles

  tab.click("Skip the lap")
  expect on_ticket(tab, "now") == promised and in_scene(tab, ".lunch") == promised
}

test "however a move was drafted, the one that's sent is the one that was on show" {
  set_time_limit(180s)
  seed = each(0..10)
  winners = [Player.you, :basement, :you, :basement]
  tab = open_game(save: json.encode(Diary {
    seed: u32(seed),
    earlier_winners: winners[..seed % 5],
  }))

  var rng = random.new(seed)
  while text_of(tab, ".report") != "The round is over." {
    // The keys are only heard while the focus is in the page.
    tab.focus("Wrench")
    for _ in 0..4 { fiddle(tab, edit rng) }

    // The key can send a room that's only pointed at, while another is penciled in and rotated.
    is_by_key = rng.chance(0.6)
    if rng.chance(0.5) { tab.press("r") }
    if rng.chance(0.5) { tab.hover(any_room(edit rng)) }

    // The pointer has to leave the rooms to get to the button, which can change the preview.
    if not is_by_key { tab.hover("Send it") }

    is_legal = text_of(tab, ".report").ends_with("Every piece gets home.")
    expect tab.is_disabled("Send it") == not is_legal
    if not is_legal {
      save = tab.stored(:local, "night")
      tab.press("s")
      expect tab.stored(:local, "night") == save and tab.is_disabled("Skip the lap")
      continue
    }

    expect_preview_to_come_true(tab, () => if is_by_key {
      tab.press("s")
    } else {
      tab.click("Send it")
    })

    wait(1600ms)
    if text_of(tab, ".report") != "The round is over." { tab.click("Skip the lap") }
  }
}
