// Ways to play the page, and to read it back.
import json
import test_tabs { BrowserTab, becomes_true, css, open_blank_tab, open_tab, wait }
import ./basement/opponent { Manner, manner_in, reply }
import ./rules/diary { Diary, nothing_spent }
import ./rules/helpers as rules { move }
import ./rules/night { Night }
import ./rules/position { Move }
import ./rules/round { Round }

// With seed 1, the sandwich starts as cheese on tomato on pickle on toast, in these tubes:
//   401 bend   402 hairpin    403 bend
//   301 bend   302 fork                             305 bend
//              202 junction                         205 bend
//              102 bend                  104 bend
pub fn open_game(save: Str = `{"seed": 1}`, browser: Str = "yours") -> BrowserTab {
  tab = open_blank_tab(browser: browser)
  tab.store(:local, "night", save)

  // With the sound on, a test needs Chromium, which is slower than the simulated browser.
  tab.store(:local, "sound", "false")
  tab.visit("/")
  tab
}

// It shares its storage with the tab that `open_game` opens.
pub fn second_tab() -> BrowserTab { open_tab("/", browser: "yours") }

// Lap 5 of seed 1, as earlier versions of the page wrote it.
const old_fields = """
  "seed":1,"earlier_winners":[],"moves":[
  \{"room":\{"column":3,"row":3},"tile":\{"hairpin":"level"}},
  \{"room":\{"column":4,"row":3},"tile":\{"twist":"level"}},
  \{"room":\{"column":3,"row":3},"tile":\{"fork":"down"}},
  \{"room":\{"column":5,"row":2},"tile":\{"fork":"right"}}]
  """

pub const save_before_the_porter = `{` + old_fields + `}`
pub const save_before_take_backs = `{` + old_fields + `,"calls":{"made":[]}}`

pub fn open_night(night: Night) -> BrowserTab {
  open_game(save: json.encode(Diary.of_night(night, nothing_spent)))
}

pub fn open_third_round(seed: u32) -> BrowserTab {
  save = json.encode(Diary { seed, earlier_winners: [:you, :basement] })
  open_game(save: save, browser: "seed {seed}")
}

// Plays your move and the basement's reply, with no page. Its manner is the round's by default.
pub fn exchange(edit night: Night, yours: Move, manner: Manner? = none) {
  expect night.round.play(yours) is not none
  if night.round.verdict() is none {
    answer = reply(night.round, manner else manner_in(night.round_number()))
    expect night.round.play(answer) is not none
  }
}

// These tubes can make 23 of the 24 sandwiches, which fill as many rows as all 24 would.
pub fn night_with_the_longest_list() -> Night {
  var night = Night(95)
  for next in [
    move(203, :fork(:down)), move(304, :twist(:level)), move(104, :twist(:level)),
    move(203, :fork(:up)),
  ] {
    expect night.round.play(next) is not none
  }

  night
}

// `turns` is how often the tile is then rotated.
pub fn draft(tab: BrowserTab, tool: Str, room: Int, turns: Int = 0) {
  tab.click(tool)
  tab.click("Room {room}")
  for _ in 0..turns { tab.click("Rotate") }
}

// Sends the draft, and skips your lap.
pub fn send(tab: BrowserTab) {
  tab.click("Send it")
  tab.click("Skip the lap")
}

// Waits for the basement's reply, skips its lap if there is one, and gives what the tray said of
// it.
pub fn skip_reply(tab: BrowserTab) -> Text {
  wait(1600ms)
  report = text_of(tab, ".report")
  if report != "The round is over." { tab.click("Skip the lap") }
  report
}

// Sends the draft, and skips both your lap and the basement's.
pub fn send_and_skip(tab: BrowserTab) {
  send(tab)
  _ = skip_reply(tab)
}

pub fn text_of(tab: BrowserTab, selector: Str) -> Text { tab.texts(css(selector)).join(" | ") }

// `column` is now, coming or order.
pub fn on_ticket(tab: BrowserTab, column: Str) -> Text {
  tab.attribute(css("#{column} svg"), "aria-label") else panic("a stack has a label")
}

// Reads a sandwich off the picture, by how high each layer is drawn.
pub fn in_scene(tab: BrowserTab, selector: Str) -> Text {
  ["tomato", "cheese", "pickle", "toast"]
    .sorted_by(filling => {
      transform = tab.attribute(css("{selector} [data-filling={filling}]"), "transform") else ""
      transform.words().list()[1].cut('.').0.to_int() else panic("a layer has a place")
    })
    .join(" on ")
}

pub fn play_moves(tab: BrowserTab, moves: [(Str, Int)]) {
  for (tool, room) in moves {
    draft(tab, tool, room)
    send_and_skip(tab)
  }
}

pub const bell = "Ring the porter"

pub fn calls_left(tab: BrowserTab) -> Text { text_of(tab, "#calls-left") }

pub fn has_list(tab: BrowserTab) -> Bool { tab.count(css(".porter")) > 0 }

// An entry of the porter's list, counting from 1.
pub fn entry(place: Int) -> Text { css(".porter li:nth-child({place}) button") }

// Waits for the porter's list, and gives each entry as a screen reader would say it.
pub fn list_in(tab: BrowserTab) -> List<Text> {
  expect becomes_true(2s, () => tab.count(css(".porter li")) > 0)
  List.filled_by(tab.count(css(".porter li")), index => tab.name_of(entry(index + 1)))
}

pub fn ring_in(tab: BrowserTab) -> List<Text> {
  tab.click(bell)
  list_in(tab)
}

// Picks an entry, and says what's drafted and where the entry says that you are.
pub fn pick_in(tab: BrowserTab, place: Int) -> Text {
  tab.click(entry(place))
  expect tab.count(css(".porter li:nth-child({place}) .place")) == 1
  "{text_of(tab, ".report").cut('.').0}, {text_of(tab, ".place")}"
}

pub fn saved_diary(tab: BrowserTab) -> Diary {
  json.decode<Diary>(tab.stored(:local, "night") else panic("nothing was saved"))
}

// The round as it was saved, for checking the page's figures against the rules.
pub fn saved_round(tab: BrowserTab) -> Round {
  (saved_diary(tab).replay() else panic("the save breaks the rules")).round
}
