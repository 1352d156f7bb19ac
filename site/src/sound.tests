import test_tabs { BrowserTab, wait }
import ./helpers { draft, open_game, open_night, text_of }
import ./rules/helpers as rules { idle }
import ./rules/night { Night }

with test_tabs, Speaker = FakeSpeaker {}

type FakeSpeaker {}

FakeSpeaker is Speaker {
  fn wake(self) {}
  fn play(self, _tone: Tone) {}
}

// Each sound is known by the pitch of its first tone.
const names = [(170.0, "sigh"), (1568.0, "slip"), (90.0, "thud"), (523.3, "win"), (392.0, "loss")]

// The sounds that have started so far, in all the tabs together.
fn heard() -> Text {
  Speaker.play.calls
    .filter_map(call => names.first_where(it => it.0 == call.args.tone.pitch)?.1)
    .join(", ")
}

// Sends a move, and waits for its lap and for any reply's.
fn play_out(tab: BrowserTab, tool: Str, room: Int) {
  tab.set_frame_rate(10)
  draft(tab, tool, room)
  tab.click("Send it")
  wait(20s)
}

test "turning the sound off silences a page that has already sounded" {
  stays_on = each(false, true)
  tab = open_game()
  tab.click("Sound")
  play_out(tab, "Hairpin", 103)
  expect heard() == "sigh, slip, sigh"

  tones = Speaker.play.calls.size
  if not stays_on { tab.click("Sound") }
  play_out(tab, "Fork", 203)
  expect tab.is_visible("Lunch is served!")
  if stays_on {
    expect heard() == "sigh, slip, sigh, sigh, thud, win"
  } else {
    expect Speaker.play.calls.size == tones
  }
}

test "a tab in the background follows the night in silence, and sounds once it's shown" {
  (first, second) = (open_game(), open_game())
  first.click("Sound")
  for tab in [first, second] {
    tab.click("Twist")
    expect tab.attribute("Sound", "aria-pressed") == "true"
  }

  second.hide()
  play_out(first, "Hairpin", 103)
  expect second.attribute("Room 103", "aria-description") == "hairpin, level"
  expect second.attribute("Room 104", "aria-description") == "twist, level"

  // Each of these would be there twice if both tabs had sounded.
  expect heard() == "sigh, slip, sigh"

  second.set_frame_rate(10)
  second.show()
  wait(10s)
  play_out(second, "Fork", 203)
  expect second.is_visible("Lunch is served!")

  // The first tab is still showing too. It has no lap to fly, so it announces the win at once.
  expect heard() == "sigh, slip, sigh, sigh, thud, win, thud, win"
}

test "a take-back is silent, even if it goes back to the lap on which a floor went dark" {
  set_time_limit(120s)
  var night = Night(1)
  idle(edit night, 8)
  tab = open_night(night)
  tab.click("Sound")
  tab.click("Take it back")
  wait(5s)
  expect text_of(tab, ".tallies li").starts_with("Lap 7/12") and Speaker.play.calls.size == 0

  tab.click("Send it")
  tab.click("Skip the lap")
  expect heard() == "sigh, slip"
}
