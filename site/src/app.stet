import widgets/tooltips { Tooltips }
import ./blower
import ./desk/handbook { Invitation }
import ./desk/notes { Notes }
import ./desk/outcome { Outcome, Score }
import ./desk/porter { Bell, Porter }
import ./desk/spike { Spike }
import ./desk/switches { Switches }
import ./desk/take_back { TakeBack }
import ./desk/ticket { Ticket }
import ./desk/tray { Tray }
import ./game
import ./keys
import ./rules/night { Night }
import ./rules/round { Round }
import ./save
import ./scene/scene { Scene }
import ./sound
import ./speaker { Speaker, WebAudio }
import ./workbench

with Speaker = WebAudio {}

// Only these two make a move, and each has claims about which move that is.
claim never uses game.play except [workbench.send, game.make_reply]
claim never uses Round.play except [game.launch, Night.replay]
claim never uses game.launch except [game.play]

// Only these change the night or start a lap, apart from following another tab.
claim never uses save.keep except [
  game.play,
  game.start_next_round,
  game.start_new_night,
  save.end_first_visit,
]

claim never uses save.overwrite except [game.ring, game.take_back, save.reconcile]
claim never uses blower.start except [game.play]

// Only `tone` starts a sound, and it has a claim about when.
claim never uses Speaker.play except [sound.tone]

view Page() {
  <main
    class="dark"
    on.pointerup={sound.wake()}
    on.keydown={
      sound.wake()
      keys.press(event)
    }
  >
    <div class="your-side">
      <h1>"Lunch " <small>"for the"</small> " Basement"</h1>
      <div class="score-place"><Score/></div>
      <div class="ticket-place"><Ticket/></div>
      <div class="tray-place"><Tray/></div>
      <div class="bell-place"><Bell/></div>
      <div class="take-back-place"><TakeBack/></div>
    </div>
    <div class="scene-place"><Scene/></div>
    <div class="their-side">
      <div class="switches-place"><Switches/></div>
      <div class="spike-place"><Spike/></div>
      if game.has_rung { <div class="porter-place"><Porter/></div> }
      <div class="notes-place"><Notes/></div>
    </div>
    <Outcome/>
    if save.is_first_visit { <Invitation on.close={save.end_first_visit()}/> }
    <Tooltips/>
  </main>
}
