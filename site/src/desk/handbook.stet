// The invitation that a first visit opens with, and the rules in full.
import widgets/dialog
import widgets/shortcuts
import ../basement/story
import ../game
import ../keys
import ../rules/tiles { Kind }
import ../scene/fillings { StackPicture }
import ../scene/tubes { TilePicture }
import ./spike { Paper }

pub view Invitation(on.close) {
  <dialog.Dialog class="invitation" aria-label="An invitation" on.close={on.close()}>
    <div class="contents">
      <h2>"A slip drops out of the tube."</h2>
      <Paper heading="Re: lunch">"{story.greeting(1)}"</Paper>
      <div class="goal">
        <StackPicture stack={game.round.your_order} gap={16.0}/>
        <p>
          <strong>"This is your secret order."</strong>
          " Get the sandwich past your desk stacked exactly like this, before the basement gets"
          " its own."
        </p>
      </div>
      <ol>
        <li>
          "Pick a tile, and click a room to try it. The colored strands show where each layer"
          " will go."
        </li>
        <li>"When you like the preview, send it round."</li>
        <li>"The basement moves next. It's watching what you make."</li>
      </ol>
      <button class="primary" on.click={on.close()}>"Play for it"</button>
    </div>
  </dialog.Dialog>
}

pub view Handbook(on.close) {
  <dialog.Dialog class="handbook" aria-label="Staff handbook" on.close={on.close()}>
    <div class="contents">
      <h2 tabindex="-1" autofocus>"Staff handbook"</h2>
      <Rules/>
      <ul class="tiles">
        for kind in Kind.all {
          <li>
            <svg viewBox="-50 -50 100 100" aria-hidden="true">
              <TilePicture tile={kind.sample}/>
            </svg>
            <p><strong>"{kind.title}."</strong> " {kind.purpose}"</p>
          </li>
        }
      </ul>
      <details>
        <summary>"Keys"</summary>
        <shortcuts.Sheet commands={keys.commands}/>
      </details>
      <button class="primary" on.click={on.close()}>"Back to work"</button>
    </div>
  </dialog.Dialog>
}

view Rules() {
  <p>
    <strong>"Lunch."</strong>
    " Take turns laying a tile, in an empty room or over an old one, or rotating one. The sandwich"
    " then makes a lap, and stays as that lap left it. If it's exactly someone's order, they take"
    " the round, whoever moved. Three rounds take the night. Toast counts as a filling. There was"
    " a memo."
  </p>
  <p>
    <strong>"Tubes."</strong>
    " Pieces go straight through empty rooms, and thin ones fly faster. The return pipe catches"
    " whatever leaves by the sides or the bottom, and piles it up as a junction would. A move is"
    " legal only if every piece gets home. The tile that was just worked on is too warm to touch."
  </p>
  <p>
    <strong>"Small print."</strong>
    " A hairpin, a twist or an in-tray works along one of its tubes, and lets pieces cross by the"
    " other. A lone slice goes straight through a fork. A junction waits for any piece whose tubes"
    " lead to it, even by a spout that it wouldn't take, so two that lead to each other can jam."
    " The basement is too polite to go for the win on its first move, or on its second in rounds 1"
    " and 2, unless you leave it no choice."
  </p>
  <p>
    <strong>"Lights."</strong>
    " A floor goes dark every three laps. You can rotate a tile there by feel, but you can't lay"
    " one."
  </p>
  <p>
    <strong>"Crumbs."</strong>
    " Each of your laps earns a crumb for each layer that's where you want it, unless that"
    " sandwich has been round before. If all four floors go dark, the most crumbs take the round,"
    " and a tie is yours. But the basement learns your order from what you make, so it can pay to"
    " bluff."
  </p>
  <p>
    <strong>"Notes."</strong>
    " Your notes say “no” to the orders that the basement can't hold: your own, any sandwich that"
    " has been round, and any that the round's first move could have made, since those are never"
    " dealt. Once it has stopped being polite it always takes a win, so a sandwich that it could"
    " have made and didn't is a “no” too. Passing one up while polite rules nothing out."
  </p>
  <p>
    <strong>"The porter."</strong>
    " Twice in a round, on your turn, you may ring for Mr. Tibbs. Unused calls don't carry over. He"
    " lists every sandwich that you could make, with its crumbs and the lowest risk of making it,"
    " until you send a move. Pick one and he pencils in the safest way. Pick it again for the next"
    " room where it can be made. He hasn't spoken to the basement since 1987, and doesn't know what"
    " it wants."
  </p>
  <p>
    <strong>"Second thoughts."</strong>
    " Once in a round, on your turn, you may take back your last move and the basement's reply."
    " An unused take-back doesn't carry over, and a round that's over stays over. Everything goes"
    " back to how it stood, your move is penciled in again, and the basement forgets that you ever"
    " sent it. Only Mr. Tibbs remembers, so a call that you've made stays spent."
  </p>
}
