// The guard against a late click. A round's last lap can end just as you go to skip it, and that
// click mustn't cost you the ending. So until you've closed the round's dialog:
// - the tray offers no way on, since that button would come up where "Skip the lap" was;
// - the dialog covers the spot where "Skip the lap" is, so a click there neither closes the dialog
//   nor presses its button.
import icons { Icon }
import widgets/dialog
import ../blower
import ../game
import ../rules/night { Night }

// The night as it stood when you last closed a round's dialog.
var dismissed: Night? = none
pub live is_dialog_dismissed = @dismissed == game.night

// This is the cover's anchor, so it has to stay on the page for as long as the dialog does.
pub view SkipButton(...button) {
  <button
    class="icon skip"
    aria-label="Skip the lap"
    data-tip="Skip the lap"
    disabled={blower.flight is none}
    on.click={blower.land()}
    ...
  >
    <Icon name={icons.fast_forward}/>
  </button>
}

pub view GuardedDialog(children: view(), ...dialog) {
  <dialog.Dialog class="guarded" on.close={@dismissed = game.night} ...>
    <div class="contents">
      children()
      <div class="skip-cover"></div>
    </div>
  </dialog.Dialog>
}
