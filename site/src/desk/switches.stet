// The buttons that aren't part of a move.
import icons { Icon }
import widgets/dialog
import ../game
import ../sound
import ../workbench
import ./handbook { Handbook }

action start_over() {
  skip if running

  if await dialog.confirm(
    "Start a new night?",
    detail: "Tonight's score will be shredded.",
    accept: "Start over",
  ) {
    workbench.erase()
    game.start_new_night()
  }
}

pub view Switches() {
  var is_reading = false

  <nav aria-label="Game">
    <button class="ghost" on.click={@is_reading = true}>
      <Icon name={icons.book_open}/>"Rules"
    </button>
    <button class="ghost" on.click={start_over()}><Icon name={icons.moon}/>"New night"</button>
    <button
      class="ghost icon"
      aria-label="Sound"
      data-tip="Sound"
      aria-pressed={sound.is_on}
      on.click={sound.toggle()}
    >
      <Icon name={if sound.is_on { icons.volume_2 } else { icons.volume_x }}/>
    </button>
  </nav>
  if @is_reading { <Handbook on.close={@is_reading = false}/> }
  <dialog.ConfirmDialog/>
}
