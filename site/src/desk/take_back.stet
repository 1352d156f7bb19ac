// Your second chance. It stands apart from the levers, so a thumb that misses one won't spend it.
import icons { Icon }
import ../game
import ../workbench

pub view TakeBack() {
  <button disabled={not game.can_take_back} on.click={workbench.take_back()}>
    <Icon name={icons.undo_2}/>"Take it back"
  </button>
}
