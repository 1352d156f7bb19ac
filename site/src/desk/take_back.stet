// Your second chance. It stands apart from the levers, where a slip of the thumb can't spend it.
import icons { Icon }
import ../game
import ../workbench

pub view TakeBack() {
  <button disabled={not game.can_take_back} on.click={workbench.take_back()}>
    <Icon name={icons.undo_2}/>"Take it back"
  </button>
}
