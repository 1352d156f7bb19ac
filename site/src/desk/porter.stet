// The night porter, and the bell that fetches him.
import icons { Icon }
import ../game

pub view Bell() {
  <button
    class="bell"
    aria-label="Ring the porter"
    aria-describedby="calls-left"
    disabled={not game.can_ring}
    on.click={game.ring()}
  >
    <Icon name={icons.concierge_bell}/>
    "Ring the porter"
    <small id="calls-left">"{game.calls_left.with_noun("call", "calls")} left"</small>
  </button>
}
