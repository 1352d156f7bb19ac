// The score, and the end of a round, when both orders are shown.
import ../basement/story
import ../game
import ../rules/night { rounds_to_win }
import ../rules/position { Player }
import ../rules/round { Verdict }
import ../scene/fillings { StackPicture }
import ./late_click { GuardedDialog }
import ./spike { Paper }

table title_of(player: Player) -> Str {
  :you      => "You"
  :basement => "Basement"
}

table headline(verdict: Verdict, champion: Player?) -> Str {
  _                     | some(:you)      => "You take the night!"
  _                     | some(:basement) => "The basement takes the night"
  :served(:you)         | none            => "Lunch is served!"
  :served(:basement)    | none            => "Lunch for the basement"
  :on_crumbs(:you)      | none            => "Your round, on crumbs"
  :on_crumbs(:basement) | none            => "The basement's round, on crumbs"
}

pub view Score() {
  <div class="score">
    for player in Player.all {
      score = game.night.score(player)
      <span
        class="points {player.name}"
        role="img"
        aria-label="{title_of(player)}: {score} of {rounds_to_win} rounds"
      >
        {title_of(player)}
        for point in 0..rounds_to_win { <i class.won={point < score}></i> }
      </span>
    }
  </div>
}

pub view Outcome() {
  if game.verdict is some(verdict) and not late_click.is_dialog_dismissed {
    <ClosingDialog verdict={verdict}/>
  }
}

view ClosingDialog(verdict: Verdict) {
  var is_open = false

  task open_after_a_look {
    await sleep(900ms)
    @is_open = true
  }

  if not @is_open { return }

  champion = game.night.champion()

  <GuardedDialog class="outcome" aria-label="The round is over">
    <h2>{headline(verdict, champion)}</h2>
    <div class="orders">
      for player in Player.all { <Reveal player={player} verdict={verdict}/> }
    </div>
    <Paper heading="Re: lunch">
      if champion is some(player) {
        "{story.farewell(player)}"
      } else {
        "{story.on_verdict(verdict)}"
      }
    </Paper>
    <Score/>
    <Onward/>
  </GuardedDialog>
}

view Reveal(player: Player, verdict: Verdict) {
  <figure class="wanted-by-{player.name}" class.winner={verdict.winner() == player}>
    <StackPicture stack={game.round.order_of(player)} gap={16.0}/>
    <figcaption>
      if player == :you { "Your order" } else { "The basement's order" }
      if verdict is :on_crumbs(_) {
        <b>{game.round.crumbs(player).with_noun("crumb", "crumbs")}</b>
      }
    </figcaption>
  </figure>
}

pub view Onward() {
  if game.night.champion() is none {
    <button class="primary" on.click={game.start_next_round()}>"Next round"</button>
  } else {
    <button class="primary" on.click={game.start_new_night()}>"Work late again"</button>
  }
}
