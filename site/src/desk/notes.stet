// Your notes on the basement's order, and the risk that your draft runs.
import ../basement/deduction { percent }
import ../game
import ../rules/sandwich { Stack, menu }
import ../scene/fillings { StackPicture }
import ../workbench
import ./suspicions { dangers, risk_from, suspect }

live hunch = suspect(game.round, game.manner)

live exposed = if workbench.draft is some(:tried(move, _)) {
  dangers(game.round, move, game.manner)
} else {
  List<Stack>()
}

// There's no guessing once the orders have been shown.
fn chance_of(order: Stack) -> F64 {
  if game.verdict is none { return @hunch.chance_of(order) }
  if order == game.round.basement_order { 1.0 } else { 0.0 }
}

fn is_ringed(order: Stack) -> Bool { chance_of(order) > 0.0 and @exposed.has(order) }

pub view Notes() {
  <section class="notes">
    <h2>"What does the basement want?"</h2>
    <ol>
      for order in menu.sorted_by(it => (chance_of(it) == 0.0, -percent(chance_of(it)))) key order {
        chance = chance_of(order)
        <li class.ruled-out={chance == 0.0} class.exposed={is_ringed(order)}>
          <StackPicture stack={order}/>
          if chance == 0.0 {
            "no"
          } else if game.verdict is none {
            "{@hunch.figure_that(other => other == order)}"
          } else {
            "100%"
          }
        </li>
      }
    </ol>
    <p class="risk">
      if workbench.delivery is not none {
        <strong>"{risk_from(@exposed, @hunch)} risk"</strong>
        " that this move hands it lunch"
        if menu.any(is_ringed) { ". The ringed ones would do it." } else { "." }
      } else {
        "Your best guesses, from watching its moves."
      }
    </p>
  </section>
}
