// Your order, beside the sandwich as it is and as your move would leave it.
import ../blower
import ../game
import ../rules/position { last_lap, laps_per_floor }
import ../rules/sandwich { Stack, crumbs_for }
import ../scene/fillings { StackPicture }
import ../workbench

live coming = if blower.flight is some(flight) { flight.lap.delivery() } else { workbench.delivery }

fn appraisal() -> Text {
  if workbench.draft is not none and @coming is none { return "That move can't be sent." }
  made = @coming else return if game.is_your_turn { "Try a room to preview the lap." } else { "" }
  order = game.round.your_order
  if made == order { return "That's your order!" }
  if game.position.mover() == :basement { return "This is the basement's lap." }
  if game.position.seen.has(made) { return "No crumbs. It's been round before." }
  "This lap earns {crumbs_for(made, order, game.position.seen).with_noun("crumb", "crumbs")}."
}

pub view Ticket() {
  order = game.round.your_order

  <section class="ticket" aria-label="Your ticket">
    <div class="stacks">
      <Column id="now" title="Now" stack={game.position.sandwich}/>
      <span class="arrow" aria-hidden="true">"→"</span>
      <Column id="coming" title="This lap" stack={@coming}/>
      <div class="matches" aria-hidden="true">
        for level in reverse 0..order.size {
          <span class.match={@coming is some(made) and made[level] == order[level]}></span>
        }
      </div>
      <Column id="order" title="Your order" stack={order}/>
    </div>
    <p class="appraisal" class.exact={@coming == order} role="status">{appraisal()}</p>
    <Tallies/>
  </section>
}

view Column(title: Str, stack: Stack?, ...figure) {
  <figure ...>
    <figcaption>{title}</figcaption>
    if stack is some(layers) {
      <StackPicture stack={layers} gap={22.0}/>
    } else {
      <div class="blank">"?"</div>
    }
  </figure>
}

view Tallies() {
  laps = game.position.laps

  laps_of_light = laps_per_floor - laps % laps_per_floor

  <ul class="tallies">
    <li>"Lap {if game.verdict is none { laps + 1 } else { laps }}/{last_lap}"</li>
    <li>{game.round.crumbs(:you).with_noun("crumb", "crumbs")}</li>
    if game.verdict is none {
      <li>"Blackout in {laps_of_light.with_noun("lap", "laps")}"</li>
    }
  </ul>
}
