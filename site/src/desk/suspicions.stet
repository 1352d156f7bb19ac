// What you could work out about the basement's order, in the way that it works out yours.
import ../basement/deduction { Hunch, deduce }
import ../basement/opponent { Manner }
import ../rules/position { Move }
import ../rules/round { Round }
import ../rules/sandwich { Stack }

pub fn suspect(round: Round, manner: Manner) -> Hunch {
  claim every order in impossible_orders(round, manner) { not result.allows(order) }

  ruled_out = impossible_orders(round, manner)
  deduce(round.turns_by(:basement), polite_turns: manner.polite_turns, ruled_out: ruled_out)
}

// The orders that you can tell the basement doesn't hold.
fn impossible_orders(round: Round, manner: Manner) -> List<Stack> {
  // Nobody is dealt an order that the first move could make.
  never_dealt = round.turns.first()?.on_offer else round.position.within_reach()

  // Once it has stopped being polite, it takes any win that's there.
  var passed_up = List<Stack>()
  for index, turn in round.turns_by(:basement) {
    if index >= manner.polite_turns { passed_up += turn.on_offer }
  }

  round.position.seen + [round.your_order] + never_dealt + passed_up
}

// Your notes can't peek either.
pub proof fn notes_ignore_its_order(round: Round, other_order: Stack, move: Move, manner: Manner) {
  claim identical(
    suspect(round, manner),
    suspect(Round { ..round, basement_order: other_order }, manner),
  )
  claim dangers(round, move, manner)
    == dangers(Round { ..round, basement_order: other_order }, move, manner)
}

// The orders with which the basement would take the round, on this move's lap or by its reply.
pub fn dangers(round: Round, move: Move, manner: Manner) -> List<Stack> {
  next = round.position.after(move) else return []
  if next.sandwich == round.your_order { return [] }
  if manner.is_polite_at(next) { return [next.sandwich] }
  next.within_reach() + [next.sandwich]
}
