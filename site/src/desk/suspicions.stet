// What you could work out about the basement's order, in the way that it works out yours.
import ../basement/deduction { Figure, Hunch, deduce }
import ../basement/opponent { Manner, reply }
import ../rules/position { Move }
import ../rules/round { Round, Turn }
import ../rules/sandwich { Stack }

pub fn suspect(round: Round, manner: Manner) -> Hunch {
  claim every order in impossible_orders(round, manner) { not result.allows(order) }

  ruled_out = impossible_orders(round, manner)
  deduce(round.turns_by(:basement), polite_turns: manner.polite_turns, ruled_out: ruled_out)
}

// Whether you can tell that the basement doesn't hold this order, for one of README.md's reasons.
spec fn is_ruled_out(order: Stack, round: Round, manner: Manner) -> Bool {
  order == round.your_order
    or round.position.seen.has(order)
    or was_never_dealt(order, round)
    or was_passed_up(order, round.turns_by(:basement), manner)
}

spec fn was_never_dealt(order: Stack, round: Round) -> Bool {
  first =
    round.turns.first() else return round.position.laps < 12 and round.position.can_make(order)
  first.on_offer.has(order)
}

spec fn was_passed_up(order: Stack, its_turns: [Turn], manner: Manner) -> Bool {
  any index, turn in its_turns { index >= manner.polite_turns and turn.on_offer.has(order) }
}

fn impossible_orders(round: Round, manner: Manner) -> List<Stack> {
  claim every order: Stack { result.has(order) == is_ruled_out(order, round, manner) }

  round.position.seen
    + [round.your_order]
    + never_dealt(round)
    + passed_up(round.turns_by(:basement), manner)
}

// Nobody is dealt an order that the first move could make.
fn never_dealt(round: Round) -> List<Stack> {
  claim every order: Stack { result.has(order) == was_never_dealt(order, round) }

  round.turns.first()?.on_offer else round.position.within_reach()
}

// Once it has stopped being polite, it takes any win that's there.
fn passed_up(its_turns: [Turn], manner: Manner) -> List<Stack> {
  claim every order: Stack { result.has(order) == was_passed_up(order, its_turns, manner) }

  var found = List<Stack>()
  for index, turn in its_turns {
    if index >= manner.polite_turns { found += turn.on_offer }
  }

  found
}

// The notes never rule out the basement's real order. The next two lemmas show that this is so at
// the deal, and after each move that doesn't end the round.
spec fn is_truth_open(round: Round, manner: Manner) -> Bool {
  not is_ruled_out(round.basement_order, round, manner)
    and round.turns.size == round.position.laps
    and round.turns_by(:basement).size == round.position.laps / 2
}

pub proof fn truth_is_open_at_the_deal(round: Round, manner: Manner) {
  require round.is_fair_deal()
  claim is_truth_open(round, manner)
}

pub proof fn truth_stays_open(round: Round, move: Move, next: Round, manner: Manner) {
  require is_truth_open(round, manner)
  require round.position.mover() == :you or move == reply(round, manner)
  require round.after(move) == next, next.verdict() is none
  claim is_truth_open(next, manner)
}

// Your notes can't peek either.
pub proof fn notes_ignore_its_order(round: Round, other_order: Stack, move: Move, manner: Manner) {
  claim identical(
    suspect(round, manner),
    suspect(Round { ..round, basement_order: other_order }, manner),
  )
  claim dangers(round, move, manner)
    == dangers(Round { ..round, basement_order: other_order }, move, manner)
}

// The orders with which the basement would take the round, on this move's lap or by its reply.
pub fn dangers(round: Round, move: Move, manner: Manner) -> List<Stack> {
  claim if round.position.after(move) is some(next) and next.sandwich != round.your_order {
    every order: Stack {
      would_take = next.laps >= 2 * manner.polite_turns or next.must_make(order)
      result.has(order)
        == (order == next.sandwich or (next.laps < 12 and next.can_make(order) and would_take))
    }
  } else {
    result.is_empty()
  }

  next = round.position.after(move) else return []
  if next.sandwich == round.your_order { return [] }

  // It can only be polite if it has some other sandwich to make.
  replies = next.within_reach()
  has_a_choice = replies.any(stack => stack != replies[0])
  if manner.is_polite_at(next) and has_a_choice { return [next.sandwich] }
  replies + [next.sandwich]
}

// The risk of a move that has these dangers.
pub fn risk_from(exposed: [Stack], hunch: Hunch) -> Figure {
  hunch.figure_that(order => exposed.has(order))
}

// Its reply never serves an order that wasn't ringed.
pub proof fn no_reply_is_a_surprise(round: Round, move: Move, next: Round, manner: Manner) {
  require round.after(move) == next, next.verdict() is none

  spec order = round.basement_order
  claim if reply(next, manner) returns answer and next.position.after(answer)?.sandwich == order {
    dangers(round, move, manner).has(order)
  }
}
