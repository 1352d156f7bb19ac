// How the basement picks its move.
import random
import ../rules/position { Choice, Move, Position }
import ../rules/round { Round, Turn }
import ../rules/sandwich { Stack, crumbs_for, menu }
import ./deduction { Hunch, deduce }
import ./slips { named_order }

// What it would pay, in crumbs, to keep you from a certain lunch.
const spite = 6.0

// It won't take a round in its first `polite_turns`, having waited so long for a game. It looks at
// your replies to the moves on its shortlist.
pub data Manner { polite_turns: Int, shortlist: Size, avoids_named_order: Bool }
  where shortlist >= 1

pub table manner_in(round_number: Int) -> Manner {
  1    => Manner { polite_turns: 2, shortlist: 1, avoids_named_order: false }
  2    => Manner { polite_turns: 2, shortlist: 3, avoids_named_order: true }
  else => Manner { polite_turns: 1, shortlist: 5, avoids_named_order: true }
}

// It doesn't go for the win on its first move, or on its second in rounds 1 and 2.
claim every number in 1..=5 {
  manner_in(number).polite_turns == if number <= 2 { 2 } else { 1 }
}

// From round 2, it has more than one move to weigh against your chances.
claim every number in 1..=5 { (manner_in(number).shortlist > 1) == (number >= 2) }

// From round 2, it keeps clear of the order that its newest slip names.
claim every number in 1..=5 { manner_in(number).avoids_named_order == (number >= 2) }

pub fn Manner.is_polite_at(self, position: Position) -> Bool { position.laps / 2 < @polite_turns }

pub fn reply(round: Round, manner: Manner) -> Move {
  spec position = round.position
  spec wins = position.after(result)?.sandwich == round.basement_order
  claim position.after(result) is not none

  // Once it has had its polite turns, it takes any win that's there.
  claim if position.laps >= 2 * manner.polite_turns and position.can_make(round.basement_order) {
    wins
  }

  // Until then it only wins if every legal move does.
  claim if position.laps < 2 * manner.polite_turns and wins {
    position.must_make(round.basement_order)
  }

  // From round 2, it makes the order that its slip has just named only if that's its own, or if
  // it has no choice.
  spec named = named_order(deduce(round.turns_by(:you)))
  claim if manner.avoids_named_order
      and named is some(it)
      and position.after(result)?.sandwich == it {
    wins or has_no_choice(position, it, round.basement_order, manner)
  }

  choose(round.position, round.basement_order, round.turns_by(:you), manner)
}

// Every legal move makes this sandwich, or is a win that it's too polite to take.
spec fn has_no_choice(position: Position, made: Stack, order: Stack, manner: Manner) -> Bool {
  every move: Move {
    if position.after(move) is some(next) {
      next.sandwich == made or (next.sandwich == order and position.laps < 2 * manner.polite_turns)
    }
  }
}

// The basement can't peek. If your moves had been the same, so would its own, whatever your order.
pub proof fn reply_ignores_your_order(round: Round, other_order: Stack, manner: Manner) {
  claim reply(round, manner) == reply(Round { ..round, your_order: other_order }, manner)
}

fn choose(position: Position, order: Stack, your_turns: [Turn], manner: Manner) -> Move {
  // A move that's refused would leave you waiting for ever.
  claim position.after(result) is not none
  claim if position.after(result)?.sandwich == order {
    not manner.is_polite_at(position) or position.must_make(order)
  } else {
    manner.is_polite_at(position) or not position.can_make(order)
  }

  spec named = named_order(deduce(your_turns))
  claim if manner.avoids_named_order
      and named is some(it)
      and position.after(result)?.sandwich == it {
    it == order or has_no_choice(position, it, order, manner)
  }

  choices = shuffled_choices(position, order)
  if win_to_take(choices, position, order, manner) is some(win) { return win.move }

  outlook = Outlook { position, order, hunch: deduce(your_turns), manner }
  avoided = if manner.avoids_named_order { named_order(outlook.hunch) } else { none }
  ranked = outlook.rank(choices)

  // So `best_avoiding` can't panic while a round is on.
  prove if position.laps < 12 { not ranked.is_empty() }
  outlook.best_avoiding(avoided, ranked).move
}

// While it's polite, it passes up a win unless it has no other move.
fn win_to_take(choices: [Choice], position: Position, order: Stack, manner: Manner) -> Choice? {
  if manner.is_polite_at(position) and choices.any(it => it.made != order) { return none }
  choices.first_where(choice => choice.made == order)
}

// What it goes by when it isn't taking a win. `order` is its own, and `hunch` is about yours.
data Outlook { position: Position, order: Stack, hunch: Hunch, manner: Manner }

// The choices that don't win, with those that earn it the most crumbs first.
fn Outlook.rank(self, choices: [Choice]) -> List<Choice> {
  claim every choice in result { choices.has(choice) and choice.made != @order }
  claim every choice in choices { choice.made == @order or result.has(choice) }

  choices.filter(choice => choice.made != @order).sorted_by(choice => -@crumbs(choice))
}

// The best choice that doesn't make the avoided sandwich, unless they all do.
fn Outlook.best_avoiding(self, avoided: Stack?, ranked: [Choice]) -> Choice {
  claim ranked.has(result)
  claim if result.made == avoided { ranked.all(choice => choice.made == avoided) }

  // It weighs them all first. Leaving those moves out from the start would let others onto its
  // shortlist, and so change replies that were never at fault.
  best = @best_of(ranked) else panic("there's always a legal move")
  if best.made != avoided { return best }
  @best_of(ranked.filter(choice => choice.made != avoided)) else best
}

// The best on its shortlist, by its own crumbs and your chances.
fn Outlook.best_of(self, ranked: [Choice]) -> Choice? {
  claim if result is some(best) { ranked.has(best) } else { ranked.is_empty() }

  shortlist = ranked[..min(@manner.shortlist, ranked.size)]
  shortlist.max_by(choice => F64(@crumbs(choice)) - spite * @your_chance(choice))
}

fn Outlook.crumbs(self, choice: Choice) -> Int { crumbs_for(choice.made, @order, @position.seen) }

// The chance that this choice serves your order, or leaves you a move that does.
fn Outlook.your_chance(self, choice: Choice) -> F64 {
  next = @position.after(choice.move) else panic("a choice is legal")
  replies = next.within_reach()
  @hunch.chance_that(order => order == choice.made or replies.has(order))
}

fn shuffled_choices(position: Position, order: Stack) -> List<Choice> {
  claim every choice in result { position.after(choice.move)?.sandwich == choice.made }
  claim every move: Move {
    if position.after(move) is some(next) { result.has(Choice { move, made: next.sandwich }) }
  }

  claim if position.can_make(order) { result.any(choice => choice.made == order) }
  claim position.must_make(order) or result.any(choice => choice.made != order)
  claim if position.laps < 12 { not result.is_empty() }

  var choices = position.choices()

  // Its whims aren't drawn from the night's seed, since that dealt your order too.
  var whim = random.stream(menu.find(order) else 0, position.laps)
  whim.shuffle(edit choices)
  choices
}
