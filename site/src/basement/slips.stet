// The deductions that the basement sends up, one after each of your moves.
import ../rules/round { Round, Turn }
import ../rules/sandwich { Filling, Stack, describe, menu }
import ../rules/tiles { Kind }
import ./deduction { Figure, Hunch, deduce, percent }

// `certainty` is the chance that the basement gives to its guess.
pub data Deduction { remark: Text, guess: Guess, certainty: Text }

// What a slip says of your order.
pub type Guess = whole_order(Stack) | likely(Layer) | long_shot(Layer)

pub data Layer { filling: Filling, level: Int }

// Of two guesses that are as likely, the earlier is sent, so the top and the bottom come first.
const layers: List<Layer> =
  [3, 0, 2, 1].flat_map(level => Filling.all.map(filling => Layer { filling, level }))

// The order that a slip names outright, which is one that's likelier than not.
pub fn named_order(hunch: Hunch) -> Stack? {
  menu.first_where(order => hunch.chance_of(order) > 0.5)
}

pub fn deductions(round: Round, round_number: Int) -> List<Deduction> {
  // The newest slip names the very order that `reply` keeps clear of.
  claim if result.last() is some(newest) {
    newest.guess.order() == named_order(deduce(round.turns_by(:you)))
  }

  deductions_from(round.turns_by(:you), round_number: round_number)
}

pub proof fn deductions_ignore_your_order(round: Round, number: Int, other_order: Stack) {
  claim deductions(round, number) == deductions(Round { ..round, your_order: other_order }, number)
}

fn deductions_from(your_turns: [Turn], round_number: Int = 1) -> List<Deduction> {
  claim if result.last() is some(newest) { newest.guess.order() == named_order(deduce(your_turns)) }

  var sent = List<Deduction>(), standing = List<Layer>()
  for index, turn in your_turns {
    invariant if sent.last() is some(newest) {
      newest.guess.order() == named_order(deduce(your_turns[..index]))
    }

    hunch = deduce(your_turns[..index + 1])
    kind = turn.move.tile.kind()
    earlier_uses = your_turns[..index].count(earlier => earlier.move.tile.kind() == kind)
    mistakes = retract(edit standing, hunch)
    remark = if mistakes.is_empty() {
      remark_on(kind, (earlier_uses + round_number - 1) % 3)
    } else {
      "We said {mistakes.map(it => it.words()).join(" and ")}. Kindly shred that."
    }

    (guess, certainty) = venture(edit standing, mistakes, hunch)
    sent.push(Deduction { remark, guess, certainty: certainty.text() })
  }

  sent
}

// Takes back each earlier guess that a rival has overtaken.
fn retract(edit standing: List<Layer>, hunch: Hunch) -> List<Layer> {
  mistakes = standing.filter(layer => {
    layers.any(rival => rival.overlaps(layer) and rival.certainty(hunch) > layer.certainty(hunch))
  })

  standing.retain(layer => not mistakes.has(layer))
  mistakes
}

// Names the whole order if it can, and otherwise one more layer of it.
fn venture(edit standing: List<Layer>, mistakes: [Layer], hunch: Hunch) -> (Guess, Figure) {
  claim result.0.order() == named_order(hunch)

  if named_order(hunch) is some(order) {
    return (:whole_order(order), hunch.figure_that(other => other == order))
  }

  // When there's nothing new to guess, it repeats the one that it's surest of.
  fresh =
    layers.filter(it => not mistakes.has(it) and not standing.any(earlier => earlier.overlaps(it)))
  candidates = if fresh.is_empty() { copy standing } else { fresh }
  layer = candidates.max_by(it => it.certainty(hunch)) else panic("there's always a guess")
  if not standing.has(layer) { standing.push(layer) }

  guess: Guess = if layer.certainty(hunch) < 33 { :long_shot(layer) } else { :likely(layer) }
  (guess, hunch.figure_that(order => layer.fits(order)))
}

fn Guess.order(self) -> Stack? {
  if self is :whole_order(order) { order } else { none }
}

pub fn Guess.sentence(self) -> Text {
  // A slip spells out the order that it names, and no other guess reads like one.
  claim if @order() is some(order) {
    result == "It's {describe(order)}, isn't it."
  } else {
    not result.starts_with("It's")
  }

  match self {
    :whole_order(order) => "It's {describe(order)}, isn't it."
    :likely(layer) => "You want {layer.words()}, don't you."
    :long_shot(layer) => "Might you want {layer.words()}?"
  }
}

fn Layer.overlaps(self, other: Layer) -> Bool { @filling == other.filling or @level == other.level }

fn Layer.fits(self, order: Stack) -> Bool { order[@level] == @filling }

fn Layer.certainty(self, hunch: Hunch) -> Int { percent(hunch.chance_that(order => @fits(order))) }

fn Layer.words(self) -> Text {
  places = ["at the bottom", "second from the bottom", "second from the top", "on top"]
  "the {@filling.name} {places[@level]}"
}

table remark_on(kind: Kind, variation: Int) -> Str {
  :hairpin  | 0 => "A hairpin. Nobody turns over a sandwich they're happy with."
  :hairpin  | 1 => "We heard that hairpin from here."
  :hairpin  | _ => "Upside down. Management tried that with the sales chart."
  :fork     | 0 => "A fork. You pick at things. It's in your file."
  :fork     | 1 => "A fork. For a sandwich. Noted."
  :fork     | _ => "Taking a little off the top. Were you in Accounts?"
  :junction | 0 => "A junction. You like everyone to arrive together."
  :junction | 1 => "That junction has been entered in the minutes."
  :junction | _ => "A merger. We never cared for those."
  :bend     | 0 => "A bend. You come at things sideways."
  :bend     | 1 => "The scenic route. We used to take it too."
  :bend     | _ => "Round the bend. It happens to all of us."
  :twist    | 0 => "A twist. Such a small, telling adjustment."
  :twist    | 1 => "Miss Okafor had you down for a twist."
  :twist    | _ => "A reshuffle at the top. It changes less than you'd hope."
  :in_tray  | 0 => "The in-tray. You'll go far in this company."
  :in_tray  | 1 => "Pending. Yes. We know how that feels."
  :in_tray  | _ => "By all means keep it waiting. It's used to that."
}
