// The deductions that the basement sends up, one after each of your moves.
import ../rules/round { Round, Turn }
import ../rules/sandwich { Filling, Stack, describe, menu }
import ../rules/tiles { Kind }
import ./deduction { Figure, Hunch, deduce, percent }

// `certainty` is the chance that the basement gives to what the slip says of your order.
pub data Deduction { remark: Text, guess: Text, certainty: Text }

data Guess { filling: Filling, level: Int }

// Of two guesses that are as likely, the earlier is sent, so the top and the bottom come first.
const guesses: List<Guess> =
  [3, 0, 2, 1].flat_map(level => Filling.all.map(filling => Guess { filling, level }))

pub fn deductions(round: Round, round_number: Int) -> List<Deduction> {
  // `reply` keeps clear of this same favorite, and so of the order that the newest slip names.
  claim if result.last() is some(newest) {
    tells_favorite(newest.guess, deduce(round.turns_by(:you)))
  }

  deductions_from(round.turns_by(:you), round_number: round_number)
}

pub proof fn deductions_ignore_your_order(round: Round, number: Int, other_order: Stack) {
  claim deductions(round, number) == deductions(Round { ..round, your_order: other_order }, number)
}

fn deductions_from(your_turns: [Turn], round_number: Int = 1) -> List<Deduction> {
  claim if result.last() is some(newest) { tells_favorite(newest.guess, deduce(your_turns)) }

  var sent = List<Deduction>(), standing = List<Guess>()
  for index, turn in your_turns {
    invariant if sent.last() is some(newest) {
      tells_favorite(newest.guess, deduce(your_turns[..index]))
    }

    hunch = deduce(your_turns[..index + 1])
    kind = turn.move.tile.kind()
    earlier_uses = your_turns[..index].count(earlier => earlier.move.tile.kind() == kind)
    mistakes = retract(edit standing, hunch)
    remark = if mistakes.is_empty() {
      remark_on(kind, (earlier_uses + round_number - 1) % 3)
    } else {
      "We said {mistakes.map(it => it.words()).join(" and ")}. Kindly shred that."
    }

    (guess, certainty) = venture(edit standing, mistakes, hunch)
    sent.push(Deduction { remark, guess, certainty: certainty.text() })
  }

  sent
}

// Whether it names the hunch's favorite, or names no whole order if there isn't one.
spec fn tells_favorite(guess: Str, hunch: Hunch) -> Bool {
  order = hunch.favorite() else return not guess.starts_with("It's")
  guess == "It's {describe(order)}, isn't it."
}

// Takes back each earlier guess that a rival has overtaken.
fn retract(edit standing: List<Guess>, hunch: Hunch) -> List<Guess> {
  mistakes = standing.filter(guess => {
    guesses.any(rival => rival.overlaps(guess) and rival.certainty(hunch) > guess.certainty(hunch))
  })

  standing.retain(guess => not mistakes.has(guess))
  mistakes
}

// Names the whole order once that's likelier than not, and until then one more layer of it.
fn venture(edit standing: List<Guess>, mistakes: [Guess], hunch: Hunch) -> (Text, Figure) {
  claim tells_favorite(result.0, hunch)

  if hunch.favorite() is some(order) {
    return ("It's {describe(order)}, isn't it.", hunch.figure_that(other => other == order))
  }

  // When there's nothing new to guess, it repeats the one that it's surest of.
  fresh =
    guesses.filter(it => not mistakes.has(it) and not standing.any(earlier => earlier.overlaps(it)))
  candidates = if fresh.is_empty() { copy standing } else { fresh }
  guess = candidates.max_by(it => it.certainty(hunch)) else panic("there's always a guess")
  if not standing.has(guess) { standing.push(guess) }

  figure = hunch.figure_that(order => guess.fits(order))
  if guess.certainty(hunch) < 33 { return ("Might you want {guess.words()}?", figure) }
  ("You want {guess.words()}, don't you.", figure)
}

fn Guess.overlaps(self, other: Guess) -> Bool { @filling == other.filling or @level == other.level }

fn Guess.fits(self, order: Stack) -> Bool { order[@level] == @filling }

fn Guess.certainty(self, hunch: Hunch) -> Int { percent(hunch.chance_that(order => @fits(order))) }

fn Guess.words(self) -> Text {
  places = ["at the bottom", "second from the bottom", "second from the top", "on top"]
  "the {@filling.name} {places[@level]}"
}

table remark_on(kind: Kind, variation: Int) -> Str {
  :hairpin  | 0 => "A hairpin. Nobody turns over a sandwich they're happy with."
  :hairpin  | 1 => "We heard that hairpin from here."
  :hairpin  | _ => "Upside down. Management tried that with the sales chart."
  :fork     | 0 => "A fork. You pick at things. It's in your file."
  :fork     | 1 => "A fork. For a sandwich. Noted."
  :fork     | _ => "Taking a little off the top. Were you in Accounts?"
  :junction | 0 => "A junction. You like everyone to arrive together."
  :junction | 1 => "That junction has been entered in the minutes."
  :junction | _ => "A merger. We never cared for those."
  :bend     | 0 => "A bend. You come at things sideways."
  :bend     | 1 => "The scenic route. We used to take it too."
  :bend     | _ => "Round the bend. It happens to all of us."
  :twist    | 0 => "A twist. Such a small, telling adjustment."
  :twist    | 1 => "Miss Okafor had you down for a twist."
  :twist    | _ => "A reshuffle at the top. It changes less than you'd hope."
  :in_tray  | 0 => "The in-tray. You'll go far in this company."
  :in_tray  | 1 => "Pending. Yes. We know how that feels."
  :in_tray  | _ => "By all means keep it waiting. It's used to that."
}
