// The deductions that the basement sends up, one after each of your moves.
import ../rules/round { Round, Turn }
import ../rules/sandwich { Filling, Stack, describe, menu }
import ../rules/tiles { Kind }
import ./deduction { Hunch, deduce, percent }

// `certainty` is the percent chance that the basement gives to what the slip says of your order.
pub data Deduction { remark: Text, guess: Text, certainty: Int }

data Guess { filling: Filling, level: Int }

// Of two guesses that are as likely, the earlier is sent, so the top and the bottom come first.
const guesses: List<Guess> =
  [3, 0, 2, 1].flat_map(level => Filling.all.map(filling => Guess { filling, level }))

pub fn deductions(round: Round) -> List<Deduction> { deductions_from(round.turns_by(:you)) }

pub proof fn deductions_ignore_your_order(round: Round, other_order: Stack) {
  claim deductions(round) == deductions(Round { ..round, your_order: other_order })
}

fn deductions_from(your_turns: [Turn]) -> List<Deduction> {
  var sent = List<Deduction>(), standing = List<Guess>()
  for index, turn in your_turns {
    hunch = deduce(your_turns[..index + 1])
    kind = turn.move.tile.kind()
    earlier_uses = your_turns[..index].count(earlier => earlier.move.tile.kind() == kind)
    remark = retract(edit standing, hunch) else remark_on(kind, earlier_uses % 2 == 1)
    (guess, certainty) = venture(edit standing, hunch)
    sent.push(Deduction { remark, guess, certainty })
  }

  sent
}

// Takes back each earlier guess that a rival has overtaken.
fn retract(edit standing: List<Guess>, hunch: Hunch) -> Text? {
  mistakes = standing.filter(guess => {
    guesses.any(rival => rival.overlaps(guess) and rival.certainty(hunch) > guess.certainty(hunch))
  })

  if mistakes.is_empty() { return none }
  standing.retain(guess => not mistakes.has(guess))
  "We said {mistakes.map(guess => guess.words()).join(" and ")}. Kindly shred that."
}

// Names the whole order once that's likelier than not, and until then one more layer of it.
fn venture(edit standing: List<Guess>, hunch: Hunch) -> (Text, Int) {
  if menu.first_where(order => hunch.chance_of(order) > 0.5) is some(order) {
    return ("It's {describe(order)}, isn't it.", percent(hunch.chance_of(order)))
  }

  // When all four layers have been guessed, it repeats the one that it's surest of.
  fresh = guesses.filter(it => not standing.any(earlier => earlier.overlaps(it)))
  candidates = if fresh.is_empty() { copy standing } else { fresh }
  guess = candidates.max_by(it => it.certainty(hunch)) else panic("there's always a guess")
  if not standing.has(guess) { standing.push(guess) }

  certainty = guess.certainty(hunch)
  if certainty < 33 { return ("Might you want {guess.words()}?", certainty) }
  ("You want {guess.words()}, don't you.", certainty)
}

fn Guess.overlaps(self, other: Guess) -> Bool { @filling == other.filling or @level == other.level }

fn Guess.certainty(self, hunch: Hunch) -> Int {
  percent(hunch.chance_that(order => order[@level] == @filling))
}

fn Guess.words(self) -> Text {
  places = ["at the bottom", "second from the bottom", "second from the top", "on top"]
  "the {@filling.name} {places[@level]}"
}

table remark_on(kind: Kind, is_repeat: Bool) -> Str {
  :hairpin  | false => "A hairpin. Nobody turns over a sandwich they're happy with."
  :hairpin  | true  => "We heard that hairpin from here."
  :fork     | false => "A fork. You pick at things. It's in your file."
  :fork     | true  => "Another fork. For a sandwich. Noted."
  :junction | false => "A junction. You like everyone to arrive together."
  :junction | true  => "That junction has been minuted."
  :bend     | false => "A bend. You come at things sideways."
  :bend     | true  => "The scenic route. We used to take it too."
  :twist    | false => "A twist. Such a small, telling adjustment."
  :twist    | true  => "Miss Okafor had you down for another twist."
  :in_tray  | false => "The in-tray. You'll go far in this company."
  :in_tray  | true  => "Pending. Yes. We know how that feels."
}
