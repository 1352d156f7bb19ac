// Working out a player's order from their moves. The basement does this to you, and your notes do
// it to the basement.
import ../rules/round { Turn }
import ../rules/sandwich { Stack, crumbs_for, menu }

// A player is taken to be this many times likelier to pick a sandwich for each crumb that it earns.
const appetite = 3

// The chance of each order on the menu.
pub type Hunch { chances: List<F64> }

// Whether it gives this order any chance.
pub spec fn Hunch.allows(self, order: Stack) -> Bool {
  any index in 0..menu.size {
    menu[index] == order and index < @chances.size and @chances[index] > 0.0
  }
}

// `turns` are one player's, who is known not to have tried to win in the first `polite_turns`.
pub fn deduce(turns: [Turn], polite_turns: Int = 0, ruled_out: [Stack] = []) -> Hunch {
  claim every order in ruled_out { not result.allows(order) }

  weights = menu.map(order => {
    var weight = if ruled_out.has(order) { 0.0 } else { 1.0 }
    for index, turn in turns {
      invariant if ruled_out.has(order) { not (weight > 0.0 or weight < 0.0) }

      weight *= likelihood(turn, order, is_polite: index < polite_turns)
    }

    weight
  })

  total = weights.sum()
  Hunch { chances: weights.map(weight => weight / total) }
}

// How likely this turn would be, from a player who held this order.
fn likelihood(turn: Turn, order: Stack, is_polite: Bool) -> F64 {
  // Nobody goes on playing with their lunch in front of them.
  if turn.seen.has(order) or order == turn.made { return 0.0 }

  total = turn.on_offer.sum(stack => if is_polite and stack == order {
    0
  } else {
    appeal(stack, order, turn.seen)
  })

  F64(appeal(turn.made, order, turn.seen)) / F64(total)
}

fn appeal(stack: Stack, order: Stack, seen: [Stack]) -> Int {
  appetite.pow(crumbs_for(stack, order, seen))
}

pub fn Hunch.chance_that(self, is_true_of: fn(Stack) -> Bool) -> F64 {
  var total = 0.0
  for index, order in menu {
    if is_true_of(order) { total += @chances[index] }
  }

  total
}

pub fn Hunch.chance_of(self, order: Stack) -> F64 { @chance_that(other => other == order) }

pub fn percent(chance: F64) -> Int { (chance * 100.0).round().to_int_clamped(0, 100) }

// A chance as it's shown. "<1%" is half a percent and ">99%" is 99 and a half, so that figures
// compare as they read.
pub data Figure { half_percents: Int }
pub Figure is Ordered

pub Figure is Shown {
  fn text(self) -> Text {
    match @half_percents {
      1 => "<1%"
      199 => ">99%"
      else => "{@half_percents / 2}%"
    }
  }
}

// Only what can't be is 0%, and only what must be is 100%.
pub fn Hunch.figure_that(self, is_true_of: fn(Stack) -> Bool) -> Figure {
  chance = @chance_that(is_true_of)
  half_percents = match percent(chance) {
    0 if chance > 0.0 => 1
    100 if @chance_that(order => not is_true_of(order)) > 0.0 => 199
    rounded => 2 * rounded
  }

  Figure { half_percents }
}
