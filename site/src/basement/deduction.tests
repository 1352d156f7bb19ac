import ../rules/helpers { move, stack }

const found = stack("pickle on tomato on cheese on toast")
const flipped = stack("toast on cheese on tomato on pickle")
const twisted = stack("tomato on pickle on cheese on toast")

fn flip_turn() -> Turn {
  Turn {
    mover: :you,
    move: move(403, :hairpin(:upright)),
    seen: [found],
    made: flipped,
    on_offer: [found, flipped, twisted],
  }
}

test "before any move, every order is as likely as the next" {
  expect (deduce([]).chance_that(order => order[3] == :pickle) - 0.25).abs() < 1e-9
}

test "a move rules out what it found and made, and favors orders like what it made" {
  hunch = deduce([flip_turn()])
  expect hunch.chance_of(found) == 0.0 and hunch.chance_of(flipped) == 0.0

  // The appeals of the three on offer are 1, 9 and 1 for this order, and 1, 1 and 81 for `twisted`.
  near = hunch.chance_of(stack("toast on cheese on pickle on tomato"))
  expect (near / hunch.chance_of(twisted) - 9.0 / 11.0 * 83.0).abs() < 1e-9
}

test "a polite player may have passed up their own order" {
  expect likelihood(flip_turn(), twisted, is_polite: true) == 0.5
}
