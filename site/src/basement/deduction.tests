import ../rules/helpers { move, stack }

const found = stack("pickle on tomato on cheese on toast")
const flipped = stack("toast on cheese on tomato on pickle")
const twisted = stack("tomato on pickle on cheese on toast")

fn flip_turn() -> Turn {
  Turn {
    mover: :you,
    move: move(403, :hairpin(:upright)),
    seen: [found],
    made: flipped,
    on_offer: [found, flipped, twisted],
  }
}

test "before any move, every order is as likely as the next" {
  expect (deduce([]).chance_that(order => order[3] == :pickle) - 0.25).abs() < 1e-9
}

test "a move rules out what it found and made, and favors orders like what it made" {
  hunch = deduce([flip_turn()])
  expect hunch.chance_of(found) == 0.0 and hunch.chance_of(flipped) == 0.0

  // The appeals of the three on offer are 1, 9 and 1 for this order, and 1, 1 and 81 for `twisted`.
  near = hunch.chance_of(stack("toast on cheese on pickle on tomato"))
  expect (near / hunch.chance_of(twisted) - 9.0 / 11.0 * 83.0).abs() < 1e-9
}

test "a polite player may have passed up their own order" {
  expect likelihood(flip_turn(), twisted, is_polite: true) == 0.5
}

test "figures compare as they're shown" {
  figures = [0.0, 0.001, 0.004, 0.006, 0.014, 0.986, 0.994, 0.996, 1.0].map(chance => {
    hunch = Hunch { chances: [chance, 1.0 - chance] + List.filled(menu.size - 2, 0.0) }
    hunch.figure_that(order => order == menu[0])
  })

  expect figures.map(figure => "{figure}").join(" ") == "0% <1% <1% 1% 1% 99% 99% >99% 100%"
  for next in 1..figures.size {
    (lower, higher) = (figures[next - 1], figures[next])
    expect if "{lower}" == "{higher}" { lower == higher } else { lower < higher }
  }
}
