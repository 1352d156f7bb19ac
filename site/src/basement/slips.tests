import ../helpers { exchange }
import ../rules/helpers as rules { move, stack }
import ../rules/night { Night }

// A turn in which any sandwich could have been made.
fn turn(made: Str) -> Turn {
  Turn { mover: :you, move: move(403, :fork(:left)), seen: [], made: stack(made), on_offer: menu }
}

test "the first slip names the top of what you made" {
  // Of the other 23 orders, 6 share two layers with it, 8 one and 9 none, which weighs 87 in all.
  // Those with the pickle on top are 3 of the 6 and 2 of the 8, which weighs 33.
  slips = deductions_from([turn("pickle on tomato on cheese on toast")])
  expect slips == [
    Deduction {
      remark: "A fork. You pick at things. It's in your file.",
      guess: :likely(Layer { filling: :pickle, level: 3 }),
      certainty: "38%",
    },
  ]
  expect slips[0].guess.sentence() == "You want the pickle on top, don't you."
}

test "near misses all round one order give it away, but never for certain" {
  misses: List<Turn> = [
    turn("pickle on tomato on toast on cheese"),
    turn("pickle on cheese on tomato on toast"),
    turn("tomato on pickle on cheese on toast"),
    turn("toast on tomato on cheese on pickle"),
  ]

  slips = deductions_from(misses + misses + misses)
  expect slips[3].guess.sentence() == "It's pickle on tomato on cheese on toast, isn't it."
  expect slips[11].certainty == ">99%"
}

test "a bluff makes it take a guess back" {
  slips = deductions_from([
    turn("pickle on tomato on cheese on toast"),
    turn("cheese on pickle on toast on tomato"),
    turn("cheese on toast on pickle on tomato"),
    turn("cheese on pickle on tomato on toast"),
  ])
  expect slips.count(slip => slip.remark.starts_with("We said the pickle on top")) == 1

  // Cheese is as likely as pickle after two turns, but it doesn't name a second top while one
  // stands.
  expect slips[0].guess.sentence().contains("on top")
    and not slips[1].guess.sentence().contains("on top")
}

test "a slip doesn't take a guess back and then make it again" {
  var night = Night.after_rounds(71, [:you]) else panic("nobody has three")
  yours = [
    move(301, :in_tray(:level)), move(404, :hairpin(:level)), move(204, :bend(:falling)),
    move(202, :fork(:left)), move(103, :twist(:level)),
  ]

  for next in yours { exchange(edit night, next) }
  expect night.round.turns.size == 10

  slip = deductions(night.round, 2)[4]
  expect slip.remark == "We said the tomato at the bottom. Kindly shred that."
  expect not slip.guess.sentence().contains("the tomato at the bottom")
}

test "whatever you make, the slips never contradict themselves" (made: [u8; 6]) {
  var said = List<Layer>()
  for slip in deductions_from(made.map(index => turn(describe(menu[index % menu.size])))) {
    shredded = layers.filter(it => slip.remark.contains(it.words()))
    expect shredded.all(it => said.has(it))
    said.retain(it => not shredded.has(it))

    guess = layers.first_where(it => slip.guess.sentence().contains(it.words())) else continue
    expect not shredded.has(guess)
    expect said.all(it => (it.filling == guess.filling) == (it.level == guess.level))
    said.push(guess)
  }
}
