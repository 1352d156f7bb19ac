import ./helpers { idle }

test "a round has two calls, each on a turn of your own, and the next round has two more" {
  var night = Night(1), calls = Calls(), left = List<Int>()
  for laps in 0..6 {
    calls.ring(night)
    calls.ring(night)
    left.push(calls.left(night))
    expect calls.has_rung(night) == (laps is 0 | 2)
    idle(edit night, 1)
  }

  expect left == [1, 1, 0, 0, 0, 0]
  second_round = Night.after_rounds(1, [:you]) else panic("nobody has three")
  expect calls.left(second_round) == 2 and not calls.has_rung(second_round)
}
