import random

test "all night, a take-back brings back the night as it was before your move, once a round" {
  set_time_limit(120s)
  seed = u32(each(0, 1, 3489, 4_294_967_295))
  var night = Night(seed), rng = random.new(seed), spent = TakeBacks()

  // How the night stood before each move of this round, and the move.
  var history = List<(Night, Move)>()
  while night.champion() is none {
    var tried = copy night, tried_with = copy spent
    taken = tried_with.take_back(edit tried)
    if history.size is 2 | 4 | 6 | 8 | 10 and night.round.verdict() is none {
      (before, sent) = history[history.size - 2]
      expect taken == sent and tried == before

      // There's no second one, here or a turn later, but the next round has its own.
      expect not tried_with.can_take_back(tried) and not tried_with.can_take_back(night)
    } else {
      expect taken is none and tried == night and tried_with == spent
    }

    if night.round.verdict() is none {
      choice = rng.choice(night.round.position.choices()) else panic("no legal move")
      history.push((copy night, choice.move))
      expect night.round.play(choice.move) is not none
    } else {
      spent.rounds.push(night.round_number())
      night.start_next_round()
      history.clear()
    }
  }
}
