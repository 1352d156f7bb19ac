import random

test "all night, a save brings back exactly the night that was saved" {
  set_time_limit(120s)
  seed = u32(each(0, 1, 3489, 4_294_967_295))
  var night = Night(seed), rng = random.new(seed)
  while night.champion() is none {
    if night.round.verdict() is none {
      choice = rng.choice(night.round.position.choices()) else panic("no legal move")
      expect night.round.play(choice.move) is not none
    } else {
      night.start_next_round()
    }

    expect json.decode<Diary>(json.encode(Diary.of_night(night, nothing_spent))).replay() == night
  }
}
