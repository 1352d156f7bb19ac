// A night is a match, which goes to the first player to take three rounds.
import random
import ./board { Board }
import ./position { Move, Player, Position }
import ./round { Round, is_fair_order }
import ./sandwich { Stack, is_whole, menu }

pub const rounds_to_win = 3

// The tubes that each round starts with.
const plans = [
  "/h/..\n7D..7\n.v../\n.7.7.",
  "..7t7\n/..D/\n7..v.\n./h/.",
  "..7D7\n/../H\n7.v./\n..7t7",
  "./L..\n.7.7.\n..HI.\n..v/.",
  "/D/..\nR.7..\nI7.7.\n7.v/.",
]

// `earlier_winners` has who took each round before this one.
pub data Night { seed: u32, earlier_winners: List<Player>, round: Round }

pub fn Night.new(seed: u32) -> Night {
  claim result.round.is_fair_deal()

  Night { seed, earlier_winners: [], round: deal(seed, 1) }
}

// The start of the round that follows these, or none if they've decided the night.
pub fn Night.after_rounds(seed: u32, winners: [Player]) -> Night? {
  claim if result is some(night) {
    night.round.is_fair_deal() and night.earlier_winners == winners
  }

  if Player.all.any(player => winners.count(winner => winner == player) >= rounds_to_win) {
    return none
  }

  Night { seed, earlier_winners: winners, round: deal(seed, winners.size + 1) }
}

// The night that these moves lead to, in the round that follows these winners. It's none if no
// night could have gone that way.
pub fn Night.replay(seed: u32, winners: [Player], moves: [Move]) -> Night? {
  claim if result is some(it) {
    it.seed == seed and it.earlier_winners == winners and it.round.moves() == moves
  }

  var night = try Night.after_rounds(seed, winners)
  for move in moves { _ = try night.round.play(move) }
  night
}

fn deal(seed: u32, number: Int) -> Round {
  claim result.is_fair_deal()

  var rng = random.stream(seed, number)
  position = Position(Board(plans[number - 1]), menu[rng.below(menu.size)])
  orders = rng.sample(fair_orders(position), 2)
  Round { position, your_order: orders[0], basement_order: orders[1] }
}

fn fair_orders(start: Position) -> List<Stack> {
  proved require start.laps == 0
  claim every order in result { is_fair_order(order, start) }
  claim result.all_distinct(order => order)

  too_easy = start.within_reach() + [start.sandwich]
  prove menu.all_distinct(order => order)
  prove every order in menu { is_whole(order) }
  prove every order in menu {
    if start.can_make(order) { too_easy.has(order) }
  }

  menu.filter(order => not too_easy.has(order))
}

pub fn Night.round_number(self) -> Int { @earlier_winners.size + 1 }

pub fn Night.score(self, player: Player) -> Int {
  // Each round counts once, for whoever took it.
  spec took_this_one =
    @round.verdict() == some(:served(player)) or @round.verdict() == some(:on_crumbs(player))
  claim result == @earlier_winners.count_of(player) + Int(took_this_one)

  @earlier_winners.count(winner => winner == player) + Int(@round.verdict()?.winner() == player)
}

pub fn Night.champion(self) -> Player? {
  // Three rounds take the night.
  claim if result is some(player) {
    @score(player) >= 3
  } else {
    @score(:you) < 3 and @score(:basement) < 3
  }

  Player.all.first_where(player => @score(player) >= rounds_to_win)
}

// Does nothing if this round isn't over, or the night is.
pub fn Night.start_next_round(edit self) {
  claim if (old @round).verdict() is some(verdict) and old @champion() is none {
    @round.is_fair_deal() and @earlier_winners == old @earlier_winners + [verdict.winner()]
  } else {
    identical(self, old self)
  }

  verdict = @round.verdict() else return
  if @champion() is not none { return }
  @earlier_winners.push(verdict.winner())
  @round = deal(@seed, @round_number())
}
