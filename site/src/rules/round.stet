// One round: the two secret orders, the turns so far, and who has won.
import ./lap { Lap }
import ./position { Move, Player, Position, last_lap }
import ./sandwich { Stack, crumbs_for, is_whole, layers_in_place }

// What anyone watching could tell about a turn. The mover had let the sandwiches in `seen` go by,
// and made one out of all those that were on offer.
pub data Turn { mover: Player, move: Move, seen: List<Stack>, made: Stack, on_offer: List<Stack> }

pub type Verdict = served(Player) | on_crumbs(Player)

pub data Round {
  position: Position,
  your_order: Stack,
  basement_order: Stack,
  turns: List<Turn> = [],
}

pub fn Verdict.winner(self) -> Player {
  match self {
    :served(player) | :on_crumbs(player) => player
  }
}

pub fn Round.order_of(self, player: Player) -> read Stack {
  if player == :you { @your_order } else { @basement_order }
}

// Nobody has moved, the two orders differ, and neither is the sandwich or one move away from it.
pub spec fn Round.is_fair_deal(self) -> Bool {
  @turns.is_empty()
    and @position.laps == 0
    and @your_order != @basement_order
    and is_fair_order(@your_order, @position)
    and is_fair_order(@basement_order, @position)
}

pub spec fn is_fair_order(order: Stack, start: Position) -> Bool {
  is_whole(order) and order != start.sandwich and not start.can_make(order)
}

pub fn Round.moves(self) -> List<Move> { @turns.map(turn => turn.move) }

pub fn Round.turns_by(self, player: Player) -> List<Turn> {
  @turns.filter(turn => turn.mover == player)
}

// Only a player's own laps earn them crumbs, by their own order, and only for a new sandwich.
pub fn Round.crumbs(self, player: Player) -> Int {
  spec order = if player == :you { @your_order } else { @basement_order }
  claim result == @turns.sum(turn => if turn.mover == player and not turn.seen.has(turn.made) {
    layers_in_place(turn.made, order)
  } else {
    0
  })

  @turns_by(player).sum(turn => crumbs_for(turn.made, @order_of(player), turn.seen))
}

pub fn Round.verdict(self) -> Verdict? {
  // You're served when the sandwich is exactly your order, whoever's move made it.
  claim (result == some(:served(:you))) == (@position.sandwich == @your_order)
  claim if result == some(:served(:basement)) { @position.sandwich == @basement_order }
  claim if @position.sandwich == @basement_order or @position.laps >= 12 { result is not none }
  claim if result is some(:on_crumbs(_)) {
    @position.laps >= 12 and @position.sandwich != @basement_order
  }

  // The most crumbs take the round, and a tie is yours.
  claim if result is some(:on_crumbs(winner)) {
    (winner == :basement) == (@crumbs(:basement) > @crumbs(:you))
  }

  if @position.sandwich == @your_order { return :served(:you) }
  if @position.sandwich == @basement_order { return :served(:basement) }
  if @position.laps < last_lap { return none }
  :on_crumbs(if @crumbs(:you) >= @crumbs(:basement) { :you } else { :basement })
}

// Whether the round is still on, and the next move is yours.
pub fn Round.is_your_turn(self) -> Bool { @verdict() is none and @position.mover() == :you }

// Makes a move, and returns the lap that follows it. It's none if the move is refused.
pub fn Round.play(edit self, move: Move) -> Lap? {
  claim (result is not none) == (old @verdict() is none and (old @position).after(move) is not none)
  claim if result is none { identical(self, old self) }
  claim @your_order == old @your_order and @basement_order == old @basement_order

  // The preview comes true, in every leg of its route and in the sandwich that it leaves.
  claim if result is some(lap) {
    lap == (old @position).preview(move) and lap.ending == :home(@position.sandwich)
  }

  // The move leaves the position that it should, and one more turn, which is a true record of it.
  spec start = old @position
  claim if result is not none {
    start.after(move) == @position
      and @turns.last() is some(turn)
      and @turns == old @turns + [turn]
      and (turn.mover == :you) == (start.laps % 2 == 0)
      and turn.move == move
      and turn.seen == start.seen
      and turn.made == @position.sandwich
      and turn.on_offer == start.within_reach()
  }

  if @verdict() is not none { return none }
  next = try @position.after(move)
  before = replace(edit @position, next)
  @turns.push(Turn {
    mover: before.mover(),
    move,
    seen: before.seen,
    made: @position.sandwich,
    on_offer: before.within_reach(),
  })

  before.preview(move)
}

// The round as `play` would leave it, for the claims that follow a round from move to move.
pub fn Round.after(self, move: Move) -> Round? {
  var round = self
  _ = try round.play(move)
  round
}

// Until somebody is served, neither order has any say in the position that a move leaves, or in the
// turn that's recorded.
pub proof fn play_ignores_the_orders(round: Round, other: Round, move: Move) {
  require other.position == round.position and other.turns == round.turns
  claim if round.after(move) is some(next) and other.after(move) is some(other_next) {
    other_next.position == next.position and other_next.turns == next.turns
  }
}
