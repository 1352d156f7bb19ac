// Taking back a move. The record of it isn't part of the Night, so the basement can't hear of it.
import json { Json }
import ./night { Night }
import ./position { Move, Player }

// The rounds of one night in which you've taken back a move.
pub type TakeBacks { pub readonly rounds: List<Int> = [] }
  // You never take back two moves in a round.
  // allow(slow-guard): a night has at most five rounds.
  claim every number in @rounds { @rounds.count(it => it == number) <= 1 }

pub TakeBacks is Json

pub fn TakeBacks.new() -> TakeBacks { TakeBacks {} }

pub fn TakeBacks.can_take_back(self, night: Night) -> Bool {
  night.round.is_your_turn()
    and night.round.turns.size >= 2
    and not @rounds.has(night.round_number())
}

// Undoes your last move and its reply, and returns your move. It's none if you can't take it back.
pub fn TakeBacks.take_back(edit self, edit night: Night) -> Move? {
  // It works just on your turn, after a move and its reply, and once in a round that's still on.
  spec round = old night.round
  spec number = (old night).earlier_winners.size + 1
  spec is_your_turn = round.verdict() is none and round.position.laps % 2 == 0
  claim if is_your_turn and round.turns.size >= 2 and not (old @rounds).has(number) {
    result is some(move)
      and (night, move) == rewind(old night)
      and @rounds == old @rounds + [number]
  } else {
    result is none and identical(night, old night) and identical(self, old self)
  }

  // It never changes the score, or the deals to come.
  claim night.seed == old night.seed and night.earlier_winners == old night.earlier_winners

  if not @can_take_back(night) { return none }
  @rounds.push(night.round_number())
  (earlier, move) = rewind(night)
  night = earlier
  move
}

// The round is played again without its last two moves, so nothing of them can be left behind.
fn rewind(night: Night) -> (Night, Move) {
  require night.round.turns.size >= 2

  moves = night.round.moves()
  kept = moves.size - 2
  earlier = Night.replay(night.seed, night.earlier_winners, moves[..kept])
  (earlier else panic("these moves have been played before"), moves[kept])
}

// The basement forgets. Wherever legal moves have led, a move and a reply that are taken back leave
// the very night that was there before, which is all that its moves and slips come from.
pub proof fn rewinding_leaves_no_trace(
  seed: u32,
  winners: List<Player>,
  so_far: List<Move>,
  move: Move,
  reply: Move,
) {
  claim if Night.replay(seed, winners, so_far) is some(before)
      and before.round.after(move) is some(sent)
      and sent.after(reply) is some(round) {
    rewind(Night { ..before, round }) == (before, move)
  }

  before = Night.replay(seed, winners, so_far) else return
  sent = before.round.after(move) else return
  round = sent.after(reply) else return
  prove round.moves()[..so_far.size] == so_far
}
