// What's saved of a night. It's restored by playing its moves again, so a save that has been
// damaged can't get round the rules.
import json { Json }
import ./calls { Calls }
import ./night { Night }
import ./position { Move, Player }
import ./take_backs { TakeBacks }

pub data Diary {
  seed: u32,
  earlier_winners: List<Player> = [],
  moves: List<Move> = [],
  calls: Calls = Calls(),
  take_backs: TakeBacks = TakeBacks(),
}

pub Diary is Json

// What you've used up in one night. It's saved beside the Night, and is no part of it.
pub data Spent { calls: Calls, take_backs: TakeBacks }

pub const nothing_spent = Spent { calls: Calls(), take_backs: TakeBacks() }

pub fn Diary.of_night(night: Night, spent: Spent) -> Diary {
  Diary {
    seed: night.seed,
    earlier_winners: night.earlier_winners,
    moves: night.round.moves(),
    calls: spent.calls,
    take_backs: spent.take_backs,
  }
}

fn Diary.spent(self) -> Spent { Spent { calls: @calls, take_backs: @take_backs } }

// What this save says that you've spent in the night. That's nothing if it's another night's.
pub fn spent_in(saved: Diary?, night: Night) -> Spent {
  if saved is some(diary) and diary.seed == night.seed { diary.spent() } else { nothing_spent }
}

// It's none if no night could have gone this way.
pub fn Diary.replay(self) -> Night? {
  claim if result is some(it) {
    it.seed == @seed
      and it.earlier_winners == @earlier_winners
      and it.round.turns.map(turn => turn.move) == @moves
  }

  Night.replay(@seed, @earlier_winners, @moves)
}

// Your calls have no say in the night, which is all that the basement's moves and slips come from.
pub proof fn replay_ignores_the_calls(diary: Diary, other_calls: Calls) {
  claim diary.replay() == Diary { ..diary, calls: other_calls }.replay()
}

// Nor does the record of your take-backs.
pub proof fn replay_ignores_the_take_backs(diary: Diary, others: TakeBacks) {
  claim diary.replay() == Diary { ..diary, take_backs: others }.replay()
}

// Whether the only move that it adds to this night is the basement's next.
pub fn Diary.is_only_the_reply_to(self, night: Night) -> Bool {
  night.round.position.mover() == :basement
    and not @moves.is_empty()
    and Diary { ..self, moves: @moves[..@moves.size - 1] } == Diary.of_night(night, @spent())
}
