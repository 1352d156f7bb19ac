// Taking back a move. The record of it isn't part of the Night, so the basement can't hear of it.
import json { Json }
import ./diary { Diary }
import ./night { Night }
import ./position { Move }

// The rounds of one night in which you've taken back a move.
pub type TakeBacks { pub readonly rounds: List<Int> = [] }
  // You never take back two moves in a round.
  // allow(slow-guard): a night has at most five rounds.
  claim @rounds.all_distinct(number => number)

pub TakeBacks is Json

pub fn TakeBacks.new() -> TakeBacks { TakeBacks {} }

pub fn TakeBacks.can_take_back(self, night: Night) -> Bool {
  night.round.verdict() is none
    and night.round.position.mover() == :you
    and night.round.turns.size >= 2
    and not @rounds.has(night.round_number())
}

// Undoes your last move and its reply, and returns your move. It's none if you can't take it back.
pub fn TakeBacks.take_back(edit self, edit night: Night) -> Move? {
  if not @can_take_back(night) { return none }
  @rounds.push(night.round_number())

  // The round is played again without them, so nothing of them can be left behind.
  var diary = Diary.of_night(night)
  move = copy diary.moves[diary.moves.size - 2]
  diary.moves.truncate(diary.moves.size - 2)
  night = diary.replay() else panic("these moves have been played before")
  move
}
