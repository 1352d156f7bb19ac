import ./board { Board }
import ./grid { Room }
import ./night { Night }
import ./position { Move, Position }
import ./round { Round }
import ./sandwich { Filling, Stack, crumbs_for }
import ./tiles { Tile }

// Reads a stack from the top down, as in "pickle on toast".
pub fn stack(words: Str) -> Stack {
  words.words().list().filter_map(word => Filling.from_name(word)).reversed()
}

pub fn move(number: Int, tile: Tile) -> Move { Move { room: Room.numbered(number), tile } }

// The floors of the plan are separated by spaces.
pub fn position_of(plan: Str) -> Position {
  Position(Board(plan.replace(" ", "\n")), stack("pickle on tomato on cheese on toast"))
}

// Plays moves that leave the sandwich as it is, and so can't end the round before its last lap.
pub fn idle(edit night: Night, laps: Int) {
  for _ in 0..laps {
    position = copy night.round.position
    choice =
      position.choices().first_where(it => it.made == position.sandwich) else panic("no move")
    expect night.round.play(choice.move) is not none
  }
}

// The move that earns you the most crumbs.
pub fn greedy_move(round: Round) -> Move {
  best = round.position.choices()
    .max_by(choice => crumbs_for(choice.made, round.your_order, round.position.seen))
  (best else panic("no legal move")).move
}
