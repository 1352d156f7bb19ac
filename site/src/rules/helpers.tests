import ./board { Board }
import ./grid { Room }
import ./position { Move, Position }
import ./sandwich { Filling, Stack }
import ./tiles { Tile }

// Reads a stack from the top down, as in "pickle on toast".
pub fn stack(words: Str) -> Stack {
  words.words().list().filter_map(word => Filling.from_name(word)).reversed()
}

pub fn move(number: Int, tile: Tile) -> Move { Move { room: Room.numbered(number), tile } }

// The floors of the plan are separated by spaces.
pub fn position_of(plan: Str) -> Position {
  Position(Board(plan.replace(" ", "\n")), stack("pickle on tomato on cheese on toast"))
}
