// The state of the game on this page.
import ./rules/lap { blow }
import ./rules/night { Night }
import ./scene/trail { trails }

pub var night = Night(1)

pub live position = @night.round.position
pub live shown_board = @position.board
pub live shown_lap = blow(@shown_board, @position.sandwich)
pub live shown_trails = trails(@shown_board, @position.sandwich, @shown_lap)
