// The move that you're thinking about.
import ./desk/drafts { Tool, draft_for, tool_for, turns_for }
import ./blower
import ./game
import ./rules/grid { Room }
import ./rules/position { Move, Position }

pub var tool = Tool.lay(:hairpin)
pub var penciled: Room? = none
var hovered: Room? = none

// How often the penciled tile has been rotated. It's none until a room is pressed with this tool.
var turns: Size? = none

// A move that you've picked from the porter's list. It keeps its position, since another tab may
// move on.
data Pick { move: Move, position: Position }

// It lasts until you change the penciled move.
var last_pick: Pick? = none

// What that was when you last sent a move, in case you take the move back.
var pick_when_sent: Pick? = none

pub live picked = if @last_pick is some(it) and it.position == game.position {
  it.move
} else {
  none
}

pub live room = if game.is_your_turn {
  if @hovered is not none { @hovered } else { @penciled }
} else {
  none
}

live shown_turns = if @room == @penciled { @turns else 0 } else { 0 }

// The page previews this draft and sends this draft, so the two can't differ.
pub live draft = @room.map(it => draft_for(game.position, @tool, it, @shown_turns))
pub live delivery = if @draft is some(:tried(_, lap)) { lap.delivery() } else { none }

pub fn select(chosen: Tool) {
  @tool = chosen
  @turns = none
  forget_a_changed_pick()
}

pub fn hover(over: Room?) { @hovered = over }

// Pressing a room for the second time with the same tool rotates its tile.
pub fn press(pressed: Room) {
  // Out of turn it leaves nothing behind that could become a draft when your turn comes.
  claim if old game.is_your_turn {
    @room == pressed
  } else {
    (@penciled, @hovered, @turns) == old (@penciled, @hovered, @turns)
  }

  pencil(pressed, if @penciled == pressed and @turns is some(turns) { turns + 1 } else { 0 })
}

// Coming to a room by an arrow pencils it in, and never rotates its tile.
pub fn enter(entered: Room) {
  claim if old game.is_your_turn {
    @room == entered
  } else {
    (@penciled, @hovered, @turns) == old (@penciled, @hovered, @turns)
  }

  claim if old @penciled == entered { (@turns else 0) == old (@turns else 0) }

  pencil(entered, if @penciled == entered { @turns else 0 } else { 0 })
}

pub fn rotate() { pencil(@room else return, @shown_turns + 1) }

fn pencil(chosen: Room, quarter_turns: Size) {
  if not game.is_your_turn { return }
  @penciled = chosen
  @turns = quarter_turns
  @hovered = none
  forget_a_changed_pick()
}

// Pencils in one of the porter's moves, and marks it as picked.
pub fn pick(move: Move) {
  claim if old game.is_your_turn {
    (@tool, @penciled, @turns) == drafting(old game.position, move) and @hovered is none
  }

  claim never uses game.play

  pencil_move(move)
  @last_pick = Pick { move, position: game.position }
}

// The pick goes back with the move, and so lasts only if that's the move that was picked.
pub fn take_back() {
  if not game.can_take_back { return }
  move = game.take_back() else return
  @last_pick = @pick_when_sent
  pencil_move(move)
}

// Selects the move's tool, and pencils it in.
fn pencil_move(move: Move) {
  claim if old game.is_your_turn {
    (@tool, @penciled, @turns) == drafting(old game.position, move) and @hovered is none
  }

  claim never uses game.play

  @tool = tool_for(game.position, move)
  pencil(move.room, turns_for(game.position, move))
}

// The tool, room and turns that `turns_for` proves to draft this move.
spec fn drafting(position: Position, move: Move) -> (Tool, Room?, Size?) {
  (tool_for(position, move), move.room, turns_for(position, move))
}

fn forget_a_changed_pick() {
  move = copy @picked else return
  in_pencil = @penciled.map(it => draft_for(game.position, @tool, it, @turns else 0))
  if not (in_pencil is some(:tried(now, _)) and now == move) { @last_pick = none }
}

pub fn erase() {
  @last_pick = none
  @penciled = none
  @hovered = none
}

pub fn send() {
  // It sends the move whose lap is being previewed, and only on your turn.
  spec position = old game.position
  claim before game.play(move) { old @draft == some(:tried(move, position.preview(move))) }
  claim before game.play(_) { old blower.flight is none and position.mover() == :you }
  claim game.play.calls.size <= 1

  if @delivery is none { return }
  some(:tried(move, _)) = copy @draft else return
  @pick_when_sent = @last_pick
  erase()
  game.play(move)
}
