// The move that you're thinking about.
import ./desk/drafts { Tool, draft_for, tool_for, turns_for }
import ./blower
import ./game
import ./rules/grid { Room }
import ./rules/position { Move, Position }

pub var tool = Tool.lay(:hairpin)
pub var penciled: Room? = none
var hovered: Room? = none

// How often the penciled tile has been rotated. It's none until a room is pressed with this tool.
var turns: Size? = none

// The porter's move, until you change it. It keeps its position, since another tab may move on.
data Suggestion { move: Move, position: Position }

var suggestion: Suggestion? = none

// What it was when you last sent a move, in case you take that back.
var suggestion_when_sent: Suggestion? = none

pub live suggested = if @suggestion is some(it) and it.position == game.position {
  it.move
} else {
  none
}

pub live room = if game.is_your_turn {
  if @hovered is not none { @hovered } else { @penciled }
} else {
  none
}

live shown_turns = if @room == @penciled { @turns else 0 } else { 0 }

// The page previews this draft and sends this draft, so the two can't differ.
pub live draft = @room.map(it => draft_for(game.position, @tool, it, @shown_turns))
pub live delivery = if @draft is some(:tried(_, lap)) { lap.delivery() } else { none }

pub fn pick(chosen: Tool) {
  @tool = chosen
  @turns = none
  forget_a_changed_suggestion()
}

pub fn hover(over: Room?) { @hovered = over }

// Pressing a room for the second time with the same tool rotates its tile.
pub fn press(pressed: Room) {
  // Out of turn it leaves nothing behind that could become a draft when your turn comes.
  claim if old game.is_your_turn {
    @room == pressed
  } else {
    (@penciled, @hovered, @turns) == old (@penciled, @hovered, @turns)
  }

  pencil(pressed, if @penciled == pressed and @turns is some(turns) { turns + 1 } else { 0 })
}

// Coming to a room by an arrow pencils it in, and never rotates its tile.
pub fn enter(entered: Room) {
  claim if old game.is_your_turn {
    @room == entered
  } else {
    (@penciled, @hovered, @turns) == old (@penciled, @hovered, @turns)
  }

  claim if old @penciled == entered { (@turns else 0) == old (@turns else 0) }

  pencil(entered, if @penciled == entered { @turns else 0 } else { 0 })
}

pub fn rotate() { pencil(@room else return, @shown_turns + 1) }

fn pencil(chosen: Room, quarter_turns: Size) {
  if not game.is_your_turn { return }
  @penciled = chosen
  @turns = quarter_turns
  @hovered = none
  forget_a_changed_suggestion()
}

// Selects the move's tool, and pencils it in.
pub fn suggest(move: Move) {
  // It leaves just the tool, room and turns that `turns_for` proves to draft this move.
  spec position = old game.position
  claim if old game.is_your_turn {
    @tool == tool_for(position, move)
      and @penciled == move.room
      and @hovered is none
      and @turns == turns_for(position, move)
  }

  claim never uses game.play

  now = copy game.position
  pencil(move.room, turns_for(now, move))
  @tool = tool_for(now, move)
  @suggestion = Suggestion { move, position: now }
}

pub fn take_back() {
  if not game.can_take_back { return }
  suggest(game.take_back() else return)

  // It only counts as the porter's move if it did when you sent it.
  @suggestion = @suggestion_when_sent
  forget_a_changed_suggestion()
}

fn forget_a_changed_suggestion() {
  move = copy @suggested else return
  in_pencil = @penciled.map(it => draft_for(game.position, @tool, it, @turns else 0))
  if not (in_pencil is some(:tried(now, _)) and now == move) { @suggestion = none }
}

pub fn erase() {
  @suggestion = none
  @penciled = none
  @hovered = none
}

pub fn send() {
  // It sends the move whose lap is being previewed, and only on your turn.
  spec position = old game.position
  claim before game.play(move) { old @draft == some(:tried(move, position.preview(move))) }
  claim before game.play(_) { old blower.flight is none and position.mover() == :you }
  claim game.play.calls.size <= 1

  if @delivery is none { return }
  some(:tried(move, _)) = copy @draft else return
  @suggestion_when_sent = @suggestion
  erase()
  game.play(move)
}
