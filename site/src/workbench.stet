// The move that you're thinking about.
import ./desk/drafts { Tool, draft_for }
import ./game
import ./rules/grid { Room }

pub var tool = Tool.lay(:hairpin)
pub var penciled: Room? = none
var turns: Size = 0
var hovered: Room? = none

pub live room = if game.is_your_turn {
  if @hovered is not none { @hovered } else { @penciled }
} else {
  none
}

// The page previews this draft and sends this draft, so the two can't differ.
pub live draft =
  @room.map(it => draft_for(game.position, @tool, it, if it == @penciled { @turns } else { 0 }))

pub live delivery = if @draft is some(:tried(_, lap)) { lap.delivery() } else { none }

pub fn pick(chosen: Tool) {
  @tool = chosen
  @turns = 0
}

pub fn hover(over: Room?) { @hovered = over }

// Pressing the penciled room again rotates its tile.
pub fn press(pressed: Room) {
  if not game.is_your_turn { return }
  @turns = if @penciled == pressed { @turns + 1 } else { 0 }
  @penciled = pressed
  @hovered = none
}

pub fn rotate() {
  shown = @room else return
  if @penciled != shown { press(shown) }
  press(shown)
}

pub fn erase() {
  @penciled = none
  @hovered = none
}

pub fn send() {
  if @delivery is none { return }
  some(:tried(move, _)) = copy @draft else return
  erase()
  game.play(move)
}
