// The tiles to choose from, and the button that works the blower.
import icons { Icon }
import ../blower
import ../game
import ../rules/tiles { Kind }
import ../scene/tubes { TilePicture }
import ../workbench
import ./drafts { Tool, name_of }
import ./late_click { SkipButton }
import ./outcome { Onward }

live purpose = match workbench.tool {
  :lay(kind) => kind.purpose
  :wrench => "Rotates a tile, even in the dark."
}

fn status() -> Text {
  if blower.flight is some(flight) {
    who = if game.position.mover() == :you { "You" } else { "The basement" }
    verb = if game.position.is_rotation(flight.move) { "rotated" } else { "laid" }
    what = "the {name_of(flight.move.tile)} in room {flight.move.room.number()}"
    return "{who} {verb} {what}. The blower sighs."
  }

  if game.verdict is not none { return "The round is over." }
  if game.is_basement_thinking { return "Something downstairs is thinking." }
  workbench.draft?.explain(game.position)
    else "Your move. Pick a tile, and then a room on the sandwich's route."
}

pub view Tray() {
  <section class="tray" aria-label="Your move">
    <div class="tools" role="group" aria-label="Tiles">
      for kind in Kind.all {
        <ToolButton tool={:lay(kind)} title={kind.title}>
          <svg viewBox="-50 -50 100 100" aria-hidden="true"><TilePicture tile={kind.sample}/></svg>
        </ToolButton>
      }

      <ToolButton tool={:wrench} title="Wrench">
        <span class="wrench"><Icon name={icons.wrench}/></span>
      </ToolButton>
    </div>
    <p class="purpose">
      if workbench.delivery is not none and workbench.room != workbench.penciled {
        "Click the room to pencil it in."
      } else {
        "{@purpose}"
      }
    </p>
    <p
      class="report"
      class.refused={workbench.draft is not none and workbench.delivery is none}
      role="status"
    >
      {status()}
    </p>

    if late_click.is_dialog_dismissed { <Onward/> } else { <Levers/> }
  </section>
}

view ToolButton(tool: Tool, title: Str, children: view()) {
  <button
    class="plain tool"
    aria-label={title}
    aria-pressed={workbench.tool == tool}
    on.click={workbench.select(tool)}
  >
    children()
    {title}
  </button>
}

view Levers() {
  <div class="levers">
    <button
      class="lever"
      disabled={workbench.draft is not some(:tried(_, _))}
      on.click={workbench.rotate()}
    >
      <Icon name={icons.rotate_cw}/>"Rotate"
    </button>
    <button class="primary" disabled={workbench.delivery is none} on.click={workbench.send()}>
      <Icon name={icons.wind}/>"Send it"
    </button>
    <SkipButton class="lever"/>
  </div>
}
