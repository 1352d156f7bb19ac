// The keyboard.
import widgets/shortcuts { Command }
import ./desk/drafts { Tool }
import ./desk/porter
import ./blower
import ./focus { focused_id }
import ./game
import ./rules/grid { Heading, Room, inlet, offices }
import ./workbench

pub type Request = select(Tool) | step(Heading) | rotate | send | erase | skip | ring | take_back

pub const commands: List<Command<Request>> = [
  Command { id: :select(:lay(:hairpin)), label: "Hairpin", keys: "1" },
  Command { id: :select(:lay(:fork)), label: "Fork", keys: "2" },
  Command { id: :select(:lay(:junction)), label: "Junction", keys: "3" },
  Command { id: :select(:lay(:bend)), label: "Bend", keys: "4" },
  Command { id: :select(:lay(:twist)), label: "Twist", keys: "5" },
  Command { id: :select(:lay(:in_tray)), label: "In-tray", keys: "6" },
  Command { id: :select(:wrench), label: "Wrench", keys: "7" },
  Command { id: :step(:up), label: "Room above", keys: "up" },
  Command { id: :step(:down), label: "Room below", keys: "down" },
  Command { id: :step(:left), label: "Room to the left", keys: "left" },
  Command { id: :step(:right), label: "Room to the right", keys: "right" },
  Command { id: :rotate, label: "Rotate", keys: "r" },
  Command { id: :send, label: "Send it", keys: "s" },
  Command { id: :skip, label: "Skip the lap", keys: "f" },
  Command { id: :ring, label: "Ring the porter", keys: "p" },
  Command { id: :take_back, label: "Take it back", keys: "u" },
  Command { id: :erase, label: "Put the tile back", keys: "escape" },
]

var listener = shortcuts.Listener()

pub fn press(event: KeyEvent) {
  request = @listener.press(event, commands) else return
  match request {
    :select(tool) => workbench.select(tool)
    :step(heading) => step(heading)
    :rotate => workbench.rotate()
    :send => workbench.send()
    :erase => workbench.erase()
    :skip => blower.land()
    :ring => porter.ring()
    :take_back => workbench.take_back()
  }
}

fn step(heading: Heading) {
  // An arrow never sends a move. It drafts only by entering a room, which does nothing out of turn.
  claim never uses game.play
  claim never uses workbench.hover
  claim never uses workbench.pencil except [workbench.enter]

  start = if workbench.room is not none { workbench.room } else { focused_room() }
  room = start?.next(heading) else inlet
  if not room.is_office() { return }
  workbench.enter(room)
  Window.focus(id_of(room))
}

fn focused_room() -> Room? {
  id = try focused_id(among: ".rooms button")
  offices.first_where(room => id_of(room) == id)
}

fn id_of(room: Room) -> Text { "room-{room.number()}" }
