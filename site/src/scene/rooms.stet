// A button over each office.
import ../desk/drafts { describe_tile }
import ../blower
import ../game
import ../rules/grid { Room, inlet, offices }
import ../workbench

pub view Rooms() {
  <div class="rooms" role="group" aria-label="Rooms" on.pointerleave={workbench.hover(none)}>
    for room in offices key room.number() { <RoomButton room={room}/> }
  </div>
}

view RoomButton(room: Room) {
  is_drafted = workbench.room == room
  warm_room = if blower.flight is some(flight) { flight.move.room } else { game.position.warm_room }

  <button
    id="room-{room.number()}"
    class="plain"
    tabindex={if room == (workbench.penciled else inlet) { 0 } else { -1 }}
    class.drafted={is_drafted}
    class.refused={is_drafted and workbench.delivery is none}
    class.warm={warm_room == room}
    aria-label="Room {room.number()}"
    aria-description={describe_tile(game.board.at(room))}
    aria-pressed={workbench.penciled == room}
    aria-disabled={not game.is_your_turn}
    on.pointerenter={if not event.touch { workbench.hover(room) }}
    on.click={workbench.press(room)}
  ></button>
}
