// The whole picture, from back to front.
import ../blower
import ../game
import ../rules/grid { floor_count }
import ../rules/lap { Mishap, blow }
import ../workbench
import ./building { Basement, Blower, Building }
import ./plumbing { Plumbing, Sandwich, Strands }
import ./rooms { Rooms }
import ./track { middle_of }
import ./trail { at_rest, trails, your_desk }

live board = if workbench.draft is some(:tried(move, _)) {
  game.board.with_tile(move.room, move.tile)
} else {
  game.board
}

// With no move to show, the strands follow the tubes as they are.
live lap = match (blower.flight, workbench.draft) {
  (some(flight), _) => flight.lap
  (_, some(:tried(_, preview))) => preview
  else => blow(game.board, game.position.sandwich)
}

live shown_trails = trails(@board, game.position.sandwich, @lap)

pub view Scene() {
  dark_floors = game.position.dark_floors()

  <div class="scene">
    <svg viewBox="-30 -85 730 810" role="img" aria-label="The office block and its tubes">
      <Building/>
      <Basement watchers={dark_floors + 1} is_thinking={game.is_basement_thinking}/>
      <Plumbing board={@board} lap={@lap}/>
      for row in 0..floor_count {
        <rect
          class="darkness"
          class.fallen={row < dark_floors}
          x="100"
          y={row * 100}
          width="500"
          height="100"
        />
      }

      <Strands trails={@shown_trails}/>
      if @lap.ending is :astray(mishap) { <Splat mishap={mishap}/> }
      if workbench.delivery is some(stack) {
        <g class="foreseen"><Sandwich layers={at_rest(stack, your_desk)}/></g>
      }

      <Lunch/>
      <Blower is_blowing={blower.flight is not none}/>
    </svg>
    <Rooms/>
  </div>
}

// This is a view of its own, since it's all that has to be drawn again in each frame.
view Lunch() {
  layers = if blower.flight is not none {
    @shown_trails.map(trail => trail.at(blower.flight_time))
  } else {
    at_rest(game.position.sandwich, game.last_stop)
  }

  <g class="lunch"><Sandwich layers={layers}/></g>
}

// Marks the doorway at which a piece would come to grief.
view Splat(mishap: Mishap) {
  piece = mishap.piece
  door = middle_of(piece.room).mix(middle_of(piece.room.next(piece.heading.opposite())), 0.5)

  <g class="splat" transform="translate({door.x} {door.y})">
    <circle r="19"/>
    <path d="M-7-7 7 7M7-7-7 7"/>
  </g>
}
