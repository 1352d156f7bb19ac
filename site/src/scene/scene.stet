// The whole picture, from back to front.
import ../game
import ../rules/grid { floor_count }
import ./building { Basement, Blower, Building }
import ./plumbing { Plumbing, Sandwich, Strands }

pub view Scene() {
  dark_floors = game.position.dark_floors()

  <div class="scene">
    <svg viewBox="-30 -85 730 810" role="img" aria-label="The office block and its tubes">
      <Building/>
      <Basement watchers={dark_floors + 1} is_thinking={game.position.mover() == :basement}/>
      <Plumbing board={game.shown_board} lap={game.shown_lap}/>
      for row in 0..floor_count {
        <rect
          class="darkness"
          class.fallen={row < dark_floors}
          x="100"
          y={row * 100}
          width="500"
          height="100"
        />
      }

      <Strands trails={game.shown_trails}/>
      <Sandwich layers={game.shown_trails.map(trail => trail.at(0.0))}/>
      <Blower is_blowing={false}/>
    </svg>
  </div>
}
