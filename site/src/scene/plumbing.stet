// The tubes as they run through the building, with the strands that show where each layer goes.
import ../rules/board { Board }
import ../rules/grid { home, offices }
import ../rules/lap { Lap }
import ./fillings { Slice, layer_gap }
import ./track { middle_of, path_through, through_room }
import ./trail { Sighting, Trail, basement_desk, fixed_tubes, resting_place, your_desk }
import ./tubes { TilePicture, Tube }

const return_pipe = "M50 30V420q0 30 30 30H320q30 0 30 30v20M650 30V420q0 30-30 30H380q-30 0-30 30"
const fixed_path = return_pipe + fixed_tubes.map(tube => tube.path()).join("")

pub view Plumbing(board: Board, lap: Lap) {
  route = route_of(board, lap)

  <Tube path={fixed_path + route}/>
  <path class="cap" d="M36 28h28M636 28h28"/>
  for room in offices key room.number() {
    tile = board.at(room) else continue
    middle = middle_of(room)
    <g class="laid" transform="translate({middle.x} {middle.y})">
      <TilePicture tile={tile}/>
      <text class="door" x="-44" y="-34">"{room.number()}"</text>
    </g>
  }

  <path class="route" d={route}/>
  for room in offices + [home.next(:up)] key room.number() {
    if board.at(room) is not some(:junction(_)) or not lap.visits(room) { continue }
    <circle class="drum" cx={middle_of(room).x} cy={middle_of(room).y} r="25"/>
  }
}

fn route_of(board: Board, lap: Lap) -> Text {
  var path = ""
  for leg in lap.legs {
    room = leg.entering.room
    (way_in, way_out) = (leg.entering.heading, leg.leaving.heading)
    path += through_room(middle_of(room), board.at(room), way_in, way_out).path()
  }

  path
}

pub view Strands(trails: [Trail]) {
  for trail in trails {
    <path class="strand {trail.filling.name}" d={path_through(trail.strand())}/>
  }

  for index, hatch in [your_desk, basement_desk, resting_place] key index {
    <rect class="hatch" x={hatch.x - 39.0} y={hatch.y - 35.0} width="78" height="66" rx="18"/>
  }
}

pub view Sandwich(layers: [Sighting]) {
  for layer in layers.sorted_by(it => it.lane) {
    y = layer.point.y - layer.lane * layer_gap - 2.0
    <g
      class="layer"
      data-filling={layer.filling}
      transform="translate({layer.point.x.to_fixed(1)} {y.to_fixed(1)})"
    >
      <Slice filling={layer.filling}/>
    </g>
  }
}
