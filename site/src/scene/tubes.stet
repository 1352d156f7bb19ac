// Pictures of tubes, and of the tiles that hold them.
import vectors { vec2 }
import ../rules/grid { Heading }
import ../rules/tiles { Tile, way_out }
import ./track { through_room }

// All the paths of one Tube run into each other, with no wall between them.
pub view Tube(path: Str) {
  <path class="wall" d={path}/>
  <path class="bore" d={path}/>
}

// A tile is as large as a room, and is drawn round the origin.
pub view TilePicture(tile: Tile) {
  <rect class="plate {tile.kind().name}" x="-48" y="-47" width="96" height="94" rx="7"/>
  for path in tubes_in(tile) { <Tube path={path}/> }
  <g transform="rotate({degrees(tile)})"><Fitting tile={tile}/></g>
}

// The tube that does the work comes last, so that it's drawn over the one that crosses it.
fn tubes_in(tile: Tile) -> List<Text> {
  match tile {
    :hairpin(:level) | :twist(:level) | :in_tray(:level) => [
      runs(tile, [:down]),
      runs(tile, [:right]),
    ]
    :hairpin(_) | :twist(_) | :in_tray(_) => [runs(tile, [:right]), runs(tile, [:down])]
    else => [runs(tile, Heading.all)]
  }
}

fn runs(tile: Tile, ways_in: [Heading]) -> Text {
  var path = ""
  for way_in in ways_in {
    onward = way_out(tile, way_in) else continue
    path += through_room(vec2(0.0, 0.0), tile, way_in, onward).path()
    if tile is :fork(spout) {
      path += through_room(vec2(0.0, 0.0), tile, way_in, spout).path()
    }
  }

  path
}

// Fittings are drawn facing right, and then turned.
fn degrees(tile: Tile) -> Int {
  match tile {
    :fork(heading) | :junction(heading) => Int(heading) * 90 - 90
    :hairpin(:upright) | :twist(:upright) | :in_tray(:upright) => 90
    else => 0
  }
}

view Fitting(tile: Tile) {
  match tile.kind() {
    :hairpin => <path class="mark" d="M-30 36V22m-5 5 5-5 5 5M30 22v14m-5-5 5 5 5-5"/>
    :fork => {
      <path class="mark" d="M-29 26V-24M-35-24v12a6 6 0 0 0 12 0v-12"/>
      <Chevrons/>
    }
    :junction => {
      <circle class="drum" r="25"/>
      <Chevrons/>
    }
    :twist => {
      <rect class="sleeve" x="-24" y="-22" width="48" height="44" rx="7"/>
      <path class="stripes" d="M-18 19-10-19M-4 19 4-19M10 19 18-19"/>
      <path class="bore" d="M-26 0h52"/>
    }
    :in_tray => {
      <rect class="tray" x="-30" y="-27" width="60" height="54" rx="5"/>
      <path class="bore" d="M-32 0h64"/>
      <text y="-15">"PENDING"</text>
      <text y="22">"• • •"</text>
    }
    :bend => {}
  }
}

view Chevrons() { <path class="mark" d="M29-31l6 6-6 6M29 19l6 6-6 6"/> }
