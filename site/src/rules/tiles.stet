// The tube tiles, and where each one sends a piece.
import ./grid { Axis, Heading }

// A bend is two elbows back to back, which turn a piece as a mirror at this slant would.
pub type Slant = rising | falling

// A tile with an Axis works on the pieces that travel along it, and lets the others cross.
pub type Tile =
  | hairpin(Axis)
  | fork(spout: Heading)
  | junction(outlet: Heading)
  | bend(Slant)
  | twist(Axis)
  | in_tray(Axis)

pub table Kind | title: Str | purpose: Str                                   | sample: Tile {
  hairpin      | "Hairpin"  | "Turns a piece over."                          | :hairpin(:level)
  fork         | "Fork"     | "Peels the top layer off to one side."         | :fork(:right)
  junction     | "Junction" | "Piles pieces up, the first in at the bottom." | :junction(:down)
  bend         | "Bend"     | "Sends a piece round a corner."                | :bend(:rising)
  twist        | "Twist"    | "Swaps a piece's top two layers."              | :twist(:level)
  in_tray      | "In-tray"  | "Keeps a piece waiting, so it lands later."    | :in_tray(:level)
}

pub fn Tile.kind(self) -> Kind {
  match self {
    :hairpin(_) => :hairpin
    :fork(_) => :fork
    :junction(_) => :junction
    :bend(_) => :bend
    :twist(_) => :twist
    :in_tray(_) => :in_tray
  }
}

// The same tile, a quarter turn clockwise.
pub fn Tile.rotated(self) -> Tile {
  match self {
    :hairpin(axis) => :hairpin(across(axis))
    :fork(spout) => :fork(spout.clockwise())
    :junction(outlet) => :junction(outlet.clockwise())
    :bend(slant) => :bend(if slant == :rising { :falling } else { :rising })
    :twist(axis) => :twist(across(axis))
    :in_tray(axis) => :in_tray(across(axis))
  }
}

fn across(axis: Axis) -> Axis {
  if axis == :level { :upright } else { :level }
}

// Each way that the tile can lie, beginning with the way that it does.
pub fn Tile.rotations(self) -> List<Tile> {
  var found: List<Tile> = [self], next = @rotated()
  while next != self {
    found.push(next)
    next = next.rotated()
  }

  found
}

// Which way a piece leaves a room, not counting a layer that's peeled off it. It's none if the
// piece runs into a spout or an outlet. A room with no tile has bare ducts, which go straight on.
pub fn way_out(tile: Tile?, heading: Heading) -> Heading? {
  match tile {
    some(:fork(spout)) if heading.axis() == spout.axis() => none
    some(:junction(outlet)) => if heading == outlet.opposite() { none } else { outlet }
    some(:bend(slant)) => bent(slant, heading)
    else => heading
  }
}

table bent(slant: Slant, heading: Heading) -> Heading {
  :rising  | :right => :up
  :rising  | :up    => :right
  :rising  | :left  => :down
  :rising  | :down  => :left
  :falling | :right => :down
  :falling | :down  => :right
  :falling | :left  => :up
  :falling | :up    => :left
}
