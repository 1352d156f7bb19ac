import ./grid { home, inlet }

const bare = ".....\n.....\n.....\n....."

test "a plan is read from the top floor down" {
  board = Board("H....\n.....\n.....\n....R")
  expect board.at(Room.numbered(401)) == some(:hairpin(:upright))
  expect board.at(Room.numbered(105)) == some(:fork(:right))
  expect board.at(Room.numbered(303)) is none
}

test "a tile goes in its own room and no other" (tile: Tile) {
  room = Room.numbered(204)
  board = Board(bare).with_tile(room, tile)
  expect board.at(room) == some(tile)
  expect grid.offices.count(office => board.at(office) is not none) == 1
}

test "four quarter turns bring a tile back, and none changes its kind" (tile: Tile) {
  expect tile.rotated() != tile and tile.rotated().rotated().rotated().rotated() == tile
  expect tile.kind().sample.rotations().has(tile)
}

test "a fork's tubes lead both ways, and never backward" {
  board = Board("..R..\n.....\n.....\n.....")
  expect board.leads_to(Door { room: inlet, heading: :down }, Room.numbered(405))
  expect board.leads_to(Door { room: inlet, heading: :down }, home)
  expect not board.leads_to(Door { room: inlet, heading: :down }, Room.numbered(402))
  expect not board.leads_to(Door { room: Room.numbered(303), heading: :down }, inlet)
}
