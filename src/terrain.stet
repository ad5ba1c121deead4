// The tiles of heights that have been fetched so far.
import math { tau }
import ./bulletin { Aspect }
import ./grid { Cell, TileId, tile_side }

// Centimetres above sea level. The range covers all the land on Earth.
pub type Height = i32 where -500_00 <= it <= 9000_00

// A height is none where the tile has no data.
pub type Heights = List<Height?> where it.size == tile_side * tile_side

pub type Tile = loaded(Heights) | missing(reason: Text)

pub data Terrain { tiles: Map<TileId, Tile> = Map() }

// Whether this has every height that the other has.
pub spec fn Terrain.extends(self, other: Terrain) -> Bool {
  every cell: Cell {
    other.height(cell) is none or @height(cell) == other.height(cell)
  }
}

// `fetch` returns a tile for each id, in order.
pub fn Terrain.load(edit self, ids: [TileId], fetch: fn([TileId]) -> List<Tile>) {
  claim if every id in ids { not (old @tiles).has(id) } { @extends(old self) }

  fetched = fetch(ids)
  for at, id in ids { @tiles[id] = fetched[at] }
}

pub fn Terrain.height(self, cell: Cell) -> Height? {
  :loaded(heights) = try @tiles.get(cell.tile()) else return none
  heights[cell.index_in_tile()]
}

// Why this tile, which has been asked for, couldn't be had.
pub fn Terrain.failure(self, id: TileId) -> Text? {
  match @tiles[id] {
    :missing(reason) => reason
    :loaded(_) => none
  }
}

// The steps to a cell's neighbours, clockwise from north, so those at odd positions are diagonal.
const compass: [(Int, Int); 8] = [
  (0, -1),
  (1, -1),
  (1, 0),
  (1, 1),
  (0, 1),
  (-1, 1),
  (-1, 0),
  (-1, -1),
]

pub spec fn are_neighbours(a: Cell, b: Cell) -> Bool {
  a != b and -1 <= a.x - b.x <= 1 and -1 <= a.y - b.y <= 1
}

// Whether `to` is one step from `from`, in this direction.
pub spec fn is_step(from: Cell, to: Cell, direction: Int) -> Bool {
  (east, south) = (to.x - from.x, to.y - from.y)
  match direction {
    0 => east == 0 and south == -1
    1 => east == 1 and south == -1
    2 => east == 1 and south == 0
    3 => east == 1 and south == 1
    4 => east == 0 and south == 1
    5 => east == -1 and south == 1
    6 => east == -1 and south == 0
    7 => east == -1 and south == -1
    else => false
  }
}

pub fn neighbours(cell: Cell) -> [Cell; 8] {
  claim every direction, other in result { is_step(cell, other, direction) }
  claim every other: Cell {
    if are_neighbours(cell, other) { result.has(other) }
  }

  var cells = [cell; 8]
  for at, (east, south) in compass { cells[at] = Cell { x: cell.x + east, y: cell.y + south } }
  cells
}

// How far the ground falls to the east and to the north, in centimetres over eight cells.
data Fall { east: Int, north: Int }

// This is Horn's method. It's none if the cell's own height or a neighbour's is missing.
fn Terrain.fall(self, cell: Cell) -> Fall? {
  if @height(cell) is none { return none }
  var east = 0, north = 0
  for at, neighbour in neighbours(cell) {
    weighted = Int(try @height(neighbour)) * if at % 2 == 0 { 2 } else { 1 }
    east -= weighted * compass[at].0
    north += weighted * compass[at].1
  }

  Fall { east, north }
}

// The direction that the ground faces. It's none if the ground is level, or if its own height or a
// neighbour's is missing.
pub fn Terrain.aspect(self, cell: Cell) -> Aspect? {
  // Unseen ground faces every way, though Horn's method never reads the cell's own height.
  claim if @height(cell) is none { result is none }

  fall = try @fall(cell)
  if fall.east == 0 and fall.north == 0 { return none }
  turns = F64(fall.east).atan2(F64(fall.north)) / tau
  eighths = (turns * 8.0).round().to_int() else panic("an angle is finite")
  Aspect.all[eighths.floor_mod(8)]
}

// How steep the ground is, in whole degrees. It's none at or beside a missing height.
pub fn Terrain.incline(self, cell: Cell) -> Int? {
  fall = try @fall(cell)
  fall_cm = F64(fall.east * fall.east + fall.north * fall.north).sqrt() / 8.0
  cell.degrees(fall_cm)
}
