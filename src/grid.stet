// The terrain server's grid: Web Mercator at zoom 14, with 64 by 64 cells in a tile. Cells are
// square on the ground, and about 24 m wide in the Alberta Rockies.
import json
import math { pi, tau }

pub const zoom = 14
pub const tile_side = 64
const cells_around_world = F64(tile_side << zoom)
const equator_metres = 40_075_016.686
const max_latitude = 85.0  // The projection ends here.

pub data Position { longitude: F64, latitude: F64 }

// Reads a GeoJSON position, and ignores any height.
pub fn read_position(node: json.Node) -> Position {
  longitude = node.item(0).float()
  latitude = node.item(1).float()
  if not (longitude.abs() <= 180.0 and latitude.abs() <= max_latitude) {
    fail node.error("must be a longitude from -180 to 180, and then a latitude from -85 to 85")
  }

  Position { longitude, latitude }
}

// x grows to the east, and y to the south.
pub data Cell { x: Int, y: Int }
pub data TileId { x: Int, y: Int }

// A place on the grid, measured in cells.
pub data Point { x: F64, y: F64 }

pub fn Position.point(self) -> Point {
  Point {
    x: (@longitude / 360.0 + 0.5) * cells_around_world,
    y: (0.5 - @latitude.to_radians().tan().asinh() / tau) * cells_around_world,
  }
}

pub fn Point.cell(self) -> Cell {
  x = @x.floor().to_int() else panic("a point comes from a position that was checked")
  y = @y.floor().to_int() else panic("a point comes from a position that was checked")
  Cell { x, y }
}

fn northing(y: F64) -> F64 { pi - tau * y / cells_around_world }

// The width of a cell on the ground, at this y.
pub fn cell_metres(y: F64) -> F64 { equator_metres / cells_around_world / northing(y).cosh() }

pub fn longitude_of(x: Int) -> F64 { ((F64(x) + 0.5) / cells_around_world - 0.5) * 360.0 }

// The world has 1,048,576 columns, and the widest reach adds some 30,000 on each side.
pub spec fn is_column(x: Int) -> Bool { -1_000_000 <= x <= 2_000_000 }

pub proof fn longitude_grows(west: Int, east: Int) {
  require is_column(west), is_column(east), west <= east
  claim longitude_of(west) <= longitude_of(east)
}

// The longitude and latitude of the cell's centre.
pub fn Cell.longitude(self) -> F64 { longitude_of(@x) }
pub fn Cell.latitude(self) -> F64 { northing(F64(@y) + 0.5).sinh().atan().to_degrees() }

// The cell's width in metres, across its centre.
pub fn Cell.width(self) -> F64 { cell_metres(F64(@y) + 0.5) }

// The distance on the map between two cells' centres, in cells.
pub fn Cell.widths_from(self, other: Cell) -> F64 {
  (east, south) = (@x - other.x, @y - other.y)
  F64(east * east + south * south).sqrt()
}

// The angle of a line that rises this much in each of this cell's widths, in whole degrees.
pub fn Cell.degrees(self, rise_cm: F64) -> Int {
  rounded((rise_cm / 100.0 / @width()).atan().to_degrees())
}

// Halves go up.
pub fn rounded(number: F64) -> Int {
  (number + 0.5).floor().to_int() else panic("an angle or a distance on Earth is finite")
}

pub fn Cell.tile(self) -> TileId {
  TileId { x: @x.floor_div(tile_side), y: @y.floor_div(tile_side) }
}

// A tile's cells are in rows from north to south, and each row runs from west to east.
pub fn Cell.index_in_tile(self) -> Int {
  claim 0 <= result < 64 * 64
  claim @x == @tile().x * 64 + result % 64 and @y == @tile().y * 64 + result / 64

  @y.floor_mod(tile_side) * tile_side + @x.floor_mod(tile_side)
}

// A rectangle of cells, including its edges.
pub data Window { west: Int, east: Int, north: Int, south: Int }

pub fn Window.of(cell: Cell) -> Window {
  Window { west: cell.x, east: cell.x, north: cell.y, south: cell.y }
}

// The window that reaches this far beyond the cells on each side.
pub fn Window.around(cells: [Cell], metres: Int) -> Window {
  require not cells.is_empty()
  claim every cell in cells { result.has(cell) }

  margin = (F64(metres) / cell_metres(F64(cells[0].y))).ceil().to_int(0, Int.max_value())
    else panic("a cell has a width")
  var tight = Window.of(cells[0])
  for cell in cells {
    tight.west = min(tight.west, cell.x)
    tight.east = max(tight.east, cell.x)
    tight.north = min(tight.north, cell.y)
    tight.south = max(tight.south, cell.y)
  }

  Window {
    west: tight.west - margin,
    east: tight.east + margin,
    north: tight.north - margin,
    south: tight.south + margin,
  }
}

pub fn Window.has(self, cell: Cell) -> Bool {
  @west <= cell.x <= @east and @north <= cell.y <= @south
}

// The part of this window that's in the other.
pub fn Window.within(self, other: Window) -> Window {
  Window {
    west: max(@west, other.west),
    east: min(@east, other.east),
    north: max(@north, other.north),
    south: min(@south, other.south),
  }
}
