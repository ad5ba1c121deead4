// Made-up terrain for tests.
import ./grid { Cell, TileId, tile_side }
import ./terrain { Height, Terrain, Tile }

// `height_cm` takes a cell's x and y.
pub fn tile_of(id: TileId, height_cm: fn(Int, Int) -> Int?) -> Tile {
  :loaded(List.filled_by(tile_side * tile_side, at => {
    height = try height_cm(id.x * tile_side + at % tile_side, id.y * tile_side + at / tile_side)
    some(Height(height))
  }))
}

pub fn first_tile(height_cm: fn(Int, Int) -> Int?) -> Terrain {
  id = TileId { x: 0, y: 0 }
  Terrain { tiles: Map.of_pairs([(id, tile_of(id, height_cm))]) }
}

// A cell's width depends on its latitude, so tests of angles count from a tile near Banff.
pub fn banff(x: Int, y: Int) -> Cell { Cell { x: 2932 * tile_side + x, y: 5471 * tile_side + y } }

pub fn banff_tile(height_cm: fn(Int, Int) -> Int?) -> Terrain {
  tile = tile_of(TileId { x: 0, y: 0 }, height_cm)
  Terrain { tiles: Map.of_pairs([(banff(0, 0).tile(), tile)]) }
}
