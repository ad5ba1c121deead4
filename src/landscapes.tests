// Made-up terrain for tests.
import ./grid { Cell, TileId, tile_side }
import ./terrain { Height, Terrain, Tile }

// `height_cm` takes a cell's x and y.
pub fn tile_of(id: TileId, height_cm: fn(Int, Int) -> Int?) -> Tile {
  :loaded(List.filled_by(tile_side * tile_side, at => {
    height = try height_cm(id.x * tile_side + at % tile_side, id.y * tile_side + at / tile_side)
    some(Height(height))
  }))
}

pub fn first_tile(height_cm: fn(Int, Int) -> Int?) -> Terrain {
  id = TileId { x: 0, y: 0 }
  Terrain { tiles: Map.of_pairs([(id, tile_of(id, height_cm))]) }
}
