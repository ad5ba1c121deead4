import random
import ./grid { TileId }
import ./landscapes { tile_of }

// Rough ground of 80 by 80 cells on the corner of four tiles, inside a wall.
const side = 80

fn spot_cell(spot: Int) -> Cell {
  Cell { x: spot % side - side / 2, y: spot / side - side / 2 }
}

fn walled_height(heights: [Int?], x: Int, y: Int) -> Int? {
  (column, row) = (x + side / 2, y + side / 2)
  if 0 <= column < side and 0 <= row < side { heights[row * side + column] } else { 9000_00 }
}

// The model floods all of a pond, and remembers nothing. It returns the cells, and those it lacked.
fn plain_flood(pond: Pond, land: Terrain) -> (Set<Cell>, Set<Cell>) {
  var cells = Set.of([pond.start]), lacking = Set<Cell>(), edge = Set.of([pond.start])
  while not edge.is_empty() {
    for cell in replace(edit edge, Set()) {
      for next in neighbours(cell) {
        match land.height(next) {
          some(height) => if height < pond.rim and cells.add(next) { edge.add(next) }
          none => lacking.add(next)
        }
      }
    }
  }

  (cells, lacking)
}

// Ponds join up across the ground once about two fifths of it are under water, so rims are drawn
// near that. The same few starts come up again, as the tiles arrive.
test "what's remembered of earlier floods changes no answer" (seed: u64) {
  var rng = random.new(seed)
  var heights = List.filled_by(side * side, _ => some(1000_00 + rng.below(100)))
  for _ in 0..rng.below(6) { heights[rng.below(heights.size)] = none }
  starts = List.filled_by(24, _ => spot_cell(rng.below(heights.size)))

  var land = Terrain {}, floods = Floods.new()
  var overflow = Overflow.new(), taken_in = Set<Cell>(), overflowed = Set<Cell>()
  for (column, row) in [(0, 0), (-1, 0), (-1, -1), (0, -1)] {
    id = TileId { x: column, y: row }
    land.tiles[id] = tile_of(id, (x, y) => walled_height(heights, x, y))
    for _ in 0..60 {
      pond = Pond { start: starts[rng.below(starts.size)], rim: Height(1000_34 + rng.below(20)) }
      if not (land.height(pond.start) is some(height) and height < pond.rim) { continue }
      (cells, lacking) = plain_flood(pond, land)
      is_small = cells.size <= max_hollow_cells

      var unseen = List<Cell>()
      overflows = floods.overflows(pond, land, edit unseen)
      expect overflows == (is_small and lacking.is_empty())
      expect Set.of(unseen) == if is_small { lacking } else { Set() }
      if overflows {
        taken_in.extend(overflow.add([pond], land, floods))
        overflowed.add_all(cells)
        expect taken_in == overflowed
      }
    }
  }
}
