// Finds the start zones that threaten a stretch. The limits here are rules of thumb.
import ./grid { Cell }
import ./terrain { Height, Terrain }

// These are in whole degrees.
const min_incline = 30
const min_angle = 20

// A start zone that threatens a stretch. It has an angle unless the stretch crosses it.
pub data Threat { cell: Cell, height: Height, incline: Int, angle: Int? }

// Returns the threats that `ground` holds for the stretch whose own cells are `on_route`.
pub fn threats(on_route: Set<Cell>, ground: Set<Cell>, land: Terrain) -> List<Threat> {
  feet = footing(on_route, land)
  ground.filter_map(cell => {
    (height, incline) = (try land.height(cell), try land.incline(cell))
    if incline < min_incline { return none }
    if on_route.has(cell) { return Threat { cell, height, incline, angle: none } }
    angle = try angle_up_to(cell, height, feet)
    if angle < min_angle { none } else { Threat { cell, height, incline, angle } }
  })
}

// The stretch's cells that have heights.
fn footing(on_route: Set<Cell>, land: Terrain) -> List<(Cell, Height)> {
  on_route.filter_map(cell => some((cell, try land.height(cell))))
}

// The steepest line of sight up to a cell that's off the route, in whole degrees.
fn angle_up_to(cell: Cell, height: Height, feet: [(Cell, Height)]) -> Int? {
  rises = feet.map(((foot, base)) => F64(Int(height) - base) / cell.widths_from(foot))
  cell.degrees(try rises.max_by(rise => rise))
}
