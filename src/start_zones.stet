// Finds the start zones that threaten a stretch. The limits here are rules of thumb.
import ./atlas { Atlas }
import ./bulletin { Aspect, Danger }
import ./catchment { Catchment }
import ./grid { Cell, Window }
import ./rating { level }
import ./terrain { Height, Terrain }

// These are in whole degrees.
const min_incline = 30
const min_angle = 20

// A slide can leave its gully, so the wider trace starts from this many cells around the stretch.
const spread = 4
const search_km = 5

// The cells that the wider trace starts from.
pub fn nearby(on_route: Set<Cell>) -> Set<Cell> {
  var cells = Set<Cell>()
  for cell in on_route {
    for south in -spread..spread + 1 {
      for east in -spread..spread + 1 { cells.add(Cell { x: cell.x + east, y: cell.y + south }) }
    }
  }

  cells
}

// How far the wider trace goes.
pub fn search_window(on_route: Set<Cell>, reach: Window) -> Window {
  Window.around(on_route.keys(), search_km * 1000).within(reach)
}

// A start zone that threatens a stretch. It has an angle unless the stretch crosses it.
pub data Threat { cell: Cell, height: Height, incline: Int, angle: Int? }

// Returns the threats that `ground` holds for the stretch whose own cells are `on_route`.
pub fn threats(on_route: Set<Cell>, ground: Set<Cell>, land: Terrain) -> List<Threat> {
  feet = footing(on_route, land)
  ground.filter_map(cell => {
    (height, incline) = (try land.height(cell), try land.incline(cell))
    if incline < min_incline { return none }
    if on_route.has(cell) { return Threat { cell, height, incline, angle: none } }
    angle = try angle_up_to(cell, height, feet)
    if angle < min_angle { none } else { Threat { cell, height, incline, angle } }
  })
}

// The stretch's cells that have heights.
fn footing(on_route: Set<Cell>, land: Terrain) -> List<(Cell, Height)> {
  on_route.filter_map(cell => some((cell, try land.height(cell))))
}

// The steepest line of sight up to a cell that's off the route, in whole degrees.
fn angle_up_to(cell: Cell, height: Height, feet: [(Cell, Height)]) -> Int? {
  rises = feet.map(((foot, base)) => F64(Int(height) - base) / cell.widths_from(foot))
  cell.degrees(try rises.max_by(rise => rise))
}

// All that counts toward a stretch: its own trace, its threats, and any gap that could hide one.
pub fn counted(take own: Catchment, wider: Catchment, found: [Threat], reach_km: Int) -> Catchment {
  own.cells.extend(found.map(threat => threat.cell))
  own.gaps.add_all(wider.gaps)
  if wider.is_cut_off and reach_km < search_km { own.is_cut_off = true }
  own
}

// What the report says of a stretch's threats.
pub data Summary {
  highest: Danger?,     // Today's highest rating among them.
  incline: Int?,        // The greatest incline of those on the route.
  overhead: Overhead?,  // The worst of those off it.
}

pub data Overhead { cell: Cell, aspect: Aspect, height: Height, angle: Int, metres_away: Int }

data Rated { threat: Threat, danger: Danger? }

pub fn summarize(
  found: [Threat],
  on_route: Set<Cell>,
  land: Terrain,
  edit today: Atlas,
) -> Summary {
  var rated = List<Rated>()
  for threat in found {
    rated.push(Rated { threat, danger: today.danger_at(threat.cell, land) })
  }

  worst = rated.filter(one => one.threat.angle is not none).max_by(one => one.rank())
  Summary {
    highest: rated.max_by(one => level(one.danger))?.danger,
    incline: found.filter(threat => threat.angle is none).map(threat => threat.incline).max(),
    overhead: worst.map(one => one.threat.seen_from(on_route, land)),
  }
}

// Threats off the route go by rating, angle and height, and then the northmost and westmost win.
fn Rated.rank(self) -> (Int, Int, Int, Int, Int) {
  Threat { cell, height, angle, .. } = @threat
  (level(@danger), angle else panic("it's off the route"), Int(height), -cell.y, -cell.x)
}

fn Threat.seen_from(self, on_route: Set<Cell>, land: Terrain) -> Overhead {
  widths = on_route.map(foot => @cell.widths_from(foot)).min_by(distance => distance)
    else panic("a threat has an angle from some cell")
  Overhead {
    cell: @cell,
    aspect: land.aspect(@cell) else panic("a start zone isn't level"),
    height: @height,
    angle: @angle else panic("it's off the route"),
    metres_away: grid.rounded(widths * @cell.width()),
  }
}
