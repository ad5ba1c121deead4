// Finds the start zones that threaten a stretch. The limits here are rules of thumb.
import ./atlas { Area, Atlas }
import ./bulletin { Aspect, Danger }
import ./catchment { Catchment }
import ./grid { Cell, TileId, Window }
import ./hollows { Floods }
import ./rating { level }
import ./scope { Scope }
import ./survey { Survey }
import ./terrain { Height, Terrain, Tile }

// These are in whole degrees.
const min_incline = 30
const min_angle = 20

// A slide can leave its gully, so the wider trace starts from this many cells around the stretch.
const spread = 4
const search_km = 5

spec fn is_near(cell: Cell, foot: Cell) -> Bool {
  -4 <= cell.x - foot.x <= 4 and -4 <= cell.y - foot.y <= 4
}

// The cells that the wider trace starts from.
pub fn nearby(on_route: Set<Cell>) -> Set<Cell> {
  claim every cell: Cell {
    result.has(cell) == any foot in on_route { is_near(cell, foot) }
  }

  var cells = Set<Cell>()
  for foot in on_route { cells.add_all(square_around(foot)) }
  cells
}

fn square_around(foot: Cell) -> Set<Cell> {
  claim every cell: Cell { result.has(cell) == is_near(cell, foot) }

  var cells = Set<Cell>()
  for y in foot.y - spread..foot.y + spread + 1 {
    for x in foot.x - spread..foot.x + spread + 1 {
      invariant every cell: Cell {
        cells.has(cell) == (is_near(cell, foot) and (cell.y < y or (cell.y == y and cell.x < x)))
      }

      cells.add(Cell { x, y })
    }
  }

  cells
}

// Traces uphill from around the stretch, for 5 km or to its reach if that's less.
pub fn trace_wider(
  on_route: Set<Cell>,
  reach: Window,
  edit land: Terrain,
  edit floods: Floods,
  fetch: fn([TileId]) -> List<Tile>,
) -> Catchment {
  claim catchment.is_trace_of(result, nearby(on_route), land) and land.extends(old land)
  claim every cell in result.cells { reach.has(cell) }

  start = nearby(on_route)
  window = Window.around(on_route.keys(), search_km * 1000).within(reach)
  for cell in start {
    if not window.has(cell) { panic("the shortest reach is more than four cells") }
  }

  catchment.trace(start, window, edit land, edit floods, fetch)
}

// A cell that's steep enough for a slide to start on it.
pub data StartZone { cell: Cell, height: Height, incline: Int }

// A start zone that's off the route, and its angle above the stretch.
pub data Sighting { zone: StartZone, angle: Int }

// The start zones that threaten a stretch.
pub data Threats { crossed: List<StartZone>, overhead: List<Sighting> }

pub spec fn Threats.has(self, cell: Cell) -> Bool {
  (any zone in @crossed { zone.cell == cell })
    or any sighting in @overhead { sighting.zone.cell == cell }
}

// Whether this is a start zone that the stretch crosses, or that's steeply enough above it.
pub spec fn threatens(cell: Cell, on_route: Set<Cell>, land: Terrain) -> Bool {
  land.height(cell) is some(height)
    and land.incline(cell) is some(incline)
    and incline >= 30
    and (on_route.has(cell)
      or (angle_up_to(cell, height, footing(on_route, land)) is some(angle) and angle >= 20))
}

// Returns the threats that `ground` holds for the stretch whose own cells are `on_route`.
pub fn threats(on_route: Set<Cell>, ground: Set<Cell>, land: Terrain) -> Threats {
  claim every zone in result.crossed {
    ground.has(zone.cell) and threatens(zone.cell, on_route, land) and on_route.has(zone.cell)
  }

  claim every sighting in result.overhead {
    ground.has(sighting.zone.cell)
      and threatens(sighting.zone.cell, on_route, land)
      and not on_route.has(sighting.zone.cell)
  }

  claim every cell in ground {
    if threatens(cell, on_route, land) { result.has(cell) }
  }

  feet = footing(on_route, land)
  Threats {
    crossed: on_route.filter_map(cell => if ground.has(cell) {
      start_zone_at(cell, land)
    } else {
      none
    }),
    overhead: ground.filter_map(cell => {
      zone = try start_zone_at(cell, land)
      if on_route.has(cell) { return none }
      angle = try angle_up_to(cell, zone.height, feet)
      if angle < min_angle { none } else { Sighting { zone, angle } }
    }),
  }
}

fn start_zone_at(cell: Cell, land: Terrain) -> StartZone? {
  (height, incline) = (try land.height(cell), try land.incline(cell))
  if incline < min_incline { none } else { StartZone { cell, height, incline } }
}

// The stretch's cells that have heights.
fn footing(on_route: Set<Cell>, land: Terrain) -> List<(Cell, Height)> {
  on_route.filter_map(cell => some((cell, try land.height(cell))))
}

// The steepest line of sight up to a cell that's off the route, in whole degrees.
fn angle_up_to(cell: Cell, height: Height, feet: [(Cell, Height)]) -> Int? {
  rises = feet.map(((foot, base)) => F64(Int(height) - base) / cell.widths_from(foot))
  cell.degrees(try rises.max_by(rise => rise))
}

// All that counts toward a stretch: its own trace, its threats, and any gap that could hide one.
pub fn counted(take own: Catchment, wider: Catchment, found: Threats, reach_km: Int) -> Scope {
  claim every cell: Cell {
    result.cells.has(cell) == ((old own).cells.has(cell) or found.has(cell))
  }

  claim result.window == (old own).window
  claim result.has_gap()
    == ((old own).gaps.size > 0
      or (old own).is_cut_off
      or wider.gaps.size > 0
      or (wider.is_cut_off and reach_km < 5))

  var ground = Scope.of(own)
  ground.cells.extend(found.crossed.map(zone => zone.cell))
  ground.cells.extend(found.overhead.map(sighting => sighting.zone.cell))
  ground.gaps.add_all(wider.gaps)
  if wider.is_cut_off and reach_km < search_km { ground.is_cut_off = true }
  ground
}

// **Looking for start zones never lowers a rating or drops a problem,** whatever it finds.
pub proof fn looking_loses_nothing(
  areas: [Area],
  on_route: Set<Cell>,
  land: Terrain,
  own: Catchment,
  wider: Catchment,
  found: Threats,
  reach_km: Int,
  plain: Survey,
  searched: Survey,
  now: Moment,
) {
  require atlas.is_survey_of(plain, areas, on_route, Scope.of(own), land)
  require atlas.is_survey_of(searched, areas, on_route, counted(own, wider, found, reach_km), land)
  claim level(rating.rate(searched, now).highest) >= level(rating.rate(plain, now).highest)
  claim every touch in rating.touches(plain) { rating.touches(searched).has(touch) }

  prove every slope in plain.slopes { searched.slopes.has(slope) }
}

// How a stretch is exposed to its threats, which is all that the report says of them.
pub data Exposure {
  highest: Danger?,     // Today's highest rating among them.
  incline: Int?,        // The greatest incline of those on the route.
  overhead: Overhead?,  // The worst of those off it.
}

pub fn Exposure.has_threat(self) -> Bool { @incline is not none or @overhead is not none }

pub data Overhead { cell: Cell, aspect: Aspect, height: Height, angle: Int, metres_away: Int }

pub fn exposure_to(
  found: Threats,
  on_route: Set<Cell>,
  land: Terrain,
  edit today: Atlas,
) -> Exposure {
  claim identical(today.areas, old today.areas)

  // No threat goes unmentioned.
  claim (result.incline is not none) == (found.crossed.size > 0)
  claim (result.overhead is not none) == (found.overhead.size > 0)

  var dangers = List<Danger?>(), rated = List<Rated>()
  for zone in found.crossed { dangers.push(today.danger_at(zone.cell, land)) }
  for sighting in found.overhead {
    rated.push(Rated { sighting, danger: today.danger_at(sighting.zone.cell, land) })
  }

  // No other threat overhead is rated higher than the worst.
  worst = rated.max_by(one => one.rank())
  dangers.push(worst?.danger)
  Exposure {
    highest: dangers.filter_map(danger => danger).max_by(danger => danger.level),
    incline: found.crossed.map(zone => zone.incline).max(),
    overhead: worst.map(one => one.sighting.seen_from(on_route, land)),
  }
}

data Rated { sighting: Sighting, danger: Danger? }

// Threats off the route go by rating, angle and height, and then the northmost and westmost win.
fn Rated.rank(self) -> (Int, Int, Int, Int, Int) {
  Sighting { zone, angle } = @sighting
  (level(@danger), angle, Int(zone.height), -zone.cell.y, -zone.cell.x)
}

fn Sighting.seen_from(self, on_route: Set<Cell>, land: Terrain) -> Overhead {
  StartZone { cell, height, .. } = @zone
  widths = on_route.map(foot => cell.widths_from(foot)).min_by(distance => distance)
    else panic("a threat has an angle from some cell")
  Overhead {
    cell,
    aspect: land.aspect(cell) else panic("a start zone isn't level"),
    height,
    angle: @angle,
    metres_away: grid.rounded(widths * cell.width()),
  }
}
