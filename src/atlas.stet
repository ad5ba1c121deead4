// One day's regions, and where each of them lies.
import ./bulletin { Danger, Region }
import ./grid { Cell, Position, Window }
import ./rating
import ./scope { Scope }
import ./survey { Ground, Patch, Slope, Survey }
import ./terrain { Terrain }

// A polygon's first ring is its edge, and any others are holes.
pub type Ring = List<Position>
pub type Polygon = List<Ring>
pub data Area { region: Region, outline: List<Polygon> }

// The longitudes between which one row of cells is inside a region.
data Span { region: Size, west: F64, east: F64 }

// An outline can have thousands of corners, so each row's spans are only worked out once.
pub type Atlas {
  pub readonly areas: List<Area>,
  pub readonly unreadable_region: Text?,  // Why one was left out, if any was. It might be anywhere.
  rows: Map<Int, List<Span>> = Map(),
}
  claim every y, row in @rows { identical(row, spans(@areas, y)) }

pub fn Atlas.new(take areas: List<Area>, take unreadable_region: Text?) -> Atlas {
  Atlas { areas, unreadable_region }
}

// The longitudes at which this latitude crosses the polygon's rings, from west to east.
fn crossings(polygon: Polygon, latitude: F64) -> List<F64> {
  var longitudes = List<F64>()
  for ring in polygon {
    for at, a in ring {
      b = ring[(at + 1) % ring.size]

      // Two regions go opposite ways along their border. Starting from the south makes both round
      // alike, so no cell falls between them.
      (south, north) = if a.latitude < b.latitude { (a, b) } else { (b, a) }
      if south.latitude <= latitude < north.latitude {
        share = (latitude - south.latitude) / (north.latitude - south.latitude)
        longitudes.push(south.longitude + (north.longitude - south.longitude) * share)
      }
    }
  }

  longitudes.sorted_by(longitude => longitude)
}

fn spans(areas: [Area], y: Int) -> List<Span> {
  latitude = Cell { x: 0, y }.latitude()
  var found = List<Span>()
  for region, area in areas {
    for polygon in area.outline {
      for pair in crossings(polygon, latitude).chunks(2) {
        found.push(Span { region, west: pair[0], east: pair[1] })
      }
    }
  }

  found
}

spec fn row_meets(row: [Span], window: Window, region: Size) -> Bool {
  any span in row {
    span.region == region
      and span.west <= grid.longitude_of(window.east)
      and grid.longitude_of(window.west) <= span.east
  }
}

// Whether this region lies anywhere along one of the window's rows of cell centres.
spec fn meets(areas: [Area], window: Window, region: Size) -> Bool {
  opaque
  any y in window.north..=window.south { row_meets(spans(areas, y), window, region) }
}

// Returns the position of each region that the window's cells are in, by their centres.
fn Atlas.regions_in(edit self, window: Window) -> List<Size> {
  claim every region: Size { result.has(region) == meets(@areas, window, region) }
  claim identical(@areas, old @areas)

  var found = List<Size>()
  for y in window.north..window.south + 1 {
    invariant every region: Size {
      found.has(region)
        == any done in window.north..y { row_meets(spans(@areas, done), window, region) }
    }

    if not @rows.has(y) { @rows[y] = spans(@areas, y) }
    add_regions(edit found, @rows[y], window)
  }

  found
}

fn add_regions(edit found: List<Size>, row: [Span], window: Window) {
  claim every region: Size {
    found.has(region) == ((old found).has(region) or row_meets(row, window, region))
  }

  (west, east) = (grid.longitude_of(window.west), grid.longitude_of(window.east))
  for span in row {
    if span.west <= east and west <= span.east { found.push_unique(span.region) }
  }
}

// Whether this cell is ground of this class, by its own place, region, height and aspect.
pub spec fn is_of_class(
  cell: Cell,
  slope: Slope,
  areas: [Area],
  on_route: Set<Cell>,
  land: Terrain,
) -> Bool {
  area = areas.get(slope.region) else return false
  meets(areas, Window.of(cell), slope.region)
    and slope.aspect == land.aspect(cell)
    and match land.height(cell) {
      some(height) => area.region.treeline.has_in_band(height, slope.band)
        and slope.place == if on_route.has(cell) { :on_route } else { :above }
      none => slope.place == :unseen
    }
}

// Whether a gap in the trace could hide ground of this class: any band of any region in reach.
spec fn may_be_hidden(slope: Slope, areas: [Area], counted: Scope) -> Bool {
  counted.has_gap()
    and slope.place == :unseen
    and slope.aspect is none
    and slope.region < areas.size
    and meets(areas, counted.window, slope.region)
}

spec fn is_uncovered(areas: [Area], window: Window) -> Bool {
  every region: Size { not meets(areas, window, region) }
}

// The survey has the class of each cell in scope and each class that a gap could hide, and no
// others.
pub spec fn is_survey_of(
  found: Survey,
  areas: [Area],
  on_route: Set<Cell>,
  counted: Scope,
  land: Terrain,
) -> Bool {
  found.regions == areas.map(area => area.region) and every slope: Slope {
    found.slopes.has(slope)
      == (may_be_hidden(slope, areas, counted)
        or any cell in counted.cells { is_of_class(cell, slope, areas, on_route, land) })
  }
}

fn ground_at(cell: Cell, on_route: Set<Cell>, land: Terrain) -> Ground {
  Ground {
    is_on_route: on_route.has(cell),
    height_cm: land.height(cell).map(height => Int(height)),
    aspect: land.aspect(cell),
  }
}

// Surveys all the ground that counts toward the stretch whose own cells are `on_route`.
pub fn Atlas.survey(edit self, on_route: Set<Cell>, counted: Scope, land: Terrain) -> Survey {
  claim is_survey_of(result, @areas, on_route, counted, land)
  claim result.unreadable_region == @unreadable_region
  claim identical(@areas, old @areas)

  // **A gap in the trace is never lost,** and nor is ground that's in no region.
  claim if counted.has_gap() { result.has_blind_spot() }
  claim every cell in counted.cells {
    if is_uncovered(@areas, Window.of(cell)) { result.is_partly_uncovered }
  }

  claim not result.is_partly_uncovered
    or counted.has_gap()
    or any cell in counted.cells { is_uncovered(@areas, Window.of(cell)) }

  var found = Survey.new(@areas.map(area => area.region), @unreadable_region)
  for cell in counted.cells {
    invariant every slope: Slope {
      found.slopes.has(slope) == any done in counted.cells {
        not _rest.has(done) and is_of_class(done, slope, @areas, on_route, land)
      }
    }

    invariant every done in counted.cells {
      if not _rest.has(done) and is_uncovered(@areas, Window.of(done)) { found.is_partly_uncovered }
    }

    invariant not found.is_partly_uncovered
      or any done in counted.cells { is_uncovered(@areas, Window.of(done)) }

    found.add(ground_at(cell, on_route, land), @regions_in(Window.of(cell)))
  }

  // A gap could hide any slope that the trace might have reached, even in another region.
  if not counted.is_complete() {
    unseen = Ground { is_on_route: false, height_cm: none, aspect: none }
    found.add(unseen, @regions_in(counted.window))
  }

  found
}

// Whether the patch has just this cell's classes, by each day's regions.
spec fn is_patch_of(
  patch: Patch,
  cell: Cell,
  yesterday: [Area],
  today: [Area],
  on_route: Set<Cell>,
  land: Terrain,
) -> Bool {
  land.height(cell) is not none and every slope: Slope {
    patch.yesterday.has(slope) == is_of_class(cell, slope, yesterday, on_route, land)
      and patch.today.has(slope) == is_of_class(cell, slope, today, on_route, land)
  }
}

// Returns each way in which the two days class a cell in scope that has a height.
pub fn patches(
  edit yesterday: Atlas,
  edit today: Atlas,
  on_route: Set<Cell>,
  counted: Scope,
  land: Terrain,
) -> List<Patch> {
  claim identical(yesterday.areas, old yesterday.areas) and identical(today.areas, old today.areas)

  // No ground is left out of the comparison, where a change to it could hide.
  claim every cell in counted.cells {
    land.height(cell) is none or any patch in result {
      is_patch_of(patch, cell, yesterday.areas, today.areas, on_route, land)
    }
  }

  var found = Set<Patch>()
  for cell in counted.cells {
    invariant every done in counted.cells {
      _rest.has(done) or land.height(done) is none or any patch in found {
        is_patch_of(patch, done, yesterday.areas, today.areas, on_route, land)
      }
    }

    ground = ground_at(cell, on_route, land)
    if ground.height_cm is none { continue }
    found.add(Patch {
      yesterday: yesterday.classes(cell, ground),
      today: today.classes(cell, ground),
    })
  }

  found.keys()
}

fn Atlas.classes(edit self, cell: Cell, ground: Ground) -> List<Slope> {
  claim identical(@areas, old @areas)
  claim every slope: Slope {
    result.has(slope)
      == (meets(@areas, Window.of(cell), slope.region)
        and @areas.get(slope.region) is some(area)
        and survey.is_of_class(ground, area.region.treeline, slope))
  }

  covering = @regions_in(Window.of(cell))
  covering.flat_map(region => ground.classes(region, @areas[region].region.treeline))
}

// The highest rating that this cell's regions give to its bands, whether or not they're in force.
pub fn Atlas.danger_at(edit self, cell: Cell, land: Terrain) -> Danger? {
  claim identical(@areas, old @areas)

  @classes(cell, ground_at(cell, Set(), land))
    .filter_map(slope => rating.danger(slope, @areas[slope.region].region))
    .max_by(danger => danger.level)
}

// **Missing terrain never lowers a rating.** A trace with a gap is rated at least as high as any
// other in its window, whatever the missing heights were, and whichever slopes they'd have led to.
pub proof fn a_gap_lowers_nothing(
  areas: [Area],
  on_route: Set<Cell>,
  holed: Scope,
  holed_land: Terrain,
  holed_survey: Survey,
  whole: Scope,
  whole_land: Terrain,
  whole_survey: Survey,
  now: Moment,
) {
  require holed.has_gap(), whole.window == holed.window
  require grid.is_column(whole.window.west), grid.is_column(whole.window.east)
  require every cell in whole.cells { whole.window.has(cell) }
  require is_survey_of(holed_survey, areas, on_route, holed, holed_land)
  require is_survey_of(whole_survey, areas, on_route, whole, whole_land)
  claim rating.level(rating.rate(holed_survey, now).highest)
    >= rating.level(rating.rate(whole_survey, now).highest)

  prove every slope in whole_survey.slopes {
    holed_survey.slopes.has(Slope { ..slope, place: :unseen, aspect: none })
  } by {
    prove every cell in whole.cells {
      if meets(areas, Window.of(cell), slope.region) { meets(areas, whole.window, slope.region) }
    } by {
      a_window_meets_its_cells_regions(areas, whole.window, cell, slope.region)
    }
  }
}

proof fn a_window_meets_its_cells_regions(areas: [Area], window: Window, cell: Cell, region: Size) {
  require grid.is_column(window.west), grid.is_column(window.east)
  require window.has(cell), meets(areas, Window.of(cell), region)
  claim meets(areas, window, region)

  grid.longitude_grows(window.west, cell.x)
  grid.longitude_grows(cell.x, window.east)
}
