// One day's regions, and where each of them lies.
import ./bulletin { Region }
import ./catchment { Catchment }
import ./grid { Cell, Position, Window }
import ./survey { Ground, Survey }
import ./terrain { Terrain }

// A polygon's first ring is its edge, and any others are holes.
pub type Ring = List<Position>
pub type Polygon = List<Ring>
pub data Area { region: Region, outline: List<Polygon> }

// The longitudes between which one row of cells is inside a region.
data Span { region: Size, west: F64, east: F64 }

// An outline can have thousands of corners, so each row's spans are only worked out once.
pub type Atlas { areas: List<Area>, rows: Map<Int, List<Span>> = Map() }

pub fn Atlas.new(take areas: List<Area>) -> Atlas { Atlas { areas } }

// The longitudes at which this latitude crosses the polygon's rings, from west to east.
fn crossings(polygon: Polygon, latitude: F64) -> List<F64> {
  var longitudes = List<F64>()
  for ring in polygon {
    for at, a in ring {
      b = ring[(at + 1) % ring.size]

      // Two regions go opposite ways along their border. Starting from the south makes both round
      // alike, so no cell falls between them.
      (south, north) = if a.latitude < b.latitude { (a, b) } else { (b, a) }
      if south.latitude <= latitude < north.latitude {
        share = (latitude - south.latitude) / (north.latitude - south.latitude)
        longitudes.push(south.longitude + (north.longitude - south.longitude) * share)
      }
    }
  }

  longitudes.sorted_by(longitude => longitude)
}

fn spans(areas: [Area], latitude: F64) -> List<Span> {
  var found = List<Span>()
  for region, area in areas {
    for polygon in area.outline {
      for pair in crossings(polygon, latitude).chunks(2) {
        found.push(Span { region, west: pair[0], east: pair[1] })
      }
    }
  }

  found
}

// Returns the position of each region that the window's cells are in, by their centres.
fn Atlas.regions_in(edit self, window: Window) -> List<Size> {
  var found = List<Size>()
  for y in window.north..=window.south {
    (first, last) = (Cell { x: window.west, y }, Cell { x: window.east, y })
    if not @rows.has(y) { @rows[y] = spans(@areas, first.latitude()) }
    for span in @rows[y] {
      if span.west <= last.longitude() and first.longitude() <= span.east {
        found.push_unique(span.region)
      }
    }
  }

  found
}

// Surveys the catchment of the stretch whose own cells are `on_route`.
pub fn Atlas.survey(edit self, on_route: Set<Cell>, traced: Catchment, land: Terrain) -> Survey {
  var found = Survey.new(@areas.map(area => area.region))
  for cell in traced.cells {
    ground = Ground {
      is_on_route: on_route.has(cell),
      height_cm: land.height(cell).map(height => Int(height)),
      aspect: land.aspect(cell),
    }

    found.add(ground, @regions_in(Window.of(cell)))
  }

  // A gap could hide any slope that the trace might have reached, even in another region.
  if not traced.is_complete() {
    unseen = Ground { is_on_route: false, height_cm: none, aspect: none }
    found.add(unseen, @regions_in(traced.window))
  }

  found
}
