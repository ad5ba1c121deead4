// Reads approach routes from GeoJSON, and cuts them into stretches.
import json
import unicode
import ./grid { Cell, Point, rounded }

const stretch_metres = 250

// One stray GPS point can make a route that would ask for thousands of tiles.
const max_route_metres = 100_000

// `start` and `end` are in metres from the start of the route.
pub data Stretch { start: Int, end: Int, cells: Set<Cell> }
pub data Route { name: Text, stretches: List<Stretch> }

// `polygons` names each feature that was skipped, though it may have been meant as a route.
pub data RouteFile { routes: List<Route>, polygons: List<Text> }

// Whether the first stretch starts at 0, and each of the others where the one before it ended.
pub spec fn follow_on(stretches: [Stretch]) -> Bool {
  every at, stretch in stretches {
    stretch.start <= stretch.end
      and stretch.start == if at == 0 { 0 } else { stretches[at - 1].end }
  }
}

pub data TooLong { name: Text }

TooLong is Shown {
  fn text(self) -> LogLine { "{@name} is longer than {max_route_metres / 1000} km" }
}

// Each line in the file is a route. Maps export their markers, areas and folders too, which are
// skipped.
pub fn read(source: [u8]) -> RouteFile {
  // **No route is longer than 100,000 m,** as the report prints it.
  claim if succeeds {
    every route in result.routes {
      every stretch in route.stretches { stretch.end <= 100_000 }
    }
  }

  claim if succeeds {
    every route in result.routes { follow_on(route.stretches) }
  }

  doc = json.parse(source)
  var routes = List<Route>(), polygons = List<Text>()
  for feature in doc.at("features").items() {
    lines = match read_shape(feature) {
      :lines(found) => found
      :polygon => {
        polygons.push(read_name(feature.at("properties")) catch _ { "(no name)" })
        continue
      }
      :marker_or_folder => continue
    }

    for index, line in lines {
      title = read_name(feature.at("properties"))
      name = if lines.size == 1 { title } else { "{title} (part {index + 1})" }
      stretches = walk(line) else fail TooLong { name }
      routes.push(Route { name, stretches })
    }
  }

  if routes.is_empty() { fail doc.at("features").error("must include a route") }
  RouteFile { routes, polygons }
}

fn read_name(properties: json.Node) -> Text {
  for key in ["title", "name"] {
    if properties.at(key).opt_text() is some(text) and not unicode.trim(text).is_empty() {
      return text
    }
  }

  fail properties.error("must have a title or a name")
}

type Shape = lines(List<List<Point>>) | polygon | marker_or_folder

fn read_shape(feature: json.Node) -> Shape {
  if feature.as_object() is none { fail feature.error("must be an object") }

  // A bare line or a collection has no `geometry`, so it would pass for a folder.
  kind = feature.at("type")
  if kind.has_value() and kind.as_text() != "Feature" { fail kind.error("must be Feature") }

  geometry = feature.at("geometry")
  if not geometry.has_value() { return :marker_or_folder }
  coordinates = geometry.at("coordinates")
  match geometry.at("type").text() {
    "Point" | "MultiPoint" => :marker_or_folder
    "Polygon" | "MultiPolygon" => :polygon
    "LineString" => :lines([read_line(coordinates)])
    "MultiLineString" => :lines(coordinates.list(min_items: 1, line => read_line(line)))
    else => fail geometry.at("type").error("must be a LineString or a MultiLineString")
  }
}

fn read_line(node: json.Node) -> List<Point> {
  node.list(min_items: 2, position => grid.read_position(position).point())
}

// A point on a route, and how many metres along the route it is.
data Footstep { point: Point, metres: F64 }

// Returns points along the line that are less than half a cell apart, or none as soon as it's too
// long.
fn footsteps(line: [Point]) -> List<Footstep>? {
  var steps: List<Footstep> = [Footstep { point: line[0], metres: 0.0 }], metres = 0.0
  for at in 1..line.size {
    (a, b) = (line[at - 1], line[at])
    cells = (b.x - a.x).hypot(b.y - a.y)
    count = 1 + whole(cells * 2.0)
    for step in 1..=count {
      share = F64(step) / F64(count)
      point = Point { x: a.x + (b.x - a.x) * share, y: a.y + (b.y - a.y) * share }
      metres += cells / F64(count) * grid.cell_metres(point.y)
      if rounded(metres) > max_route_metres { return none }
      steps.push(Footstep { point, metres })
    }
  }

  steps
}

fn whole(distance: F64) -> Int {
  distance.floor().to_int() else panic("a distance on Earth is finite")
}

// Returns none if the line is too long.
fn walk(line: [Point]) -> List<Stretch>? {
  claim if result is some(stretches) {
    every stretch in stretches { stretch.end <= max_route_metres }
  }

  claim if result is some(stretches) { follow_on(stretches) }

  steps = try footsteps(line)
  length: Size = rounded(steps[steps.size - 1].metres)
  var stretches = List.filled_by(max(length.ceil_div(stretch_metres), 1), index => Stretch {
    start: index * stretch_metres,
    end: min((index + 1) * stretch_metres, length),
    cells: Set(),
  })

  for at in 1..steps.size {
    (behind, ahead) = (steps[at - 1], steps[at])
    (a, b) = (behind.point.cell(), ahead.point.cell())

    // A diagonal step takes in both corners, or a gully could drain between its two cells. A step
    // across the end of a stretch belongs to the stretches on both sides.
    crossed = [a, b, Cell { x: a.x, y: b.y }, Cell { x: b.x, y: a.y }]
    last = min(whole(ahead.metres) / stretch_metres, stretches.size - 1)
    first = min(whole(behind.metres) / stretch_metres, last)
    for index in first..=last { stretches[index].cells.extend(crossed) }
  }

  stretches
}
