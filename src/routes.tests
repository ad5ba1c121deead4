fn file(features: [Str]) -> Text { `{"features": [` + features.join(",") + "]}" }

fn feature(kind: Str, coordinates: Str) -> Text {
  geometry = `{"type": "` + kind + `", "coordinates": ` + coordinates + "}"
  `{"properties": {"name": "Creek"}, "geometry": ` + geometry + "}"
}

test "a hundredth of a degree of latitude is 1,113 m, in five stretches" {
  routes = read(file([feature("LineString", "[[-116, 51], [-116, 51.01, 1500]]")])).routes
  expect routes.map(route => route.name) == ["Creek"]
  expect routes[0].stretches.map(stretch => (stretch.start, stretch.end))
    == [(0, 250), (250, 500), (500, 750), (750, 1000), (1000, 1113)]
}

test "a route that goes nowhere still has its cell" {
  routes = read(file([feature("LineString", "[[-116, 51], [-116, 51]]")])).routes
  expect routes[0].stretches.map(stretch => (stretch.end, stretch.cells.size)) == [(0, 1)]
}

test "markers are skipped, and each part of a broken track is a route" {
  track = feature("MultiLineString", "[[[-116, 51], [-116, 51]], [[-115, 51], [-115, 51]]]")
  routes = read(file([feature("Point", "[-116, 51]"), track])).routes
  expect routes.map(route => route.name) == ["Creek (part 1)", "Creek (part 2)"]
}

test "a route can have a title in place of a name, but needs one of them" {
  source = file([feature("LineString", "[[-116, 51], [-116, 51]]")])
  expect read(source.replace("name", "title")).routes[0].name == "Creek"
  expect read(source.replace("name", "colour")) fails json.Error { .. }
}

test "a route with an empty title goes by its name" {
  source = file([feature("LineString", "[[-116, 51], [-116, 51]]")])
  expect read(source.replace(`"name"`, `"title": "", "name"`)).routes[0].name == "Creek"
}

test "a route is read just when its title or its name says something, and goes by that" {
  blanks: List<Text?> = [none, "", " \t", "\u{a0}"]
  (title, name) = (each(blanks + [some("Falls")]), each(blanks + [some("Creek")]))
  properties = json.object().put("title", title).put("name", name).finish()
  source = file([feature("LineString", "[[-116, 51], [-116, 51]]")])
    .replace(`{"name": "Creek"}`, properties)
  if title == "Falls" {
    expect read(source).routes[0].name == "Falls"
  } else if name == "Creek" {
    expect read(source).routes[0].name == "Creek"
  } else {
    expect read(source) fails json.Error { .. }
  }
}

test "a file with no usable route is refused" {
  source = each(
    file([]),
    file([feature("Point", "[-116, 51]")]),
    file([feature("Polygon", "[]")]),
    file([feature("LineString", "[[-116, 51]]")]),
    file([feature("LineString", "[[51, -116], [51.01, -116]]")]),
  )
  expect read(source) fails json.Error { .. }
}

table Exported | written: Str {
  folder       | `{"properties": {"title": "Folder"}, "geometry": null}`
  note         | `{"properties": {"title": 7}}`
  empty        | `{}`
  untyped      | `{"type": null}`
  marker       | `{"geometry": {"type": "Point", "coordinates": [0, 0]}}`
  markers      | `{"geometry": {"type": "MultiPoint", "coordinates": [[0, 0]]}}`
  area         | `{"geometry": {"type": "Polygon", "coordinates": [[[0, 0], [9, 0], [9, 9], [0, 0]]]}}`
  areas        | `{"properties": null, "geometry": {"type": "MultiPolygon", "coordinates": []}}`
}

// Each none in `items` stands for a route.
test "the rest of a map's export changes nothing about its routes" (items: List<Exported?>) {
  creek = feature("LineString", "[[-116, 51], [-116, 51.001]]")
  source = file(items.map(item => item?.written else creek[..]))
  count = items.count(item => item is none)
  if count == 0 {
    expect read(source) fails json.Error { .. }
  } else {
    expect read(source).routes == List.filled(count, read(file([creek])).routes[0])
  }
}

test "what might be a route, but can't be read, isn't skipped" {
  item = each(
    "null",
    `"Creek"`,
    `{"geometry": "LineString"}`,
    `{"geometry": {}}`,
    feature("GeometryCollection", "[]"),
    feature("LineString", "null"),
  )
  creek = feature("LineString", "[[-116, 51], [-116, 51.001]]")
  expect read(file([creek, item])) fails json.Error { .. }
}

// A line that goes to and fro along the equator, where a degree is 111,319.49 m.
fn to_and_fro(metres: F64, legs: Size) -> Text {
  json.encode(List.filled_by(legs + 1, at => [
    F64(at % 2) * metres / F64(legs) / 111_319.4908,
    0.0,
  ]))
}

test "a line is refused just if its printed length would be over 100,000 m" {
  (metres, legs) = (each(99_999.0, 100_000.4, 100_000.6, 900_000.0), each(1, 40))
  long = to_and_fro(metres, legs)

  // Only a part's own length counts.
  parts = "[{to_and_fro(500.0, 1)}, {long}]"
  (name, written) = each(
    ("Creek", feature("LineString", long)),
    ("Creek (part 2)", feature("MultiLineString", parts)),
  )
  source = file([written])
  if metres > 100_000.5 {
    expect read(source) fails TooLong { name: refused } and refused == name
  } else {
    expect read(source).routes.last()?.stretches.last()?.end == whole(metres)
  }
}

type Corners = List<(u8, u8)> where 2 <= it.size <= 5

test "every corner is walked, and a stretch has no diagonal gaps" (corners: Corners) {
  line = corners.map(((x, y)) => Point { x: 187_000.0 + F64(x) / 4.0, y: 350_000.0 + F64(y) / 4.0 })
  stretches = walk(line) else panic("it's short")
  expect line.all(point => stretches.any(stretch => stretch.cells.has(point.cell())))
  for stretch in stretches {
    var joined = Set.of([stretch.cells.keys()[0]])
    for _ in 0..stretch.cells.size {
      for cell in stretch.cells {
        if joined.any(other => (other.x - cell.x).abs() + (other.y - cell.y).abs() == 1) {
          joined.add(cell)
        }
      }
    }

    expect joined == stretch.cells
  }
}

type Length = Int where 0 <= it <= 2000

test "a stretch has the cells along its own part of the route, and no others" (length: Length) {
  west = Point { x: 187_000.5, y: 350_000.5 }
  width = grid.cell_metres(west.y)
  stretches =
    walk([west, Point { ..west, x: west.x + F64(length) / width }]) else panic("it's short")
  expect stretches[0].start == 0 and stretches[stretches.size - 1].end == length
  for at, stretch in stretches {
    expect at == 0 or stretches[at - 1].end == stretch.start
    for column in -2..100 {
      centre = F64(column) * width
      distance = max(F64(stretch.start) - centre, centre - F64(stretch.end))
      is_included = stretch.cells.has(Cell { x: 187_000 + column, y: 350_000 })

      // A footstep is up to half a cell, and one that crosses an end is in both stretches.
      if distance < width * 0.49 { expect is_included }
      if distance > width * 1.01 { expect not is_included }
    }
  }
}
