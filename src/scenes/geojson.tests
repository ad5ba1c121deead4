// Writes the GeoJSON that scenes give to the program: routes, and regions with their bulletins.
// Places are in cells, counted east and south from the north-west corner of tile 14/2932/5471.
import json
import ../landscapes { banff }

// Each value is already JSON. json's writer would panic when a long search damages one of them.
pub fn object(members: [(Str, Str)]) -> Text {
  "\{" + members.map(((name, value)) => "\"{name}\":{value}").join(",") + "\}"
}

pub fn list(items: [Text]) -> Text { "[{items.join(",")}]" }

// The JSON with this member's value replaced, or left out.
pub fn with_member(source: Str, name: Str, value: Str?) -> Text {
  member = value.map(written => "\"{name}\":{written},") else ""
  source.replace("\"{name}\":", "{member}\"unused_{name}\":")
}

// The coordinates of these cells' centres.
pub fn line_through(points: [(Int, Int)]) -> Text {
  json.encode(points.map(((x, y)) => [banff(x, y).longitude(), banff(x, y).latitude()]))
}

pub fn feature(kind: Str, coordinates: Str, properties: Str) -> Text {
  geometry = object([("type", json.quote(kind)), ("coordinates", coordinates)])
  object([("geometry", geometry), ("properties", properties)])
}

pub fn collection(features: [Text]) -> Text { object([("features", list(features))]) }

pub fn route(name: Str, points: [(Int, Int)]) -> Text {
  feature("LineString", line_through(points), json.object().put("name", name).finish())
}

// ## Bulletins

// Each level's rating, as a server writes it.
pub const scale: [Str; 6] = ["unrated", "low", "moderate", "considerable", "high", "extreme"]

pub fn problem(kind: Str, bands: [Str], aspects: [Str]) -> Text {
  json.object().put("kind", kind).put("bands", bands).put("aspects", aspects).finish()
}

pub const wind_slab: Text = problem("Wind slab", ["alpine"], ["w"])

// A bulletin that's `age` old at the time `at`. The ratings are from alpine down.
pub fn bulletin(
  at: Moment,
  ratings: [Str; 3] = ["high", "considerable", "low"],
  problems: [Text] = [wind_slab],
  age: Duration = 10h,
  lasts: Duration = 24h,
) -> Text {
  bands = json.object()
    .put("alpine", ratings[0])
    .put("treeline", ratings[1])
    .put("below_treeline", ratings[2])
  object([
    ("issued", json.encode(at - age)),
    ("expires", json.encode(at - age + lasts)),
    ("ratings", bands.finish()),
    ("problems", list(problems)),
  ])
}

// ## Regions

const far = 9000

// A side that's left out is far beyond any trace. The rectangle takes in the centres on each of its
// edges but the northern one.
pub fn rectangle(
  west: Int = -far,
  east: Int = far,
  north: Int = -far,
  south: Int = far,
) -> List<(Int, Int)> {
  [(west, north), (east, north), (east, south), (west, south)]
}

pub fn treeline(bottom: Int, top: Int) -> Text {
  json.object().put("bottom", bottom).put("top", top).finish()
}

const everywhere = rectangle()
const usual_treeline = treeline(1900, 2300)

pub fn region(
  name: Str,
  issue: Str,
  edge: [(Int, Int)] = everywhere,
  trees: Str = usual_treeline,
) -> Text {
  properties = object([("name", json.quote(name)), ("treeline", trees), ("bulletin", issue)])
  feature("Polygon", "[{line_through(edge)}]", properties)
}
