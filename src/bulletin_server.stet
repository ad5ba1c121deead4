// Fetches regions and their bulletins. README.md describes the format.
import json
import web
import ./atlas { Area, Polygon }
import ./bulletin { Aspect, Band, Bulletin, Danger, Problem, Ratings, Region, Treeline }
import ./grid

pub type BulletinServer { api: web.Client }

pub fn BulletinServer.new(url: Url) -> BulletinServer {
  retry = web.Retry { max_attempts: 3, time_limit: 30s }
  BulletinServer { api: web.Client { site: web.site(url), retry } }
}

pub data Unavailable { reason: Text }

// Returns the regions as they were drawn at that time, each with its latest bulletin by then.
pub fn BulletinServer.areas_at(self, at: Moment) -> List<Area> {
  response = match @api.send("/bulletins?at={at}", web.Request { decompress: true }) {
    :response(response) if response.status == 200 => response
    :response(response) => fail Unavailable { reason: "status {response.status}" }
    other => fail Unavailable { reason: other.describe() }
  }

  // A region that can't be placed might overlap any route, so it spoils the whole answer.
  read_areas(response.body) catch e { fail Unavailable { reason: "unreadable: {e.text()}" } }
}

fn read_areas(source: [u8]) -> List<Area> {
  doc = json.parse(source)
  var areas = List<Area>()
  for feature in doc.at("features").items() {
    outline = read_outline(feature.at("geometry"))
    areas.push(Area { region: read_region(feature.at("properties")), outline })
  }

  areas
}

fn read_outline(geometry: json.Node) -> List<Polygon> {
  coordinates = geometry.at("coordinates")
  match geometry.at("type").text() {
    "Polygon" => [read_polygon(coordinates)]
    "MultiPolygon" => coordinates.list(min_items: 1, polygon => read_polygon(polygon))
    else => fail geometry.at("type").error("must be a Polygon or a MultiPolygon")
  }
}

fn read_polygon(node: json.Node) -> Polygon {
  node.list(min_items: 1, ring => ring.list(min_items: 4, position => grid.read_position(position)))
}

fn read_region(node: json.Node) -> Region {
  name = node.at("name").text(1)
  bottom = node.at("treeline").at("bottom").int()
  top = node.at("treeline").at("top").int(min: bottom)

  // A damaged bulletin only makes its own region unknown.
  issue = read_bulletin(node.at("bulletin")) catch e {
    Log.line("approach: can't read the bulletin for {name}: {e}")
    none
  }

  Region { name, treeline: Treeline { bottom, top }, bulletin: issue }
}

fn read_bulletin(node: json.Node) -> Bulletin? {
  if not node.has_value() { return none }
  ratings = node.at("ratings")
  Bulletin {
    issued: node.at("issued").decode<Moment>(),
    expires: node.at("expires").decode<Moment>(),
    ratings: Ratings {
      alpine: read_danger(ratings.at("alpine")),
      treeline: read_danger(ratings.at("treeline")),
      below_treeline: read_danger(ratings.at("below_treeline")),
    },
    problems: node.at("problems").list(problem => read_problem(problem)),
  }
}

// Anything that isn't on the danger scale, such as "early_season", leaves the band unrated.
fn read_danger(node: json.Node) -> Danger? { Danger.from_name(try node.as_text()) }

fn read_problem(node: json.Node) -> Problem {
  Problem {
    kind: node.at("kind").text(1),
    bands: node.at("bands").list(band => band.parse_text(name => Band.from_name(name))),
    aspects: node.at("aspects").list(aspect => aspect.parse_text(name => Aspect.from_name(name))),
  }
}
