// Fetches regions and their bulletins. README.md describes the format.
import json
import web
import ./atlas { Area, Atlas, Polygon }
import ./bulletin { Aspect, Band, Bulletin, Danger, Period, Problem, Ratings, Region, Treeline }
import ./grid

pub type BulletinServer { api: web.Client }

pub fn BulletinServer.new(url: Url) -> BulletinServer {
  retry = web.Retry { max_attempts: 3, time_limit: 30s }
  BulletinServer { api: web.Client { site: web.site(url), retry } }
}

pub data Unavailable { reason: Text }

// Returns the regions as they were drawn at that time, each with its latest bulletin by then.
pub fn BulletinServer.atlas_at(self, at: Moment) -> Atlas {
  response = match @api.send("/bulletins?at={at}", web.Request { decompress: true }) {
    :response(response) if response.status == 200 => response
    :response(response) => fail Unavailable { reason: "status {response.status}" }
    other => fail Unavailable { reason: other.describe() }
  }

  read_atlas(response.body) catch e { fail Unavailable { reason: "unreadable: {e.text()}" } }
}

// A region that can't be read is left out, and the atlas has the first such one's reason.
fn read_atlas(source: [u8]) -> Atlas {
  // **No region spoils the answer, and none is left out silently.**
  claim if json.parse(source) returns doc and doc.at("features").items() returns features {
    succeeds and (result.unreadable_region is none) == (result.areas.size == features.list().size)
  }

  doc = json.parse(source)
  var areas = List<Area>(), unreadable_region: Text? = none
  for feature in doc.at("features").items().list() {
    areas.push(read_area(feature)) catch e {
      if unreadable_region is none { unreadable_region = "{e.text()}" }
    }
  }

  Atlas.new(areas, unreadable_region)
}

fn read_area(feature: json.Node) -> Area {
  outline = read_outline(feature.at("geometry"))
  Area { region: read_region(feature.at("properties")), outline }
}

fn read_outline(geometry: json.Node) -> List<Polygon> {
  coordinates = geometry.at("coordinates")
  match geometry.at("type").text() {
    "Polygon" => [read_polygon(coordinates)]
    "MultiPolygon" => coordinates.list(min_items: 1, polygon => read_polygon(polygon))
    else => fail geometry.at("type").error("must be a Polygon or a MultiPolygon")
  }
}

fn read_polygon(node: json.Node) -> Polygon {
  node.list(min_items: 1, ring => ring.list(min_items: 4, position => grid.read_position(position)))
}

fn read_region(node: json.Node) -> Region {
  name = node.at("name").text(1)
  bottom = read_whole_metres(node.at("treeline").at("bottom"), lowest: Int.min_value())
  top = read_whole_metres(node.at("treeline").at("top"), lowest: bottom)

  // A damaged bulletin only makes its own region unknown.
  (issue, flaws) = read_bulletin(node.at("bulletin"))
  if flaws.first() is some(flaw) {
    Log.line("approach: can't read the bulletin for {name}: {flaw}")
  }

  Region { name, treeline: Treeline { bottom, top }, bulletin: issue }
}

// Some servers write 1900 as 1900.0. A decimal with no places takes that, and still refuses 1900.5.
fn read_whole_metres(node: json.Node, lowest: Int) -> Int {
  node.decimal(lowest, Int.max_value(), places: 0)
}

// Only an object has entries, so asking for them gives json's own error for any other value.
fn check_is_object(node: json.Node) { _ = node.entries() }

// Returns all that it can read, and what was wrong with the rest.
fn read_bulletin(node: json.Node) -> (Bulletin?, List<json.Error>) {
  // **Damage loses no rating.** Any object is a bulletin, with each rating that can be read.
  claim if node.has_value() and node.entries() succeeds {
    result.0 is some(issue) and every band in Band.all {
      issue.ratings.of(band) == read_danger(node.at("ratings").at(band.name))
    }
  }

  // **Damage is never hidden.** There's only a period if the times and every problem were read.
  claim if result.0 is some(issue) and issue.period is not none {
    read_period(node) succeeds and has_every_problem(issue.problems, node.at("problems"))
  }

  if not node.has_value() { return (none, []) }
  check_is_object(node) catch e { return (none, [e]) }

  var flaws = List<json.Error>()
  period = some(read_period(node)) catch e {
    flaws.push(e)
    none
  }

  problems = read_problems(node.at("problems"), edit flaws)
  ratings = node.at("ratings")
  issue = Bulletin {
    period: if flaws.is_empty() { period } else { none },
    ratings: Ratings {
      alpine: read_danger(ratings.at("alpine")),
      treeline: read_danger(ratings.at("treeline")),
      below_treeline: read_danger(ratings.at("below_treeline")),
    },
    problems,
  }

  (issue, flaws)
}

fn read_period(node: json.Node) -> Period {
  Period(node.at("issued").decode<Moment>(), node.at("expires").decode<Moment>())
}

spec fn has_every_problem(problems: [Problem], node: json.Node) -> Bool {
  node.items() returns items and problems.size == items.list().size
}

fn read_problems(node: json.Node, edit flaws: List<json.Error>) -> List<Problem> {
  claim flaws.size > old flaws.size
    or (flaws.size == old flaws.size and has_every_problem(result, node))

  items = node.items() catch e {
    flaws.push(e)
    return []
  }

  var problems = List<Problem>()
  for item in items.list() {
    problems.push(read_problem(item)) catch e { flaws.push(e) }
  }

  problems
}

// Anything that isn't on the danger scale, such as "early_season", leaves the band unrated.
fn read_danger(node: json.Node) -> Danger? { Danger.from_name(try node.as_text()) }

fn read_problem(node: json.Node) -> Problem {
  Problem {
    kind: node.at("kind").text(1),
    bands: node.at("bands").list(band => band.parse_text(name => Band.from_name(name))),
    aspects: node.at("aspects").list(aspect => aspect.parse_text(name => Aspect.from_name(name))),
  }
}
