// What the program takes from the file of routes, and when it refuses the file.
import json
import random
import server/scenarios { CommandResult, Peers, checkpoint, run_command, set_peer }
import ./geojson { feature, line_through, list, object, with_member }
import ./reading { summary }
import ./servers { Servers, lose_tiles, publish }
import ./stages { foot, front, set_routes, with_front, with_wall }

with scenarios, Peers = Servers()

const folder = `{"properties": {"title": "Folder"}, "geometry": null}`
const skipped = "Warning: polygons aren't routes, so these were skipped: "

fn rings() -> Text { "[{line_through([(0, 0), (5, 0), (5, 5), (0, 0)])}]" }

test "polygons are skipped with a warning, and points and folders without one" {
  with_front(() => {
    alone = run_command("routes").stdout
    others: List<Text> = [
      feature("Polygon", rings(), `{"name": "Loop"}`),
      feature("Point", "[-115.6, 51.2]", `{"name": "Car"}`),
      folder,
      `{"geometry": {"type": "MultiPolygon", "coordinates": ` + list([rings(), rings()]) + "}}",
    ]
    set_routes([foot()] + others)
    warned = alone.replace("\n\nSummary\n", "\n{skipped}Loop, (no name)\n\nSummary\n")
    expect run_command("routes") == CommandResult { stdout: warned }

    set_routes(others)
    run = run_command("routes")
    expect run.exit_code == 2 and run.stdout == ""
  })
}

test "the warning about polygons comes after today's and yesterday's" {
  with_front(() => {
    set_routes([feature("Polygon", rings(), `{"name": "Loop"}`), foot()])
    publish([front(Clock.now()), with_member(front(Clock.now()), "geometry", "null")], none)
    run = run_command("routes")
    reason = `"features[1].geometry.type": is needed`
    label = "UNKNOWN, treat as at least 4 HIGH"
    expect run.exit_code == 1
      and run.stdout.lines()[1..7] == [
        "Warning: some of today's regions can't be read ({reason})",
        "Warning: yesterday's bulletins couldn't be fetched (status 404)",
        "{skipped}Loop",
        "",
        "Summary",
        "  Foot: {label}; can't tell (yesterday: UNKNOWN); start zones threaten 120 of 120 m",
      ]
  })
}

test "a bare line or a collection among the features is refused, before any call" {
  with_front(() => {
    stray = each(
      object([("type", `"LineString"`), ("coordinates", line_through([(0, 0), (5, 0)]))]),
      object([("type", `"FeatureCollection"`), ("features", list([foot()]))]),
    )
    set_routes([foot(), stray])
    since = checkpoint()
    run = run_command("routes")
    expect run.exit_code == 2 and run.stdout == "" and since.outgoing_calls("").is_empty()
    expect run.stderr == "approach: can't read the routes: \"features[1].type\": must be Feature\n"
  })
}

fn long_route(end_latitude: Str) -> List<Text> {
  [feature("LineString", "[[-115.6, 51], [-115.6, {end_latitude}]]", `{"name": "Long"}`)]
}

// test/large.py runs the longest route that's allowed.
test "a route of more than 100 km is refused by name, before any call" {
  with_front(() => {
    set_routes(long_route("51.899"))
    since = checkpoint()
    run = run_command("routes")
    expect run.exit_code == 2 and run.stdout == "" and since.outgoing_calls("").is_empty()
    expect run.stderr == "approach: can't read the routes: \"Long\" is longer than 100 km\n"
  })
}

// ## Random files

// Returns a feature's properties, and the name that they give it. A route's always give one.
fn drawn_properties(edit rng: random.Rng, is_route: Bool) -> (Text, Text) {
  choices: [(Str, Str)] = [
    (`{"name": "Creek"}`, "Creek"),
    (`{"title": "Falls", "name": "Creek"}`, "Falls"),
    (`{"title": " ", "name": "Two\nlines"}`, "Two\u{fffd}lines"),
    (`{"name": " "}`, "(no name)"),
    (`{"title": 7}`, "(no name)"),
    ("null", "(no name)"),
    ("[]", "(no name)"),
  ]
  (properties, name) = choices[rng.below(if is_route { 3 } else { choices.size })]
  (properties, name)
}

// One in eight isn't a feature, but a bare geometry, a collection or something else.
fn drawn_item(edit rng: random.Rng, kind: Str, properties: Str) -> (Text, Bool) {
  coordinates = match kind {
    "Point" => "[-115.6, 51.2]"
    "LineString" | "MultiPoint" => line_through([(0, 0), (1, 0)])
    "MultiPolygon" => list([rings(), rings()])
    else => rings()
  }

  plain = feature(kind, coordinates, properties)
  match rng.below(24) {
    0 => (object([("type", json.quote(kind)), ("coordinates", coordinates)]), false)
    1 => (object([("type", `"FeatureCollection"`), ("features", list([plain]))]), false)
    2 => (`{"type": ` + [`"feature"`, "7"][rng.below(2)] + "," + plain[1..], false)
    3..=12 => (`{"type": "Feature",` + plain[1..], true)
    else => (plain, true)
  }
}

test "whatever might be a route is in the summary or a warning, or the file is refused" (
  seed: u64,
) {
  var rng = random.new(seed)
  var items: List<Text> = [foot()], routes: List<Text> = ["Foot"]
  var polygons = List<Text>(), strays = List<Int>()
  kinds = ["LineString", "MultiLineString", "Polygon", "MultiPolygon", "Point", "MultiPoint"]
  for at in 1..=rng.below(7) {
    kind = kinds[rng.below(kinds.size)]
    (properties, name) = drawn_properties(edit rng, kind.contains("Line"))
    (item, is_feature) = drawn_item(edit rng, kind, properties)
    items.push(item)
    if not is_feature { strays.push(at) }
    if kind.contains("Line") { routes.push(name) }
    if kind.contains("Polygon") { polygons.push(name) }
  }

  with_wall(() => {
    set_peer("bulletins", :status(404))
    lose_tiles("", optional: true)
    set_routes(items)
    run = run_command("routes")
    if strays.first() is some(at) {
      expect run.exit_code == 2 and run.stdout == "" and run.stderr.contains("features[{at}]")
      return
    }

    // The first two warnings are about the bulletins.
    warnings = run.stdout.lines().filter(line => line.starts_with("Warning: "))
    expect warnings[2..].join("\n")
      == if polygons.is_empty() { "" } else { skipped + polygons.join(", ") }
    expect summary(run).map(line => "{line.cut(':').0}") == routes
  })
}
