// The tests in this folder are scenes, which run the real main against two fake servers, on a
// simulated network and clock. Each begins on 2027-03-01 at 09:00 UTC, on one of these two stages,
// and changes whatever it's about.
import server/scenarios { CommandResult, peer_address, run_command, write_file }
import ../main as program
import ./geojson { bulletin, collection, problem, rectangle, region, route, treeline, wind_slab }
import ./servers { Landscape, publish, set_landscape, steep }

// The command's file of routes is called "routes".
fn play(landscape: Landscape, first_route: Text, scene: fn()) {
  set_landscape(landscape)
  variables: [Str] = [
    "BULLETIN_URL={peer_address("bulletins")}",
    "TERRAIN_URL={peer_address("terrain")}",
    "TZ=MST7",
  ]
  file = collection([first_route])
  files: [(Str, [u8])] = [("routes", file.bytes)]
  scenarios.run(program.main, autostart: false, settings: variables, files: files, scene)
}

pub fn set_routes(features: [Text]) { write_file("routes", collection(features)) }

// ## The wall
// The route Wall Creek runs north along the foot of the wall. It's all in the region Valley, apart
// from the top of the wall above the route's last stretch, which is in Summit.

pub fn wall_creek(name: Str = "Wall Creek") -> Text { route(name, [(10, 35), (10, 5)]) }

pub fn valley(issue: Str) -> Text {
  region("Valley", issue, [(-50, -50), (60, -50), (60, 11), (200, 11), (200, 99), (-50, 99)])
}

pub fn summit(issue: Str) -> Text {
  region("Summit", issue, rectangle(60, 200, -50, 11), treeline(1600, 1900))
}

const cornice = problem("Cornice", ["alpine"], ["e"])

// Overnight, a wind slab took the place of a persistent one in Summit, and the danger there rose.
pub fn wall_today(summit_lasts: Duration = 24h) -> List<Text> {
  [
    valley(bulletin(Clock.now(), ["moderate", "low", "low"], [cornice])),
    summit(bulletin(Clock.now(), ["high", "low", "low"], [wind_slab], lasts: summit_lasts)),
  ]
}

pub fn wall_yesterday() -> List<Text> {
  (then, slab) = (Clock.now() - 24h, problem("Persistent slab", ["alpine"], ["w"]))
  [
    valley(bulletin(then, ["moderate", "low", "low"], [cornice])),
    summit(bulletin(then, ["considerable", "low", "low"], [slab])),
  ]
}

pub const wall_report: Str = embed "../../test/golden/report.txt"

pub fn with_wall(scene: fn()) {
  play(:wall, wall_creek(), () => {
    publish(wall_today(), wall_yesterday())
    scene()
  })
}

// ## The front
// The region Front covers everything, with the same bulletin on both days. The route Foot is 120 m
// long and below the treeline, on the flats under a steep face.

pub fn front(at: Moment) -> Text { region("Front", bulletin(at)) }

pub fn foot() -> Text { route("Foot", [(10, 15), (10, 10)]) }

// The worst start zone above Foot is just below the ridge.
pub const ridge_overhead =
  "    Overhead: W slope at 2,602 m, 2,134 m away and 27° above (51.1917, -115.5420)"

pub fn with_front(landscape: Landscape = :face(steep), scene: fn()) {
  play(landscape, foot(), () => {
    publish([front(Clock.now())], [front(Clock.now() - 24h)])
    scene()
  })
}

// Moves Foot, and runs the command.
pub fn run_foot(from: (Int, Int), to: (Int, Int), options: Str = "") -> CommandResult {
  set_routes([route("Foot", [from, to])])
  run_command("routes {options}")
}

pub fn run_along(x: Int, options: Str = "") -> CommandResult { run_foot((x, 15), (x, 10), options) }
