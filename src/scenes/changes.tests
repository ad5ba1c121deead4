// What a stretch says has changed since yesterday.
import random
import server/scenarios { CommandResult, Peers, run_command }
import ./geojson { bulletin, problem, rectangle, region, route, treeline }
import ./model { Elevation, Level, band_line, rating_names, slabs_in }
import ./reading { change_lines, headlines, stretch_lines }
import ./servers { Servers, lose_tiles, publish, wall_height }
import ./stages { front, set_routes, wall_report, wall_today, with_front, with_wall }

with scenarios, Peers = Servers()

// ## When yesterday isn't known

test "today is rated without yesterday's bulletins" {
  with_wall(() => {
    publish(wall_today(), none)
    run = run_command("routes")
    expect run.exit_code == 0 and headlines(run) == headlines(CommandResult { stdout: wall_report })
    expect run.stdout.contains("Warning: yesterday's bulletins couldn't be fetched (status 404)\n")
    expect run.stdout.count("Since yesterday: can't tell (yesterday: UNKNOWN)\n") == 2
    expect run.stdout.contains("Perhaps new: Wind slab")
  })
}

test "a server that gives today's bulletins for yesterday doesn't make it look unchanged" {
  with_wall(() => {
    publish(wall_today(), wall_today())
    run = run_command("routes")
    expect run.exit_code == 0
    expect run.stdout.count("Since yesterday: can't tell (yesterday: UNKNOWN, treat as at") == 2
  })
}

// ## Bands

fn front_after_rise() -> List<Text> {
  [region("Front", bulletin(Clock.now(), ["high", "moderate", "high"]))]
}

test "a rise in the route's own band is shown, under a slope that was already HIGH" {
  with_front(:ridge, () => {
    publish(front_after_rise(), [front(Clock.now() - 24h)])
    lines = stretch_lines(run_command("routes"))
    expect lines[0] == "0 to 120 m: 4 HIGH"
      and lines.last_items(4) == [
        "  Since yesterday: same rating",
        "    Below treeline on the route: UP from 1 LOW to 4 HIGH",
        "    Treeline above the route: down from 3 CONSIDERABLE to 2 MODERATE",
        "    Below treeline above the route: UP from 1 LOW to 4 HIGH",
      ]
  })
}

test "no band is compared with a bulletin that had expired" {
  with_front(:ridge, () => {
    publish(front_after_rise(), [front(Clock.now() - 48h)])
    lines = stretch_lines(run_command("routes"))
    expect lines.last()
      == "  Since yesterday: can't tell (yesterday: UNKNOWN, treat as at least 4 HIGH)"
    expect not lines.any(line => line.contains("the route: "))
  })
}

// ## Bands, on random days
// Two regions share the wall, and their border, treelines and ratings may all change overnight.

data Zone { bottom: Int, top: Int, levels: [Level; 3] }
data Zones { border: Int, west: Zone, east: Zone }

// With the lowest treeline, the route is in the alpine. With the highest, the wall has no alpine.
fn drawn_zone(edit rng: random.Rng) -> Zone {
  (bottom, top) =
    [(1900, 2300), (1900, 2300), (1200, 1400), (1520, 2000), (2200, 2600)][rng.below(5)]
  Zone { bottom, top, levels: [1 + rng.below(5), 1 + rng.below(5), 1 + rng.below(5)] }
}

fn Zone.published(self, at: Moment, name: Str, edge: [(Int, Int)]) -> Text {
  region(name, bulletin(at, rating_names(@levels), []), edge, treeline(@bottom, @top))
}

fn Zones.published(self, at: Moment) -> List<Text> {
  [
    @west.published(at, "West", rectangle(east: @border)),
    @east.published(at, "East", rectangle(west: @border)),
  ]
}

fn Zone.highest(self, band: Elevation, from: Int, to: Int) -> Int? {
  for x in from..=to {
    is_in_band = match band {
      :alpine => wall_height(x) >= @top
      :treeline => @bottom <= wall_height(x) <= @top
      :below_treeline => wall_height(x) <= @bottom
    }

    if is_in_band { return @levels[Int(band)] }
  }

  none
}

// The highest level of this band on the wall, from one x to another. The border runs through the
// centres of its cells, so they're in both regions.
fn Zones.highest(self, band: Elevation, from: Int, to: Int) -> Int? {
  sides = [@west.highest(band, from, min(to, @border)), @east.highest(band, max(from, @border), to)]
  sides.filter_map(level => level).max()
}

test "each band whose highest rating changed has a line, whatever the borders and treelines" (
  seed: u64,
) {
  var rng = random.new(seed)
  borders = [12, 30, 70, 105]
  before = Zones {
    border: borders[rng.below(4)],
    west: drawn_zone(edit rng),
    east: drawn_zone(edit rng),
  }

  var today = copy before
  if rng.below(2) == 0 { today.border = borders[rng.below(4)] }
  if rng.below(2) == 0 { today.west = drawn_zone(edit rng) }
  if rng.below(2) == 0 { today.east = drawn_zone(edit rng) }

  var expected = List<Text>()
  for (place, from, to) in [("on the route", 10, 14), ("above the route", 15, 110)] {
    for band in Elevation.all {
      (some(was), some(now)) =
        (before.highest(band, from, to), today.highest(band, from, to)) else continue
      if was == now { continue }
      expected.push("    {band_line(band, place, was, now)}")
    }
  }

  with_wall(() => {
    publish(today.published(Clock.now()), before.published(Clock.now() - 24h))
    set_routes([route("Foot", [(10, 30), (14, 30)])])
    lines = change_lines(run_command("routes"))
    expect lines[1..] == expected
    expect lines[0].ends_with("same rating and problems")
      == (expected.is_empty() and lines[0].contains("same"))
  })
}

// ## Problems

fn slab_bulletin(at: Moment, bands: [Str]) -> Text {
  bulletin(at, ["high", "low", "low"], bands.map(band => problem("Slab", [band], ["w"])))
}

// Two regions with one treeline, which meet at this x. Each has a slab in the bands given.
fn split_wall(at: Moment, border: Int, west: (Str, [Str]), east: (Str, [Str])) -> List<Text> {
  [
    region(west.0, slab_bulletin(at, west.1), rectangle(east: border)),
    region(east.0, slab_bulletin(at, east.1), rectangle(west: border)),
  ]
}

test "a problem that spreads to a second region above the route is new there" {
  with_wall(() => {
    publish(
      split_wall(Clock.now(), 100, ("Valley", ["alpine"]), ("Summit", ["alpine"])),
      split_wall(Clock.now() - 24h, 100, ("Valley", ["alpine"]), ("Summit", [])),
    )
    expect run_command("routes").stdout.contains(
      "Since yesterday: same rating\n      New: Slab above the route in Summit: alpine W\n\n"
    )
  })
}

test "on unseen ground, a problem is followed by its region's name and its band" {
  with_wall(() => {
    publish(
      split_wall(Clock.now(), 100, ("Valley", ["alpine", "treeline"]), ("Summit", ["alpine"])),
      split_wall(Clock.now() - 24h, 100, ("Valley", ["alpine"]), ("Summit", [])),
    )
    lose_tiles("")
    expect run_command("routes").stdout.lines().filter(line => line.contains("Perhaps")) == [
      "      Perhaps new: Slab perhaps on unseen ground in Valley: treeline",
      "      Perhaps new: Slab perhaps on unseen ground in Summit: alpine",
    ]
  })
}

// ## Problems, on random days
// Two regions share the wall, and the border between them may move or the regions be renamed.

data Side { name: Text, slab: List<Elevation> }
data Split { border: Int, west: Side, east: Side }

fn drawn_side(edit rng: random.Rng, name: Str) -> Side {
  Side {
    name: if rng.below(3) == 0 { "Upper {name}" } else { name },
    slab: Elevation.all.filter(_ => rng.below(3) > 0),
  }
}

// The border is in the forest, at treeline, or at one of two places in the alpine.
fn drawn_split(edit rng: random.Rng) -> Split {
  Split {
    border: [30, 70, 95, 105][rng.below(4)],
    west: drawn_side(edit rng, "Valley"),
    east: drawn_side(edit rng, "Summit"),
  }
}

fn Split.published(self, at: Moment) -> List<Text> {
  (west, east) = (@west.slab.map(band => band.name), @east.slab.map(band => band.name))
  split_wall(at, @border, (@west.name, west), (@east.name, east))
}

// The region and bands by which there's a slab at this x.
fn Split.slabs_at(self, x: Int) -> List<(Text, Elevation)> {
  side = if x < @border { @west } else { @east }
  side.slab
    .filter(band => match band {
      :alpine => wall_height(x) >= 2300
      :treeline => 1900 <= wall_height(x) <= 2300
      :below_treeline => wall_height(x) <= 1900
    })
    .map(band => (side.name, band))
}

// The slabs on ground that had none on the other day, less any that it listed in the same words.
fn Split.slabs_beyond(self, other: Split) -> Set<(Text, Elevation)> {
  wall = List.filled_by(100, at => 11 + at)
  Set.of(wall.filter(x => other.slabs_at(x).is_empty()).flat_map(x => @slabs_at(x)))
    .difference(Set.of(wall.flat_map(x => other.slabs_at(x))))
}

test "a problem has changed if it came to some ground or left it, whatever the borders" (
  seed: u64,
) {
  var rng = random.new(seed)
  (today, before) = (drawn_split(edit rng), drawn_split(edit rng))
  with_wall(() => {
    publish(today.published(Clock.now()), before.published(Clock.now() - 24h))
    report = run_command("routes").stdout
    expect slabs_in(report, "New: ") == today.slabs_beyond(before)
    expect slabs_in(report, "No longer listed: ") == before.slabs_beyond(today)
  })
}
