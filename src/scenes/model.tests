// Compares the whole report with a plain model, on random bulletins for the wall. The model is
// written from the spec, and shares no code with the program. All of the wall faces west.
import random
import server/scenarios { Peers, run_command }
import ./geojson { bulletin, problem, route, scale }
import ./reading { no_start_zone, sections, summary }
import ./servers { Servers, publish }
import ./stages { set_routes, summit, valley, with_wall }

with scenarios, Peers = Servers()

pub type Elevation = alpine | treeline | below_treeline
pub type Level = Int where 0 <= it <= 5  // 0 leaves a band unrated.
pub type Facing = w | e

pub fn rating_names(levels: [Level; 3]) -> [Str; 3] {
  [scale[levels[0]], scale[levels[1]], scale[levels[2]]]
}

// One region's bulletin. A slab may name a band, an aspect, both or neither.
pub data Forecast {
  levels: [Level; 3],
  hours_old: Int,
  hours_valid: Int,
  slab: (Elevation?, Facing?)?,
}

pub data Day { valley: Forecast, summit: Forecast, has_bad_region: Bool = false }

fn Forecast.is_expired(self) -> Bool { @hours_old >= @hours_valid or @hours_old >= 72 }

// Most generated days would be unknown, so these are drawn to make that the exception.
pub fn drawn_forecast(edit rng: random.Rng) -> Forecast {
  var levels: [Level; 3] = [0; 3]
  for edit level in levels {
    if rng.below(16) > 0 { level = 1 + rng.below(5) }
  }

  slab = (Elevation.all.get(rng.below(4)), Facing.all.get(rng.below(3)))
  (hours_old, hours_valid) = match rng.below(16) {
    0 => (10, 9)
    1 => (73, 9000)
    2 => (71, 9000)
    else => (10, 11)
  }

  Forecast { levels, hours_old, hours_valid, slab: if rng.below(4) > 0 { slab } else { none } }
}

pub fn Forecast.published(self, at: Moment) -> Text {
  var problems = List<Text>()
  if @slab is some((band, facing)) {
    bands = Elevation.all.filter(one => one == band).map(one => one.name)
    aspects = Facing.all.filter(one => one == facing).map(one => one.name)
    problems.push(problem("Slab", bands, aspects))
  }

  bulletin(at, rating_names(@levels), problems, 1h * @hours_old, 1h * @hours_valid)
}

fn drawn_day(edit rng: random.Rng) -> Day {
  Day {
    valley: drawn_forecast(edit rng),
    summit: drawn_forecast(edit rng),
    has_bad_region: rng.below(10) == 0,
  }
}

fn Day.bad_regions(self) -> List<Text> {
  if @has_bad_region { [`{"geometry": null}`] } else { [] }
}

// The bands of the wall above a route. Only the northern route has Summit above it.
fn Day.wall(self, is_north: Bool) -> List<(Str, Forecast, Elevation)> {
  top: (Str, Forecast, Elevation) = if is_north {
    ("Summit", @summit, :alpine)
  } else {
    ("Valley", @valley, :alpine)
  }

  [("Valley", @valley, :below_treeline), ("Valley", @valley, :treeline), top]
}

pub fn Day.level(self, is_north: Bool) -> Int {
  @wall(is_north).map(((_, forecast, band)) => Int(forecast.levels[Int(band)])).max() else 0
}

fn Day.is_known(self, is_north: Bool) -> Bool {
  not @has_bad_region
    and @wall(is_north)
      .all(((_, forecast, band)) => not forecast.is_expired() and forecast.levels[Int(band)] > 0)
}

fn Day.label(self, is_north: Bool) -> Text {
  level = @level(is_north)
  rated = "{level} {scale[level].upper_ascii()}"
  if @is_known(is_north) {
    rated
  } else if level > 1 {
    "UNKNOWN, treat as at least {rated}"
  } else {
    "UNKNOWN"
  }
}

// The region and band of each part of the wall that has a slab.
fn Day.slabs(self, is_north: Bool) -> List<(Text, Elevation)> {
  @wall(is_north).filter_map(((name, forecast, band)) => {
    (named_band, facing) = try forecast.slab
    if (named_band else band) != band or facing == :e { return none }
    some(("{name}", band))
  })
}

pub fn band_line(band: Elevation, place: Str, was: Int, now: Int) -> Text {
  title = ["Alpine", "Treeline", "Below treeline"][Int(band)]
  way = if now > was { "UP" } else { "down" }
  "{title} {place}: {way} from {was} {scale[was].upper_ascii()} to {now} {scale[now].upper_ascii()}"
}

// The route is in the wall's lowest band.
fn Day.band_lines(self, before: Day, is_north: Bool) -> List<Text> {
  if not (@is_known(is_north) and before.is_known(is_north)) { return [] }
  parts = [
    ("on the route", 0),
    ("above the route", 2),
    ("above the route", 1),
    ("above the route", 0),
  ]
  parts.filter_map(((place, at)) => {
    (_, forecast, band) = @wall(is_north)[at]
    (was, now) = (before.wall(is_north)[at].1.levels[Int(band)], forecast.levels[Int(band)])
    if was == now { none } else { band_line(band, place, was, now) }
  })
}

// Reads back the slabs above a route from the lines that begin with this heading.
pub fn slabs_in(section: Str, heading: Str) -> Set<(Text, Elevation)> {
  Set.of(section.lines().flat_map(line => {
    rest = line.trim().strip_prefix("{heading}Slab above the route in ") else return []
    (name, some(bands)) = rest.cut_text(": ") else return []
    Elevation.all
      .filter(band => bands.split_text("; ").has("{band.name.replace("_", " ")} W"))
      .map(band => ("{name}", band))
  }))
}

test "the report agrees with a plain model, and never says safe" (seed: u64) {
  var rng = random.new(seed)
  (today, before) = (drawn_day(edit rng), drawn_day(edit rng))
  with_wall(() => {
    // The regions come in a different order each day, as they may when they're redrawn.
    (now, then) = (Clock.now(), Clock.now() - 24h)
    publish(
      today.bad_regions()
        + [valley(today.valley.published(now)), summit(today.summit.published(now))],
      before.bad_regions()
        + [summit(before.summit.published(then)), valley(before.valley.published(then))],
    )
    set_routes([route("North", [(10, 5), (12, 5)]), route("South", [(10, 30), (12, 30)])])
    run = run_command("routes")
    expect run.exit_code == if today.is_known(true) and today.is_known(false) { 0 } else { 1 }
    expect run.stderr == "" and not run.stdout.lower_ascii().contains("safe")

    for (name, is_north) in [("North", true), ("South", false)] {
      section = sections(run, name)[0]
      (label, was) = (today.label(is_north), before.label(is_north))
      expect section.starts_with("{name}: {label}\n  0 to 48 m: {label}\n")

      (is_known, was_known) = (today.is_known(is_north), before.is_known(is_north))
      rise = today.level(is_north) - before.level(is_north)
      trend = if not (is_known and was_known) {
        "can't tell (yesterday: {was})"
      } else if rise == 0 {
        "same rating"
      } else if rise > 0 {
        "UP from {was}"
      } else {
        "down from {was}"
      }

      expect section.contains("Since yesterday: {trend}")
      bands = today.band_lines(before, is_north)
      but = if bands.any(line => line.contains("UP")) { ", but UP on 48 m" } else { "" }
      overall = if was_known and rise > 0 {
        "UP from {was}"
      } else {
        trend.replace("same rating", "same highest rating") + but
      }

      threats = if is_known { no_start_zone } else { "start zones UNKNOWN" }
      expect summary(run)[if is_north { 0 } else { 1 }] == "{name}: {label}; {overall}; {threats}"
      after_trend = section.cut_text("Since yesterday").1 else ""
      expect after_trend.lines()[1..].first_items(bands.size).map(line => "{line.trim()}") == bands
      expect section.count("the route: ") == bands.size
      expect section.contains("Unknown: ") == not is_known

      // The wall is inclined 23°, so it has no start zones.
      zones = if is_known { "none found, which doesn't rule out a slide" } else { label }
      expect section.contains("\n    Start zones: {zones}\n    Since yesterday: ")

      (slabs, old_slabs) = (today.slabs(is_north), before.slabs(is_north))
      expect slabs_in(section, "") == Set.of(slabs)
      expect section.contains("No listed problem") == (is_known and slabs.is_empty())
      expect slabs_in(section, if was_known { "New: " } else { "Perhaps new: " })
        == Set.of(slabs).difference(Set.of(old_slabs))
      expect slabs_in(
        section,
        if is_known { "No longer listed: " } else { "Perhaps still there: " },
      ) == Set.of(old_slabs).difference(Set.of(slabs))
    }
  })
}
