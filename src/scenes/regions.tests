// Regions that overlap, leave ground uncovered or can't be read.
import random
import server/scenarios { CommandResult, Peers, run_command }
import ./geojson { bulletin, rectangle, region, route, scale, with_member }
import ./model { Day, drawn_forecast }
import ./reading { change_lines, headlines, stretch_lines, summary, summary_threats }
import ./servers { Servers, publish }
import ./stages {
  front, ridge_overhead, set_routes, summit, valley, wall_today, wall_yesterday, with_front,
  with_wall,
}

with scenarios, Peers = Servers()

test "a slope in no region is unknown, though the route is in one" {
  with_wall(() => {
    issue = bulletin(Clock.now(), ["moderate", "low", "low"], [])
    regions = [valley(issue)]
    publish(regions, regions)
    run = run_command("routes")
    expect run.exit_code == 1
      and headlines(run)[1..]
        == ["0 to 500 m: 2 MODERATE", "500 to 719 m: UNKNOWN, treat as at least 2 MODERATE"]
    expect run.stdout.contains("Unknown: no bulletin covers some of this ground\n")
  })
}

test "a third region that overlaps the others counts too" {
  with_wall(() => {
    mild = bulletin(Clock.now(), ["low", "low", "low"], [])
    severe = bulletin(Clock.now(), ["extreme", "low", "low"], [])
    crest = region("Crest", severe, rectangle(100, 120, 20, 22))
    regions = [valley(mild), summit(mild), crest]
    publish(regions, regions)
    expect headlines(run_command("routes")) == [
      "Wall Creek: 5 EXTREME",
      "0 to 250 m: 1 LOW",
      "250 to 500 m: 5 EXTREME",
      "500 to 719 m: 1 LOW",
    ]
  })
}

test "a treeline can be written with a point" {
  with_front(() => {
    plain = run_command("routes")
    days = [Clock.now(), Clock.now() - 24h].map(at => {
      [region("Front", bulletin(at), trees: `{"bottom": 1900.0, "top": 2300.0}`)]
    })

    publish(days[0], days[1])
    run = run_command("routes")
    expect summary(run) == ["Foot: 4 HIGH; same highest rating; start zones threaten 120 of 120 m"]
    expect run == plain and not run.stdout.contains("Warning")
  })
}

// ## Regions that were there yesterday

// Front is low on both days. Yesterday Back also covered the face, and was rated higher.
fn run_after_back(back_today: [Text]) -> CommandResult {
  (now, then) = (Clock.now(), Clock.now() - 24h)
  publish([region("Front", bulletin(now, ["low"; 3], []))] + back_today, [
    region("Front", bulletin(then, ["low"; 3], [])),
    region("Back", bulletin(then), rectangle(west: 60)),
  ])
  run_command("routes")
}

const slab_in_back = "Wind slab above the route in Back: alpine W (no clear aspect)"

test "an overlapping region that drops out of today's answer reads as an improvement" {
  with_front(() => {
    run = run_after_back([])
    expect run.exit_code == 0 and stretch_lines(run)[0] == "0 to 120 m: 1 LOW"
    expect change_lines(run) == [
      "  Since yesterday: down from 4 HIGH",
      "    Alpine above the route: down from 4 HIGH to 1 LOW",
      "    Treeline above the route: down from 3 CONSIDERABLE to 1 LOW",
      "    No longer listed: {slab_in_back}",
    ]
  })
}

test "an overlapping region that only loses its bulletin is unknown" {
  with_front(() => {
    run = run_after_back([region("Back", "null", rectangle(west: 60))])
    expect run.exit_code == 1
      and stretch_lines(run)[..2]
        == ["0 to 120 m: UNKNOWN", "  Unknown: Back has no usable bulletin"]
    expect change_lines(run).last() == "    Perhaps still there: {slab_in_back}"
  })
}

// ## Regions that can't be read

const unreadable_doubt = "  Unknown: a region can't be read, and may cover this ground"
const far_east = rectangle(west: 1000, east: 1999)

test "a far region that can't be read today is unknown, and leaves Front's HIGH" {
  with_front(() => {
    mild = bulletin(Clock.now(), ["low"; 3], [])
    back = region("Back", mild, far_east)
    spoiled = each(
      with_member(back, each("geometry", "name"), "null"),
      region("Back", mild, far_east, trees: "null"),
      with_member(back, "bottom", "1900.5"),
    )
    publish([front(Clock.now()), spoiled], [front(Clock.now() - 24h)])
    run = run_command("routes")
    expect stretch_lines(run) == [
      "0 to 120 m: UNKNOWN, treat as at least 4 HIGH",
      unreadable_doubt,
      "  Rating is from slopes above the route in Front: alpine W (no clear aspect)",
      "  Wind slab above the route in Front: alpine W (no clear aspect)",
      "  Start zones: UNKNOWN, treat as at least 4 HIGH",
      ridge_overhead,
      "  Since yesterday: can't tell (yesterday: 4 HIGH)",
    ]
    expect run.exit_code == 1
      and run.stdout.lines()[1].starts_with("Warning: some of today's regions can't be read (")
    expect summary_threats(run) == "start zones threaten 120 of 120 m"
  })
}

test "a far region that can't be read yesterday leaves today known" {
  with_front(() => {
    then = Clock.now() - 24h
    back = region("Back", bulletin(then, ["low"; 3], []), far_east)
    yesterday = [front(then), with_member(back, "geometry", "null")]
    publish([front(Clock.now())], yesterday)
    run = run_command("routes")
    lines = stretch_lines(run)
    expect lines.last()
      == "  Since yesterday: can't tell (yesterday: UNKNOWN, treat as at least 4 HIGH)"
    expect run.exit_code == 0 and lines[0] == "0 to 120 m: 4 HIGH"
    expect run.stdout.lines()[1].starts_with("Warning: some of yesterday's regions can't be read (")
  })
}

test "the route's own region takes its bulletin with it, if it can't be read" {
  with_front(() => {
    publish([with_member(front(Clock.now()), "name", "null")], [front(Clock.now() - 24h)])
    run = run_command("routes")
    reason = `"features[0].properties.name": is needed`
    expect run.stdout.lines()[1] == "Warning: some of today's regions can't be read ({reason})"
    expect stretch_lines(run) == [
      "0 to 120 m: UNKNOWN",
      unreadable_doubt,
      "  Unknown: no bulletin covers some of this ground",
      "  Start zones: UNKNOWN",
      ridge_overhead,
      "  Since yesterday: can't tell (yesterday: 4 HIGH)",
      "    Perhaps still there: Wind slab above the route in Front: alpine W (no clear aspect)",
    ]
    expect run.exit_code == 1 and not run.stdout.contains("Bulletin for")
  })
}

// A region that would raise every rating, if it weren't spoiled in one of its parts or as a whole.
fn drawn_bad_region(edit rng: random.Rng, at: Moment) -> Text {
  whole = region("Front", bulletin(at, ["extreme", "extreme", "extreme"]))
  junk: [Str?] = [none, "null", "1900.5", `""`, "true", "[]", "[[[0, 0]]]", `{"n": 1}`]
  value = junk[rng.below(junk.size)]
  parts = ["geometry", "type", "coordinates", "properties", "name", "treeline", "bottom", "top"]
  part = parts.get(rng.below(parts.size + 1)) else return "{value else "7"}"
  with_member(whole, part, value)
}

test "regions that can't be read make each stretch unknown, and take nothing from the others" (
  seed: u64,
) {
  var rng = random.new(seed)
  is_today = each(true, false)
  with_wall(() => {
    (now, then) = (Clock.now(), Clock.now() - 24h)
    at = if is_today { now } else { then }
    forecasts = Day { valley: drawn_forecast(edit rng), summit: drawn_forecast(edit rng) }
    sound: List<Text> = [
      valley(forecasts.valley.published(at)),
      summit(forecasts.summit.published(at)),
    ]
    var spoiled = copy sound
    for _ in 0..=rng.below(2) {
      spoiled.insert(rng.below(spoiled.size + 1), drawn_bad_region(edit rng, at))
    }

    set_routes([route("Foot", [(10, 5), (12, 5)])])
    runs = [sound, spoiled].map(regions => {
      if is_today { publish(regions, wall_yesterday()) } else { publish(wall_today(), regions) }
      run_command("routes")
    })

    day = if is_today { "today" } else { "yesterday" }
    first = spoiled.find_where(item => not sound.has(item)) else panic("one was added")
    warning = "Warning: some of {day}'s regions can't be read (\"features[{first}]"
    expect runs[1].stdout.lines()[1].starts_with(warning) and runs[1].stdout.count("Warning") == 1
    expect runs[1].exit_code == if is_today { 1 } else { 0 }

    level = forecasts.level(true)
    rated = "{level} {scale[level].upper_ascii()}"
    label = if level > 1 { "UNKNOWN, treat as at least {rated}" } else { "UNKNOWN" }
    (plain, lines) = (stretch_lines(runs[0]), stretch_lines(runs[1]))
    expect lines.has(
      if is_today {
        "0 to 48 m: {label}"
      } else {
        "  Since yesterday: can't tell (yesterday: {label})"
      }
    )
    expect lines.has(unreadable_doubt) == is_today
    for line in plain {
      if ["  Unknown: ", "  Rating is from ", "  Slab "].any(start => line.starts_with(start)) {
        expect lines.has(line)
      }
    }

    expect not runs[1].stdout.contains(if is_today { "No longer listed: " } else { "New: " })
  })
}
