// The summary, which has a line for each route.
import random
import server/scenarios { CommandResult, Peers, run_command, set_peer }
import ./geojson { bulletin, rectangle, region, route, scale }
import ./reading { no_start_zone, sections, summary, summary_threats, zone_lines }
import ./servers { Servers, lose_tiles, publish, set_hole }
import ./stages { foot, front, run_along, run_foot, set_routes, with_front, with_wall }

with scenarios, Peers = Servers()

test "the summary comes between the report's first line and the bulletins" {
  with_front(() => {
    run = run_command("routes")
    expect run.exit_code == 0
      and run.stdout.lines()[..6] == [
        "Approach report, Mon 1 Mar 2027 02:00 MST",
        "",
        "Summary",
        "  Foot: 4 HIGH; same highest rating; start zones threaten 120 of 120 m",
        "",
        "Bulletin for Front: alpine 4 HIGH, treeline 3 CONSIDERABLE, below treeline 1 LOW",
      ]
  })
}

test "the summary comes after the warnings, even if there are no bulletins" {
  with_wall(() => {
    set_peer("bulletins", :status(404))
    expect run_command("routes").stdout.lines()[1..8] == [
      "Warning: today's bulletins couldn't be fetched (status 404)",
      "Warning: yesterday's bulletins couldn't be fetched (status 404)",
      "",
      "Summary",
      "  Wall Creek: UNKNOWN; can't tell (yesterday: UNKNOWN); start zones UNKNOWN",
      "",
      "Wall Creek: UNKNOWN",
    ]
  })
}

test "each route has a line in the summary, in the file's order, even if it's there twice" {
  with_front(:gully, () => {
    fan = route("Fan", [(10, 10), (10, 5)])
    set_routes([fan, route("Apron", [(10, 9), (10, 4)]), fan])
    run = run_command("routes")
    expect run.exit_code == 0
      and summary(run) == [
        "Fan: 1 LOW; same highest rating; no start zone found, which doesn't rule out a slide",
        "Apron: 4 HIGH; same highest rating; start zones threaten 120 of 120 m",
        "Fan: 1 LOW; same highest rating; no start zone found, which doesn't rule out a slide",
      ]
  })
}

// ## The change since yesterday

test "the summary says what the route's rating has risen or fallen from" {
  with_front(() => {
    days: [([Str; 3], Str)] = [
      (["moderate", "moderate", "moderate"], "UP from 2 MODERATE"),
      (["extreme", "high", "low"], "down from 5 EXTREME"),
    ]
    for (ratings, change) in days {
      yesterday = [region("Front", bulletin(Clock.now() - 24h, ratings))]
      publish([front(Clock.now())], yesterday)
      run = run_command("routes")
      expect run.exit_code == 0
        and summary(run) == ["Foot: 4 HIGH; {change}; start zones threaten 120 of 120 m"]
    }
  })
}

test "the summary doesn't compare today with a bulletin that had expired" {
  with_front(() => {
    (rated, label) = each(("moderate", "2 MODERATE"), ("high", "4 HIGH"), ("extreme", "5 EXTREME"))
    publish([front(Clock.now())], [region("Front", bulletin(Clock.now() - 48h, [rated; 3], []))])
    run = run_command("routes")
    change = "can't tell (yesterday: UNKNOWN, treat as at least {label})"
    expect run.exit_code == 0
      and summary(run) == ["Foot: 4 HIGH; {change}; start zones threaten 120 of 120 m"]
  })
}

test "the summary shows a rise in one band, even on a route that's 0 m long" {
  with_front(() => {
    publish(
      [region("Front", bulletin(Clock.now(), ["high", "high", "high"]))],
      [region("Front", bulletin(Clock.now() - 24h, ["high", "low", "low"]))],
    )
    set_routes([foot(), route("Spot", [(10, 10), (10, 10)])])
    run = run_command("routes")
    expect run.exit_code == 0
      and summary(run) == [
        "Foot: 4 HIGH; same highest rating, but UP on 120 m; start zones threaten 120 of 120 m",
        "Spot: 4 HIGH; same highest rating, but UP on 0 m; start zones threaten 0 of 0 m",
      ]
  })
}

// North covers the cells with y < 0, and South covers the rest.
fn north_and_south(north: Str, south: Str) -> List<Text> {
  [region("North", north, rectangle(south: -1)), region("South", south, rectangle(north: -1))]
}

const all_of_traverse = "start zones threaten 1,437 of 1,437 m"

fn run_traverse_after(yesterday: [Text], north: Str, south: Str) -> CommandResult {
  publish(north_and_south(north, south), yesterday)
  set_routes([route("Traverse", [(10, 30), (10, -30)])])
  run_command("routes")
}

// Yesterday North was moderate and South was high.
fn run_traverse(north: Str, south: Str) -> CommandResult {
  then = Clock.now() - 24h
  yesterday = north_and_south(bulletin(then, ["moderate"; 3], []), bulletin(then, ["high"; 3], []))
  run_traverse_after(yesterday, north, south)
}

test "the summary compares each day's highest rating, whichever stretch had it" {
  with_front(() => {
    south = bulletin(Clock.now(), ["moderate"; 3], [])
    moved = run_traverse(bulletin(Clock.now(), ["high"; 3], []), south)
    eased = run_traverse(bulletin(Clock.now(), ["considerable"; 3], []), south)
    expect moved.exit_code == 0 and eased.exit_code == 0
    rest = "but UP on 687 m; {all_of_traverse}"
    expect summary(moved) == ["Traverse: 4 HIGH; same highest rating, {rest}"]
    expect summary(eased) == ["Traverse: 3 CONSIDERABLE; down from 4 HIGH, {rest}"]
  })
}

test "the summary shows a rise on part of a route whose highest rating fell" {
  with_front(() => {
    (now, then) = (Clock.now(), Clock.now() - 24h)
    yesterday = north_and_south(bulletin(then, ["low"; 3], []), bulletin(then, ["extreme"; 3], []))
    run = run_traverse_after(
      yesterday,
      bulletin(now, ["high"; 3], []),
      bulletin(now, ["low"; 3], []),
    )
    expect run.exit_code == 0
      and summary(run)
        == ["Traverse: 4 HIGH; down from 5 EXTREME, but UP on 687 m; {all_of_traverse}"]
  })
}

test "the summary shows a rise on part of a route that was partly unknown yesterday" {
  with_front(() => {
    (now, then) = (Clock.now(), Clock.now() - 24h)
    yesterday =
      north_and_south(bulletin(then, ["low"; 3], []), bulletin(then - 24h, ["low"; 3], []))
    run = run_traverse_after(
      yesterday,
      bulletin(now, ["extreme"; 3], []),
      bulletin(now, ["low"; 3], []),
    )
    change = "can't tell (yesterday: UNKNOWN), but UP on 437 m"
    expect run.exit_code == 0
      and summary(run) == ["Traverse: 5 EXTREME; {change}; {all_of_traverse}"]
  })
}

test "a lost bulletin doesn't read as a fall or as no change, and doesn't hide a rise elsewhere" {
  with_front(() => {
    (north, label, change) = each(
      ("moderate", "2 MODERATE", "can't tell (yesterday: 4 HIGH)"),
      ("high", "4 HIGH", "can't tell (yesterday: 4 HIGH), but UP on 437 m"),
      ("extreme", "5 EXTREME", "UP from 4 HIGH"),
    )
    run = run_traverse(bulletin(Clock.now(), [north; 3], []), "null")
    expect run.exit_code == 1
      and summary(run)
        == ["Traverse: UNKNOWN, treat as at least {label}; {change}; {all_of_traverse}"]
  })
}

// ## The threatened metres

test "the summary adds up the stretches that have a threat, even one that's 0 m long" {
  with_front(() => {
    set_routes([
      route("Foot", [(-36, 15), (-36, 10)]),
      route("Across", [(-80, 10), (20, 10)]),
      route("Loop", [(-20, 10), (-70, 10), (-70, 30), (-20, 30)]),
      route("Foot", [(10, 10), (10, 10)]),
    ])
    run = run_command("routes")
    expect run.exit_code == 0
      and summary(run) == [
        "Foot: 4 HIGH; same highest rating; {no_start_zone}",
        "Across: 4 HIGH; same highest rating; start zones threaten 1,395 of 2,395 m",
        "Loop: 4 HIGH; same highest rating; start zones threaten 1,124 of 2,874 m",
        "Foot: 4 HIGH; same highest rating; start zones threaten 0 of 0 m",
      ]
  })
}

// The route is just below the ridge, which isn't steep enough to be a start zone.
test "a start zone on the route counts in the summary, with none overhead" {
  with_front(() => {
    run = run_along(99)
    expect zone_lines(run) == ["  Start zones: 4 HIGH", "    On the route: up to 37°"]
    expect summary(run) == ["Foot: 4 HIGH; same highest rating; start zones threaten 120 of 120 m"]
  })
}

test "the summary doesn't say that no start zone was found, if a missing tile hides the face" {
  with_front(() => {
    lose_tiles("2932")
    run = run_along(-20)
    label = "UNKNOWN, treat as at least 4 HIGH"
    expect run.exit_code == 1
      and summary(run) == ["Foot: {label}; can't tell (yesterday: {label}); start zones UNKNOWN"]
  })
}

fn run_across(options: Str = "") -> CommandResult { run_foot((-80, 10), (20, 10), options) }

test "the threatened metres are a lower bound, if missing tiles may hide more" {
  with_front(() => {
    for row in 5472..=5474 { lose_tiles("2932/{row}") }
    run = run_foot((10, 10), (10, 250))
    expect run.exit_code == 1
      and summary_threats(run) == "start zones threaten at least 1,500 of 5,752 m"
  })
}

test "the threatened metres are a lower bound, if ground beyond the reach may hide more" {
  with_front(() => {
    run = run_across("--reach 2")
    expect run.exit_code == 1
      and summary_threats(run) == "start zones threaten at least 895 of 2,395 m"
  })
}

test "the threatened metres are exact, if the only hole is above a stretch that has a threat" {
  with_front(() => {
    set_hole(70, 19)
    run = run_command("routes")
    expect run.exit_code == 1 and summary_threats(run) == "start zones threaten 120 of 120 m"
  })
}

test "the threatened metres are exact under an expired bulletin" {
  with_front(() => {
    publish([front(Clock.now() - 24h)], [front(Clock.now() - 24h)])
    run = run_across()
    expect run.exit_code == 1 and summary_threats(run) == "start zones threaten 1,395 of 2,395 m"
  })
}

// ## A plain model, which adds up the rest of the report

// One stretch as the report prints it, with its label on each day.
data Printed {
  start: Int,
  end: Int,
  today: Text,
  yesterday: Text,
  has_threat: Bool,
  has_gap: Bool,
  is_up: Bool,
}

fn printed_metres(text: Str) -> Int { text.replace(",", "").to_int() else panic("it's a number") }

fn printed_stretches(section: Str) -> List<Printed> {
  var stretches = List<Printed>()
  for line in section.lines()[1..] {
    if line.trim().cut_text(" m: ") is (span, some(today)) {
      (start, some(end)) = span.cut_text(" to ") else panic("a stretch has two ends")
      stretches.push(Printed {
        start: printed_metres(start),
        end: printed_metres(end),
        today,
        yesterday: today,
        has_threat: false,
        has_gap: false,
        is_up: false,
      })
    }

    edit last = stretches[stretches.size - 1]
    if line.contains("On the route: ") or line.contains("Overhead: ") { last.has_threat = true }
    if line.contains("terrain is missing") or line.contains("wasn't traced") { last.has_gap = true }
    if line.contains("UP") { last.is_up = true }
    if line.trim().strip_prefix("Since yesterday: ") is some(change) {
      was = change.cut_text("from ").1 else change.cut_text("yesterday: ").1 else continue
      last.yesterday = was.trim_suffix(")")
    }
  }

  stretches
}

// The highest level in these labels, and whether they're all known. No band is rated low here, so a
// label never hides its level.
fn highest_of(labels: [Text]) -> (Int, Bool) {
  levels = labels.flat_map(label => label.words().filter_map(word => word.to_int()))
  (levels.max() else 0, not labels.any(label => label.contains("UNKNOWN")))
}

// Adds up a route's part of the report, as a guide would by hand.
fn summed_up(section: Str) -> Text {
  stretches = printed_stretches(section)
  (today, is_known) = highest_of(stretches.map(one => one.today))
  (before, was_known) = highest_of(stretches.map(one => one.yesterday))
  doubt = if was_known { "" } else { "UNKNOWN, treat as at least " }
  was = if before == 0 { "UNKNOWN" } else { "{doubt}{before} {scale[before].upper_ascii()}" }
  change = if was_known and today > before {
    "UP from {was}"
  } else if not (is_known and was_known) {
    "can't tell (yesterday: {was})"
  } else if today < before {
    "down from {was}"
  } else {
    "same highest rating"
  }

  risen = stretches.filter(one => one.is_up)
  rise = if risen.is_empty() or change.starts_with("UP from") {
    ""
  } else {
    ", but UP on {risen.sum(one => one.end - one.start).with_commas()} m"
  }

  threatened = stretches.filter(one => one.has_threat)
  (metres, length) = (threatened.sum(one => one.end - one.start), stretches[stretches.size - 1].end)
  expect metres <= length
  threats = if not threatened.is_empty() {
    bound = if stretches.any(one => one.has_gap and not one.has_threat) { "at least " } else { "" }
    "start zones threaten {bound}{metres.with_commas()} of {length.with_commas()} m"
  } else if is_known {
    no_start_zone
  } else {
    "start zones UNKNOWN"
  }

  "{section.lines()[0]}; {change}{rise}; {threats}"
}

// It's sometimes absent or expired.
fn drawn_bulletin(edit rng: random.Rng, at: Moment) -> Text {
  ratings = [scale[2 + rng.below(4)], scale[2 + rng.below(4)], scale[2 + rng.below(4)]]
  match rng.below(8) {
    0 => "null"
    1 => bulletin(at - 24h, ratings, [])
    else => bulletin(at, ratings, [])
  }
}

// The routes wander over the border, and in and out of the face's reach.
test "the summary agrees with what the rest of the report adds up to" (seed: u64) {
  var rng = random.new(seed)
  routes = List.filled_by(2, at => {
    route("Walk {at}", List.filled_by(3, _ => (rng.below(30) - 55, rng.below(20) - 10)))
  })

  with_wall(() => {
    days = [Clock.now(), Clock.now() - 24h].map(at => {
      north_and_south(drawn_bulletin(edit rng, at), drawn_bulletin(edit rng, at))
    })

    publish(days[0], days[1])
    set_routes(routes)
    run = run_command("routes")
    walks = sections(run, "Walk ")
    expect walks.size == 2 and summary(run) == walks.map(section => summed_up(section))
  })
}

fn lose_some_terrain(edit rng: random.Rng) {
  if rng.below(2) == 0 {
    set_hole(rng.below(160) - 60, rng.below(40) + 44)
  } else {
    lose_tiles("{2931 + rng.below(3)}/{5471 + rng.below(2)}", optional: true)
  }
}

// The route runs south along the face, from one row of tiles into the next.
test "missing terrain never lowers the threatened metres without the summary saying so" (
  seed: u64,
) {
  var rng = random.new(seed)
  from = (rng.below(70) - 50, 44)
  to = (rng.below(70) - 50, 84)
  with_front(() => {
    whole = run_foot(from, to)
    lose_some_terrain(edit rng)
    run = run_foot(from, to, "--reach {[2, 3, 10, 10][rng.below(4)]}")
    threats = summary_threats(run)
    expect threats == summary_threats(whole)
      or threats == "start zones UNKNOWN"
      or threats.starts_with("start zones threaten at least ")
    expect whole.exit_code == 0
    expect summary(run) == sections(run, "Foot: ").map(section => summed_up(section))
  })
}
