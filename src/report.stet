// Lays out the report.
import printf
import zone { Zone }
import ./assessment { route_rating }
import ./bulletin { Band, Bulletin, Region }
import ./findings { Findings, RouteFindings, StretchFindings }
import ./rating
import ./wording

const closing = [
  "This report clears no route. It maps a regional forecast onto a coarse grid, and avalanches",
  "can happen at any rating. Read the full bulletins, and judge the conditions in the field.",
  "Slopes behind a closed hollow of more than about 1 square km aren't traced.",
]

// `has_unknowns` is about today. Not knowing yesterday takes nothing from today's ratings.
pub data Report { text: Text, has_unknowns: Bool }

pub fn write(found: Findings, now: Moment, local: Zone) -> Report {
  // Every line about every route is in the text.
  claim every route in found.routes {
    every line in route_lines(route, found, now) {
      result.text.contains(printf.replace_control_chars(line))
    }
  }

  claim every line in summary_lines(found, now) {
    result.text.contains(printf.replace_control_chars(line))
  }

  // **One unknown stretch is enough,** on any route.
  claim every route in found.routes {
    every stretch in route.stretches {
      if rating.rate(stretch.today, now).is_unknown { result.has_unknowns }
    }
  }

  claim not result.has_unknowns or any route in found.routes {
    any stretch in route.stretches { rating.rate(stretch.today, now).is_unknown }
  }

  Report {
    text: printable(report_lines(found, now, local)),
    has_unknowns: found.routes.any(route => route_rating(route, :today, now).is_unknown),
  }
}

fn report_lines(found: Findings, now: Moment, local: Zone) -> List<Text> {
  claim every route in found.routes {
    every line in route_lines(route, found, now) { result.has(line) }
  }

  // The summary is whole, and comes straight after the warnings.
  claim result[1 + found.warnings.size..].starts_with(summary_lines(found, now))

  var lines: List<Text> = ["Approach report, {local_time(now, local)}"]
  for warning in found.warnings { lines.push(wording.warning_line(warning)) }
  lines += summary_lines(found, now)
  for region in regions_touched(found) { lines += region_lines(region, now, local) }
  for route in found.routes { lines += route_lines(route, found, now) }
  lines.push("")
  for line in closing { lines.push(line) }
  lines
}

// Names come from outside, and mustn't be able to add a line or rewrite one on a terminal.
fn printable(lines: [Text]) -> Text {
  claim every line in lines { result.contains(printf.replace_control_chars(line)) }

  lines.map(line => printf.replace_control_chars(line) + "\n").join("")
}

fn local_time(at: Moment, local: Zone) -> Text { local.format("%a %-d %b %Y %H:%M %Z", at) }

fn regions_touched(found: Findings) -> List<Region> {
  var regions = List<Region>()
  for route in found.routes {
    for stretch in route.stretches {
      for slope in stretch.today.slopes { regions.push_unique(stretch.today.regions[slope.region]) }
    }
  }

  regions.sorted_by(region => region.name[..])
}

fn region_lines(region: Region, now: Moment, local: Zone) -> List<Text> {
  some(Bulletin { period: some(period), ratings, .. }) =
    region.bulletin else return ["", "Bulletin for {region.name}: UNKNOWN"]
  summary = if period.has(now) {
    Band.all.map(band => "{band.title} {wording.danger_name(ratings.of(band))}").join(", ")
  } else {
    "UNKNOWN"
  }

  [
    "",
    "Bulletin for {region.name}: {summary}",
    "  Issued {local_time(period.issued, local)}, valid until {local_time(period.expires, local)}",
  ]
}

fn route_heading(route: RouteFindings, now: Moment) -> Text {
  "{route.name}: {wording.label(route_rating(route, :today, now))}"
}

fn summary_lines(found: Findings, now: Moment) -> List<Text> {
  // **Every route has exactly one line,** in order, which begins with its heading.
  claim result.size == 2 + found.routes.size
  claim every at, route in found.routes {
    result[2 + at] == summary_line(route, found.day_before, now)
      and result[2 + at].starts_with("  {route_heading(route, now)}; ")
  }

  ["", "Summary"] + found.routes.map(route => summary_line(route, found.day_before, now))
}

fn summary_line(route: RouteFindings, then: Moment, now: Moment) -> Text {
  claim result.ends_with("; {summary_change(route, then, now)}; {summary_threats(route, now)}")

  "  {route_heading(route, now)}; {summary_change(route, then, now)}; {summary_threats(route, now)}"
}

fn summary_change(route: RouteFindings, then: Moment, now: Moment) -> Text {
  // **Not knowing one stretch never reads as an improvement,** or as no change, on either day.
  claim every stretch in route.stretches {
    if rating.rate(stretch.today, now).is_unknown
        or rating.rate(stretch.yesterday, then).is_unknown {
      result.starts_with("can't tell") or result.starts_with("UP from ")
    }
  }

  // **If a stretch says UP, so does its route's line.**
  claim every stretch in route.stretches {
    if any line in since_yesterday(stretch, then, now) { wording.says_up(line) } {
      result.starts_with("UP from ") or result.contains(", but UP on ")
    }
  }

  change = assessment.route_change(route, then, now)
  wording.route_change(change.trend, change.was, change.risen_metres)
}

fn summary_threats(route: RouteFindings, now: Moment) -> Text {
  // **One stretch that's UNKNOWN or has a threat is enough** not to say that none was found.
  claim result.starts_with("no start zone") == every stretch in route.stretches {
    not rating.rate(stretch.today, now).is_unknown
      and stretch.exposure.incline is none
      and stretch.exposure.overhead is none
  }

  // **Missing terrain never lowers the metres without the line saying so.**
  claim every stretch in route.stretches {
    if (stretch.gaps.size > 0 or stretch.is_cut_off)
        and stretch.exposure.incline is none
        and stretch.exposure.overhead is none {
      result.starts_with("start zones threaten at least ") or result == "start zones UNKNOWN"
    }
  }

  wording.route_threats(
    assessment.threatened_metres(route),
    assessment.may_hide_threats(route),
    route.length(),
    route_rating(route, :today, now),
  )
}

// What the report says of the route from `start` to `end`.
data Passage { start: Int, end: Int, label: Text, details: List<Text> }

spec fn is_in_order(passages: [Passage]) -> Bool {
  every at, each in passages {
    each.start <= each.end and (at == 0 or passages[at - 1].end == each.start)
  }
}

// Whether `run` covers all of the other's ground, and says just what it says.
spec fn speaks_for(run: Passage, other: Passage) -> Bool {
  run.label == other.label
    and run.details == other.details
    and run.start <= other.start
    and other.end <= run.end
}

// Stretches in a row that read the same are printed as one.
fn merged(passages: [Passage]) -> List<Passage> {
  // **Merging loses nothing.** Each stretch keeps its own words, and no two runs overlap.
  claim if is_in_order(passages) {
    is_in_order(result) and every each in passages {
      any run in result { speaks_for(run, each) }
    }
  }

  var runs = List<Passage>()
  for at, next in passages {
    invariant if is_in_order(passages) {
      is_in_order(runs)
        and runs.last()?.end == passages[..at].last()?.end
        and every each in passages[..at] {
          any run in runs { speaks_for(run, each) }
        }
    }

    if runs.last() is some(last) and last.label == next.label and last.details == next.details {
      runs[runs.size - 1].end = next.end
    } else {
      runs.push(next)
    }
  }

  runs
}

fn Passage.heading(self) -> Text {
  "  {@start.with_commas()} to {@end.with_commas()} m: {@label}"
}

fn passages_of(route: RouteFindings, found: Findings, now: Moment) -> List<Passage> {
  claim if route.is_in_order() {
    every stretch in route.stretches {
      any run in result { speaks_for(run, passage(stretch, found, now)) }
    }
  }

  merged(route.stretches.map(stretch => passage(stretch, found, now)))
}

fn route_lines(route: RouteFindings, found: Findings, now: Moment) -> List<Text> {
  claim result[1] == route_heading(route, now)
  claim result[1].ends_with(wording.label(route_rating(route, :today, now)))
  claim every each in passages_of(route, found, now) {
    result.has(each.heading())
      and each.heading().ends_with(each.label)
      and every detail in each.details { result.has("    {detail}") }
  }

  var lines: List<Text> = ["", route_heading(route, now)]
  for each in passages_of(route, found, now) {
    lines.push(each.heading())
    for detail in each.details { lines.push("    {detail}") }
  }

  lines
}

fn passage(stretch: StretchFindings, found: Findings, now: Moment) -> Passage {
  claim result.start == stretch.start and result.end == stretch.end
  claim result.label == wording.label(rating.rate(stretch.today, now))
  claim every line in wording.problem_lines(rating.touches(stretch.today), stretch.today.regions) {
    result.details.has(line)
  }

  claim every line in wording.start_zone_lines(stretch.exposure, rating.rate(stretch.today, now)) {
    result.details.has(line)
  }

  claim every line in since_yesterday(stretch, found.day_before, now) { result.details.has(line) }

  // **Missing terrain says UNKNOWN,** and so do an unreadable region and an expired or damaged
  // bulletin.
  claim if stretch.gaps.size > 0 or stretch.is_cut_off { result.label.starts_with("UNKNOWN") }
  claim if stretch.today.unreadable_region is not none { result.label.starts_with("UNKNOWN") }
  claim every slope in stretch.today.slopes {
    if stretch.today.regions[slope.region].bulletin is some(issue) {
      result.label.starts_with("UNKNOWN") or (issue.period is some(period) and now < period.expires)
    }
  }

  rated = rating.rate(stretch.today, now)
  var details = wording.doubt_lines(stretch, found.reach_km, now)
  details += wording.source_lines(stretch.today, rated)
  problems = wording.problem_lines(rating.touches(stretch.today), stretch.today.regions)
  if problems.is_empty() and not rated.is_unknown {
    details.push("No listed problem matches this ground, which doesn't rule one out")
  }

  details += problems
  details += wording.start_zone_lines(stretch.exposure, rated)
  details += since_yesterday(stretch, found.day_before, now)
  Passage { start: stretch.start, end: stretch.end, label: wording.label(rated), details }
}

fn since_yesterday(stretch: StretchFindings, then: Moment, now: Moment) -> List<Text> {
  // **A change in a band is never passed off as no change.**
  claim if rating.differ_in_a_band(stretch.yesterday, stretch.today) {
    result[0] != "Since yesterday: same rating and problems"
  }

  change = assessment.change_in(stretch, then, now)

  // Either of these keeps the first line from saying that nothing changed.
  prove if rating.differ_in_a_band(stretch.yesterday, stretch.today) {
    change.trend is :unknown or not change.bands.is_empty()
  }

  was = rating.rate(stretch.yesterday, then)
  wording.change_lines(change, was, stretch.yesterday.regions, stretch.today.regions)
}
