// The report's words: its warnings, the lines about one stretch, and the phrases that sum up a
// route.
import ./bulletin { Aspect, Band, Danger, Region }
import ./changes { BandChange, Change, Trend }
import ./findings { Gap, StretchFindings }
import ./grid { zoom }
import ./rating { Rating }
import ./start_zones { Overhead, Exposure }
import ./survey { Place, Slope, Survey }
import ./warning { Warning }

pub fn warning_line(warning: Warning) -> Text {
  "Warning: " + match warning {
    :no_bulletins(day, reason) => "{day.name}'s bulletins couldn't be fetched ({reason})"
    :unreadable_region(day, reason) => "some of {day.name}'s regions can't be read ({reason})"
    :skipped_polygons(names) => "polygons aren't routes, so these were skipped: {names.join(", ")}"
  }
}

// Such as "4 HIGH". It's none where a bulletin gives no rating.
pub fn danger_name(rated: Danger?) -> Text {
  danger = rated else return "UNKNOWN"
  "{danger.level} {danger.title}"
}

// "At least LOW" would say nothing, and could still reassure.
pub fn label(rated: Rating) -> Text {
  // **An unknown rating says UNKNOWN,** before anything else, and a known one doesn't.
  claim result.starts_with("UNKNOWN") == (rated.is_unknown or rated.highest is none)

  // **Not knowing doesn't hide the danger.** The label ends with the highest rating.
  claim match rated.highest {
    none => result == "UNKNOWN"
    :low => result == if rated.is_unknown { "UNKNOWN" } else { "1 LOW" }
    :moderate => result.ends_with("2 MODERATE")
    :considerable => result.ends_with("3 CONSIDERABLE")
    :high => result.ends_with("4 HIGH")
    :extreme => result.ends_with("5 EXTREME")
  }

  // **No label calls a route safe.**
  claim not result.lower_ascii().contains("safe")

  if not rated.is_unknown { return danger_name(rated.highest) }
  match rated.highest {
    none | :low => "UNKNOWN"
    else => "UNKNOWN, treat as at least {danger_name(rated.highest)}"
  }
}

// Such as "alpine N NE; treeline N".
fn bands_and_aspects(slopes: [Slope]) -> Text {
  Band.all
    .filter_map(band => {
      in_band = slopes.filter(slope => slope.band == band)
      if in_band.is_empty() { return none }
      var words: List<Text> = [band.title]
      for aspect in Aspect.all {
        if in_band.any(slope => slope.aspect == aspect) { words.push(aspect.name.upper_ascii()) }
      }

      if in_band.any(slope => slope.aspect is none and slope.place != :unseen) {
        words.push("(no clear aspect)")
      }

      some(words.join(" "))
    })
    .join("; ")
}

// Returns a phrase for each place and region that the slopes are in.
fn whereabouts(slopes: [Slope], regions: [Region]) -> List<Text> {
  var phrases = List<Text>()
  for place in Place.all {
    for at, region in regions {
      here = slopes.filter(slope => slope.place == place and slope.region == at)
      if not here.is_empty() {
        phrases.push("{place.title} in {region.name}: {bands_and_aspects(here)}")
      }
    }
  }

  phrases
}

// Says which slopes have the highest rating.
pub fn source_lines(found: Survey, rated: Rating) -> List<Text> {
  if rating.level(rated.highest) <= 1 { return [] }
  highest = found.slopes.keys().filter(slope => {
    rating.danger(slope, found.regions[slope.region]) == rated.highest
  })

  whereabouts(highest, found.regions).map(phrase => "Rating is from slopes {phrase}")
}

pub fn problem_lines(touches: [rating.Touch], regions: [Region]) -> List<Text> {
  Set.of(touches.map(touch => touch.kind)).keys().sorted().flat_map(kind => {
    slopes = touches.filter(touch => touch.kind == kind).map(touch => touch.slope)
    whereabouts(slopes, regions).map(phrase => "{kind} {phrase}")
  })
}

// Says why a stretch is UNKNOWN today.
pub fn doubt_lines(stretch: StretchFindings, reach_km: Int, now: Moment) -> List<Text> {
  doubts = bulletin_doubts(stretch.today, now) + terrain_doubts(stretch, reach_km)
  doubts.map(doubt => "Unknown: {doubt}")
}

fn bulletin_doubts(found: Survey, now: Moment) -> List<Text> {
  var doubts = Set<Text>()
  if found.unreadable_region is not none {
    doubts.add("a region can't be read, and may cover this ground")
  }

  if found.is_partly_uncovered { doubts.add("no bulletin covers some of this ground") }
  for slope in found.slopes {
    region = found.regions[slope.region]
    doubts.add(match rating.doubt(slope, region, now) else continue {
      :unseen => continue
      :no_bulletin => "{region.name} has no usable bulletin"
      :damaged => "the bulletin for {region.name} can't be read in full"
      :expired => "the bulletin for {region.name} has expired, so what's shown from it is old"
      :premature => "the bulletin for {region.name} is dated in the future"
      :unrated => "{region.name} has no {slope.band.title} rating"
    })
  }

  doubts.keys().sorted()
}

fn terrain_doubts(stretch: StretchFindings, reach_km: Int) -> List<Text> {
  var doubts = List<Text>()
  tiles = stretch.gaps.map(gap => describe_gap(gap)).sorted()
  if tiles.first() is some(tile) {
    more = if tiles.size > 1 { ", and {tiles.size - 1} more" } else { "" }
    doubts.push("terrain is missing in tile {tile}{more}")
  }

  if stretch.is_cut_off {
    doubts.push("ground more than {reach_km} km away drains here, and wasn't traced")
  }

  doubts
}

fn describe_gap(gap: Gap) -> Text {
  "{zoom}/{gap.tile.x}/{gap.tile.y} ({gap.failure else "it has holes"})"
}

// `rated` is the stretch's own rating.
pub fn start_zone_lines(exposure: Exposure, rated: Rating) -> List<Text> {
  // **An UNKNOWN stretch never says that none was found,** and nor does one with a threat.
  claim result.size > 0
  claim if rated.is_unknown { result[0] == "Start zones: {label(rated)}" }
  claim result.any(line => line.starts_with("Start zones: none"))
    == (not rated.is_unknown and exposure.incline is none and exposure.overhead is none)

  verdict = if rated.is_unknown {
    label(rated)
  } else if not exposure.has_threat() {
    "none found, which doesn't rule out a slide"
  } else {
    danger_name(exposure.highest)
  }

  var lines: List<Text> = ["Start zones: {verdict}"]
  if exposure.incline is some(degrees) { lines.push("  On the route: up to {degrees}°") }
  if exposure.overhead is some(worst) { lines.push(overhead_line(worst)) }
  lines
}

fn overhead_line(worst: Overhead) -> Text {
  metres_high = (Int(worst.height) + 50).floor_div(100)
  slope = "{worst.aspect.name.upper_ascii()} slope at {metres_high.with_commas()} m"
  sight = "{worst.metres_away.with_commas()} m away and {worst.angle}° above"
  place = "{worst.cell.latitude().to_fixed(4)}, {worst.cell.longitude().to_fixed(4)}"
  "  Overhead: {slope}, {sight} ({place})"
}

// Whether this is a stretch's `Since yesterday` line, or a band's line under it, and says UP.
pub spec fn says_up(line: Str) -> Bool {
  line.starts_with("Since yesterday: UP") or any place in Place.all {
    any band in Band.all { line.starts_with("  {band.heading} {place.title}: UP") }
  }
}

// `was` is yesterday's rating. Each day's problems are named by that day's regions.
pub fn change_lines(
  change: Change,
  was: Rating,
  yesterday: [Region],
  today: [Region],
) -> List<Text> {
  claim result.size > 0
  claim if change.trend is :unknown { result[0].starts_with("Since yesterday: can't tell") }
  claim result[0] != "Since yesterday: same rating and problems"
    or (change.trend is :same and change.bands.is_empty())
  claim every line in result {
    if says_up(line) { change.has_rise() }
  }

  details = change.bands.map(band => band_line(band))
    + prefixed("New", change.new, today)
    + prefixed("Perhaps new", change.perhaps_new, today)
    + prefixed("No longer listed", change.gone, yesterday)
    + prefixed("Perhaps still there", change.perhaps_still, yesterday)
  [trend_line(change.trend, was, has_details: not details.is_empty())] + details
}

fn trend_line(trend: Trend, was: Rating, has_details: Bool) -> Text {
  claim if says_up(result) { trend is :up }

  words = match trend {
    :up => "UP from {label(was)}"
    :down => "down from {label(was)}"
    :same if has_details => "same rating"
    :same => "same rating and problems"
    :unknown => "can't tell (yesterday: {label(was)})"
  }

  proof only_its_words_say_up(words)
  "Since yesterday: {words}"
}

// The heading is the same whatever the trend, so it's the words after it that have to say UP.
proof fn only_its_words_say_up(words: Str) {
  claim if says_up("Since yesterday: {words}") { words.starts_with("UP") }
}

fn band_line(change: BandChange) -> Text {
  claim says_up(result) == (change.now.level > change.was.level)

  BandChange { place, band, was, now } = change
  way = if change.is_rise() { "UP" } else { "down" }
  "  {band.heading} {place.title}: {way} from {danger_name(was)} to {danger_name(now)}"
}

fn prefixed(heading: Str, touches: [rating.Touch], regions: [Region]) -> List<Text> {
  claim every line in result { line.starts_with("  {heading}: ") }

  problem_lines(touches, regions).map(line => "  {heading}: {line}")
}

// `was` is the route's highest rating yesterday, and `risen` is none if no stretch has risen.
pub fn route_change(trend: Trend, was: Rating, risen: Int?) -> Text {
  claim result.starts_with("UP from ") == (trend is :up)
  claim result.starts_with("down from ") == (trend is :down)
  claim result.starts_with("same ") == (trend is :same)
  claim if risen is not none and trend is not :up { result.contains(", but UP on ") }

  rise = if risen is some(metres) { ", but UP on {metres.with_commas()} m" } else { "" }
  match trend {
    :up => "UP from {label(was)}"
    :down => "down from {label(was)}{rise}"
    :same => "same highest rating{rise}"
    :unknown => "can't tell (yesterday: {label(was)}){rise}"
  }
}

// `metres` is none if no stretch has a threat, and `rated` is the route's own rating.
pub fn route_threats(metres: Int?, may_be_more: Bool, length: Int, rated: Rating) -> Text {
  claim result.starts_with("no start zone") == (metres is none and not rated.is_unknown)

  bound = if may_be_more { "at least " } else { "" }
  match metres {
    some(sum) => "start zones threaten {bound}{sum.with_commas()} of {length.with_commas()} m"
    none if rated.is_unknown => "start zones UNKNOWN"
    none => "no start zone found, which doesn't rule out a slide"
  }
}
