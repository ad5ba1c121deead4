// Works out what the findings come to: a route's rating, what has changed since yesterday, and how
// many of a route's metres have risen or are threatened.
import ./changes { Change, Outlook, Trend }
import ./findings { RouteFindings, StretchFindings }
import ./rating { Rating }
import ./survey { Day }

// `at` is the time as of which that day's bulletins are judged.
pub fn route_rating(route: RouteFindings, day: Day, at: Moment) -> Rating {
  claim every stretch in route.stretches {
    rating.level(rating.rate(stretch.survey(day), at).highest) <= rating.level(result.highest)
  }

  claim result.highest is none
    or route.stretches.any(
      stretch => rating.rate(stretch.survey(day), at).highest == result.highest
    )
  claim result.is_unknown
    == route.stretches.any(stretch => rating.rate(stretch.survey(day), at).is_unknown)

  rating.worst(route.stretches.map(stretch => rating.rate(stretch.survey(day), at)))
}

// ## Changes since yesterday

fn outlook(stretch: StretchFindings, day: Day, at: Moment) -> Outlook {
  found = stretch.survey(day)
  Outlook {
    day,
    rated: rating.rate(found, at),
    bands: rating.rate_bands(found),
    touches: rating.touches(found),
    region_names: found.regions.map(region => region.name),
  }
}

pub fn change_in(stretch: StretchFindings, then: Moment, now: Moment) -> Change {
  changes.compare(
    outlook(stretch, :yesterday, then),
    outlook(stretch, :today, now),
    stretch.patches,
  )
}

// How a route's highest rating has moved from what it `was`. `risen_metres` is none if no stretch
// has risen.
pub data RouteChange { trend: Trend, was: Rating, risen_metres: Int? }

pub fn route_change(route: RouteFindings, then: Moment, now: Moment) -> RouteChange {
  // No stretch's rise is lost.
  claim every stretch in route.stretches {
    if change_in(stretch, then, now).has_rise() { result.risen_metres is not none }
  }

  was = route_rating(route, :yesterday, then)
  RouteChange {
    trend: changes.route_trend(was, route_rating(route, :today, now)),
    was,
    risen_metres: metres_where(route, stretch => change_in(stretch, then, now).has_rise()),
  }
}

// ## Metres

// The length of the stretches that count. It's none if no stretch does, since one that does may
// still be 0 m long.
fn metres_where(route: RouteFindings, counts: fn(StretchFindings) -> Bool) -> Int? {
  claim (result is none) == every stretch in route.stretches { not counts(stretch) }

  var metres: Int? = none
  for at, stretch in route.stretches {
    invariant if route.is_in_order() {
      0 <= (metres else 0) <= (route.stretches[..at].last()?.end else 0)
    }

    if counts(stretch) { metres = (metres else 0) + stretch.end - stretch.start }
  }

  metres
}

spec fn threatened_in(stretches: [StretchFindings]) -> Int {
  stretches.sum(stretch => if stretch.exposure.has_threat() {
    stretch.end - stretch.start
  } else {
    0
  })
}

pub fn threatened_metres(route: RouteFindings) -> Int? {
  claim (result is none) == every stretch in route.stretches { not stretch.exposure.has_threat() }
  claim (result else 0) == threatened_in(route.stretches)

  // **The threatened metres are never more than the route's length.**
  claim if route.is_in_order() and result is some(metres) { 0 <= metres <= route.length() }

  metres_where(route, stretch => stretch.exposure.has_threat())
}

// Whether a stretch with no threat might have one on ground that wasn't seen or traced.
pub fn may_hide_threats(route: RouteFindings) -> Bool {
  route.stretches.any(stretch => {
    not stretch.exposure.has_threat() and (stretch.gaps.size > 0 or stretch.is_cut_off)
  })
}
