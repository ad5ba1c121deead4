// Applies a day's bulletins to the survey of one stretch.
import ./bulletin { Band, Danger, Region }
import ./survey { Place, Slope, Survey }

// `highest` includes expired and damaged bulletins, and the worst case for unseen ground. So when
// `is_unknown` is set, it's the least that the stretch should be treated as.
pub data Rating { highest: Danger?, is_unknown: Bool }

// Why a slope's danger isn't known.
pub type Doubt = unseen | no_bulletin | damaged | expired | premature | unrated

pub fn doubt(slope: Slope, region: Region, now: Moment) -> Doubt? {
  issue = region.bulletin else return :no_bulletin
  period = issue.period else return :damaged
  if not period.has(now) {
    return if now < period.issued { :premature } else { :expired }
  }

  if issue.ratings.of(slope.band) is none { return :unrated }
  if slope.place is :unseen { :unseen } else { none }
}

pub fn danger(slope: Slope, region: Region) -> Danger? {
  (try region.bulletin).ratings.of(slope.band)
}

pub fn level(rated: Danger?) -> Int { rated?.level else 0 }

claim 0
  == level(none)
  < level(:low)
  < level(:moderate)
  < level(:considerable)
  < level(:high)
  < level(:extreme)

// The level that the slope's own region gives to the slope's own band, or 0 if there's none.
spec fn published_level(slope: Slope, regions: [Region]) -> Int {
  region = regions.get(slope.region) else return 0
  issue = region.bulletin else return 0
  rated = match slope.band {
    :alpine => issue.ratings.alpine
    :treeline => issue.ratings.treeline
    :below_treeline => issue.ratings.below_treeline
  }

  rated?.level else 0
}

// Whether no slope in the same place and band is rated higher.
spec fn tops_its_band(slope: Slope, found: Survey) -> Bool {
  every other in found.slopes {
    if other.place == slope.place and other.band == slope.band {
      published_level(other, found.regions) <= published_level(slope, found.regions)
    }
  }
}

// Whether some place has a band in both surveys, and its highest rating isn't the same in them.
pub spec fn differ_in_a_band(before: Survey, after: Survey) -> Bool {
  any was in before.slopes {
    any now in after.slopes {
      was.place == now.place
        and was.band == now.band
        and tops_its_band(was, before)
        and tops_its_band(now, after)
        and published_level(was, before.regions) != published_level(now, after.regions)
    }
  }
}

spec fn is_known(slope: Slope, regions: [Region], now: Moment) -> Bool {
  slope.place != :unseen
    and published_level(slope, regions) > 0
    and regions.get(slope.region) is some(region)
    and region.bulletin is some(issue)
    and issue.period is some(period)
    and period.issued <= now < period.expires
}

pub fn rate(found: Survey, now: Moment) -> Rating {
  // **The highest rating that applies.** No slope is rated higher, and one is rated as high.
  claim every slope in found.slopes {
    published_level(slope, found.regions) <= level(result.highest)
  }

  claim result.highest is none or any slope in found.slopes {
    published_level(slope, found.regions) == level(result.highest)
  }

  // **Unknown is shown,** exactly when something isn't known.
  claim result.is_unknown
    == (found.unreadable_region is not none
      or found.is_partly_uncovered
      or found.slopes.is_empty()
      or any slope in found.slopes { not is_known(slope, found.regions, now) })

  claim if found.has_blind_spot() { result.is_unknown }

  var highest: Danger? = none
  var is_unknown =
    found.unreadable_region is not none or found.is_partly_uncovered or found.slopes.is_empty()
  for slope in found.slopes {
    rated = danger(slope, found.regions[slope.region])
    if level(rated) > level(highest) { highest = rated }
    if doubt(slope, found.regions[slope.region], now) is not none { is_unknown = true }
  }

  Rating { highest, is_unknown }
}

// **Expiry never lowers a rating,** however late the report is made.
pub proof fn time_lowers_nothing(found: Survey, now: Moment, later: Moment) {
  claim level(rate(found, later).highest) >= level(rate(found, now).highest)
}

// **More ground never lowers a rating,** whether or not anything is known about it.
pub proof fn ground_lowers_nothing(some_of: Survey, all_of: Survey, now: Moment) {
  require some_of.regions == all_of.regions
  require every slope in some_of.slopes { all_of.slopes.has(slope) }
  claim level(rate(all_of, now).highest) >= level(rate(some_of, now).highest)
}

// The highest rating of each band that a place has.
pub type BandRatings = Map<(Place, Band), Danger>

pub fn rate_bands(found: Survey) -> BandRatings {
  claim every slope in found.slopes {
    published_level(slope, found.regions) <= level(result.get((slope.place, slope.band)))
  }

  claim every key, highest in result {
    any slope in found.slopes {
      (slope.place, slope.band) == key and published_level(slope, found.regions) == highest.level
    }
  }

  var highest = BandRatings()
  for slope in found.slopes {
    rated = danger(slope, found.regions[slope.region]) else continue
    key = (slope.place, slope.band)
    if rated.level > level(highest.get(key)) { highest[key] = rated }
  }

  highest
}

// The rating of a whole route.
pub fn worst(ratings: [Rating]) -> Rating {
  claim every each in ratings { level(each.highest) <= level(result.highest) }
  claim result.highest is none or ratings.any(each => each.highest == result.highest)
  claim result.is_unknown == ratings.any(each => each.is_unknown)

  Rating {
    highest: ratings.max_by(each => level(each.highest))?.highest,
    is_unknown: ratings.any(each => each.is_unknown),
  }
}

// A kind of problem, and a slope that it's on.
pub data Touch { kind: Text, slope: Slope }

spec fn is_listed(touch: Touch, regions: [Region]) -> Bool {
  regions.get(touch.slope.region) is some(region)
    and region.bulletin is some(issue)
    and any problem in issue.problems {
      problem.kind == touch.kind
        and not bulletin.is_ruled_out(problem, touch.slope.band, touch.slope.aspect)
    }
}

pub fn touches(found: Survey) -> List<Touch> {
  // **Every problem that touches a stretch is found,** from each slope's own region, and no other.
  claim every touch: Touch {
    result.has(touch) == (found.slopes.has(touch.slope) and is_listed(touch, found.regions))
  }

  found.slopes.keys().flat_map(slope => touches_on(slope, found.regions[slope.region]))
}

fn touches_on(slope: Slope, region: Region) -> List<Touch> {
  issue = region.bulletin else return []
  issue.problems
    .filter(problem => problem.touches(slope.band, slope.aspect))
    .map(problem => Touch { kind: problem.kind, slope })
}
