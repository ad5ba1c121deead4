import ./bulletin { Bulletin, Period, Problem, Ratings, Treeline }
import ./survey { Ground }

const issued = Moment.epoch()

fn region(ratings: Ratings, lasts: Duration, take problems: List<Problem> = []) -> Region {
  Region {
    name: "",
    treeline: Treeline { bottom: 1900, top: 2300 },
    bulletin: Bulletin { period: Period(issued, issued + lasts), ratings, problems },
  }
}

// The first region's bulletin lasts for two days, and the second's for one. The third has none.
fn regions() -> List<Region> {
  wind_slab = Problem { kind: "Wind slab", bands: [:alpine], aspects: [:n] }
  [
    region(Ratings { alpine: :moderate, treeline: none, below_treeline: :low }, 48h),
    region(Ratings { alpine: :high, treeline: :low, below_treeline: :low }, 24h, [wind_slab]),
    Region { name: "", treeline: Treeline { bottom: 0, top: 0 }, bulletin: none },
  ]
}

const forest = Ground { is_on_route: true, height_cm: 1600_00, aspect: :n }
const shoulder = Ground { is_on_route: false, height_cm: 2100_00, aspect: :n }
const bowl = Ground { is_on_route: false, height_cm: 2600_00, aspect: :n }
const unseen = Ground { is_on_route: false, height_cm: none, aspect: none }

// A route in the first region's forest, with more ground in the regions at `covering`.
fn forest_and(ground: Ground, covering: [Size]) -> Survey {
  var found = Survey.new(regions(), none)
  found.add(forest, [0])
  found.add(ground, covering)
  found
}

test "a slope above is rated by its own region, or the higher of two" {
  expect rate(forest_and(bowl, [0]), issued) == Rating { highest: :moderate, is_unknown: false }
  expect rate(forest_and(bowl, [1]), issued) == Rating { highest: :high, is_unknown: false }
  expect rate(forest_and(bowl, [1, 0]), issued) == Rating { highest: :high, is_unknown: false }
}

test "an expired bulletin is unknown, and keeps its rating" {
  expect rate(forest_and(bowl, [1]), issued + 24h) == Rating { highest: :high, is_unknown: true }
}

test "unseen ground is unknown, and is rated as its region's worst band" {
  expect rate(forest_and(unseen, [1]), issued) == Rating { highest: :high, is_unknown: true }
}

test "an unrated band, a region with no bulletin and ground in no region are unknown" {
  found = each(forest_and(shoulder, [0]), forest_and(bowl, [2]), forest_and(bowl, []))
  expect rate(found, issued) == Rating { highest: :low, is_unknown: true }
}

test "an empty survey is unknown" {
  expect rate(Survey.new(regions(), none), issued) == Rating { highest: none, is_unknown: true }
}

test "a problem only touches slopes in its own region" {
  slope = Slope { place: :above, region: 1, band: :alpine, aspect: :n }
  expect touches(forest_and(bowl, [1])) == [Touch { kind: "Wind slab", slope }]
  expect touches(forest_and(bowl, [0])).is_empty()
}
