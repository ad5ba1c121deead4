import ./bulletin { Bulletin, Danger, Period, Problem, Ratings, Treeline }
import ./grid { Cell }
import ./survey { Ground }

fn label_of(highest: Danger?, is_unknown: Bool) -> Text { label(Rating { highest, is_unknown }) }

// These are all the labels that there are.
test label_of {
  :low, false          => "1 LOW"
  :moderate, false     => "2 MODERATE"
  :considerable, false => "3 CONSIDERABLE"
  :high, false         => "4 HIGH"
  :extreme, false      => "5 EXTREME"
  none, false          => "UNKNOWN"
  none, true           => "UNKNOWN"
  :low, true           => "UNKNOWN"
  :moderate, true      => "UNKNOWN, treat as at least 2 MODERATE"
  :considerable, true  => "UNKNOWN, treat as at least 3 CONSIDERABLE"
  :high, true          => "UNKNOWN, treat as at least 4 HIGH"
  :extreme, true       => "UNKNOWN, treat as at least 5 EXTREME"
}

const issued = Moment.epoch()

fn sample() -> Survey {
  treeline = Treeline { bottom: 1900, top: 2300 }
  issue = Bulletin {
    period: Period(issued, issued + 24h),
    ratings: Ratings { alpine: :high, treeline: :moderate, below_treeline: none },
    problems: [
      Problem { kind: "Wind slab", bands: [:alpine, :treeline], aspects: [:n, :e] },
      Problem { kind: "Cornice", bands: [:alpine], aspects: [:s] },
    ],
  }

  var found = Survey.new(
    [
      Region { name: "East", treeline, bulletin: issue },
      Region { name: "West", treeline, bulletin: none },
    ],
    none,
  )
  found.add(Ground { is_on_route: false, height_cm: 2500_00, aspect: :e }, [0])
  found.add(Ground { is_on_route: false, height_cm: 2500_00, aspect: :n }, [0])
  found.add(Ground { is_on_route: false, height_cm: 2000_00, aspect: none }, [0])
  found.add(Ground { is_on_route: true, height_cm: 2000_00, aspect: :n }, [0])
  found
}

test "a problem has a line for each place, with the bands and aspects that it touches" {
  expect problem_lines(rating.touches(sample()), sample().regions) == [
    "Wind slab on the route in East: treeline N",
    "Wind slab above the route in East: alpine N E; treeline (no clear aspect)",
  ]
}

test "problems are in order of name, and level ground is named beside the aspects in its band" {
  var found = sample()
  found.add(Ground { is_on_route: false, height_cm: 2500_00, aspect: none }, [0])
  expect problem_lines(rating.touches(found), found.regions) == [
    "Cornice above the route in East: alpine (no clear aspect)",
    "Wind slab on the route in East: treeline N",
    "Wind slab above the route in East: alpine N E (no clear aspect); treeline (no clear aspect)",
  ]
}

test "the rating names the slopes that it comes from" {
  expect source_lines(sample(), rating.rate(sample(), issued))
    == ["Rating is from slopes above the route in East: alpine N E"]
}

test "each doubt is explained once" {
  var found = sample()
  expect bulletin_doubts(found, issued).is_empty()
  expect bulletin_doubts(found, issued - 1s) == ["the bulletin for East is dated in the future"]
  expect bulletin_doubts(found, issued + 24h)
    == ["the bulletin for East has expired, so what's shown from it is old"]

  forest = Ground { is_on_route: true, height_cm: 1500_00, aspect: :n }
  found.add(Ground { is_on_route: false, height_cm: none, aspect: none }, [0])
  found.add(forest, [0, 1])
  found.add(forest, [])
  expect bulletin_doubts(found, issued) == [
    "East has no below treeline rating",
    "West has no usable bulletin",
    "no bulletin covers some of this ground",
  ]
}

test "a fall is named, and so is a change in the problems alone" {
  regions = sample().regions
  was = Rating { highest: :high, is_unknown: false }
  expect change_lines(Change { trend: :down }, was, regions, regions)
    == ["Since yesterday: down from 4 HIGH"]

  added = Change { trend: :same, new: copy rating.touches(sample()).first_items(1) }
  expect change_lines(added, was, [], regions)
    == ["Since yesterday: same rating", "  New: Wind slab above the route in East: alpine E"]

  change = Change { trend: :same, gone: copy rating.touches(sample()).first_items(1) }
  expect change_lines(change, was, regions, []) == [
    "Since yesterday: same rating",
    "  No longer listed: Wind slab above the route in East: alpine E",
  ]
}

test "a problem that may still be there is named by yesterday's regions" {
  touches = copy rating.touches(sample()).first_items(1)
  was = Rating { highest: :high, is_unknown: false }
  expect change_lines(Change { trend: :unknown, perhaps_still: touches }, was, sample().regions, [])
    == [
      "Since yesterday: can't tell (yesterday: 4 HIGH)",
      "  Perhaps still there: Wind slab above the route in East: alpine E",
    ]
}

fn overhead_at(height_cm: Int) -> Overhead {
  cell = Cell { x: 1_000_000, y: 660_000 }
  Overhead { cell, aspect: :se, height: i32(height_cm), angle: 20, metres_away: 24 }
}

test "an overhead height is rounded to metres, with halves up" {
  (height_cm, metres) = each((999_49, "999"), (999_50, "1,000"), (-2_50, "-2"), (-2_51, "-3"))
  expect overhead_line(overhead_at(height_cm))
    == "  Overhead: SE slope at {metres} m, 24 m away and 20° above (-42.1717, 163.3229)"
}

test "a start zone on the route needs none overhead, and is still named on an UNKNOWN stretch" {
  crossed = Exposure { highest: :low, incline: 31, overhead: none }
  expect start_zone_lines(crossed, Rating { highest: :high, is_unknown: false })
    == ["Start zones: 1 LOW", "  On the route: up to 31°"]
  expect start_zone_lines(crossed, Rating { highest: :low, is_unknown: true })
    == ["Start zones: UNKNOWN", "  On the route: up to 31°"]
}

test "a region that can't be read is among the other doubts" {
  var found = Survey.new(sample().regions, unreadable_region: "it has no name")
  found.add(Ground { is_on_route: true, height_cm: 2000_00, aspect: :n }, [0, 1])
  expect bulletin_doubts(found, issued + 24h) == [
    "West has no usable bulletin",
    "a region can't be read, and may cover this ground",
    "the bulletin for East has expired, so what's shown from it is old",
  ]
}
