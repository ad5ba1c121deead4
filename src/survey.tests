import ./bulletin { Treeline }

fn surveyed(ground: Ground, covering: [Size]) -> Survey {
  regions = [
    Region { name: "East", treeline: Treeline { bottom: 2000, top: 2400 }, bulletin: none },
    Region { name: "West", treeline: Treeline { bottom: 1700, top: 2100 }, bulletin: none },
  ]
  var survey = Survey.new(regions, none)
  survey.add(ground, covering)
  survey
}

const shoulder = Ground { is_on_route: false, height_cm: 2200_00, aspect: :n }

test "one height is in different bands in different regions" {
  expect surveyed(shoulder, [0, 1]).slopes.keys() == [
    Slope { place: :above, region: 0, band: :treeline, aspect: :n },
    Slope { place: :above, region: 1, band: :alpine, aspect: :n },
  ]
}

test "unseen ground is in every band, even on the route" {
  survey = surveyed(Ground { is_on_route: each(true, false), height_cm: none, aspect: none }, [1])
  expect survey.slopes.map(slope => slope.band) == [:alpine, :treeline, :below_treeline]
  expect survey.slopes.all(slope => slope.place == :unseen)
}

test "ground outside every region is noted" {
  expect surveyed(shoulder, []).is_partly_uncovered
  expect not surveyed(shoulder, [0]).is_partly_uncovered
}
