fn bands_at(height_cm: Int) -> List<Band> {
  treeline = Treeline { bottom: 1900, top: 2300 }
  Band.all.filter(band => treeline.has_in_band(height_cm, band))
}

test "a height on a boundary is in both bands" {
  expect bands_at(1899_99) == [:below_treeline]
  expect bands_at(1900_00) == [:treeline, :below_treeline]
  expect bands_at(1900_01) == [:treeline]
  expect bands_at(2300_00) == [:alpine, :treeline]
  expect bands_at(2300_01) == [:alpine]
}

test "a problem needs both its band and its aspect" {
  problem = Problem { kind: "Wind slab", bands: [:alpine], aspects: [:n, :ne] }
  expect problem.touches(:alpine, :ne)
  expect problem.touches(:alpine, none)
  expect not problem.touches(:alpine, :s)
  expect not problem.touches(:treeline, :ne)
}

test "a problem that names no bands or aspects is everywhere" {
  problem = Problem { kind: "Storm slab", bands: [], aspects: [] }
  expect problem.touches(each(Band.all), each(Aspect.all))
}

test "a problem that names only aspects is in every band" {
  problem = Problem { kind: "Wind slab", bands: [], aspects: [:n] }
  band = each(Band.all)
  expect problem.touches(band, :n) and problem.touches(band, none)
  expect not problem.touches(band, :s)
}

test "a problem that names only bands faces every way" {
  problem = Problem { kind: "Wet loose", bands: [:treeline], aspects: [] }
  aspect = each(Aspect.all)
  expect problem.touches(:treeline, aspect) and not problem.touches(:alpine, aspect)
}

test "a bulletin is in force from its issue until, but not at, its expiry" {
  issued = Moment.epoch()
  ratings = Ratings { alpine: :high, treeline: :moderate, below_treeline: none }
  period = Period(issued, issued + 24h)
  expect not period.has(issued - 1ms)
  expect period.has(issued) and period.has(issued + 24h - 1ms)
  expect not period.has(issued + 24h)
  expect Band.all.map(band => ratings.of(band)) == [some(Danger.high), some(:moderate), none]
}

test "a bulletin that claims 72 hours or more is in force until, but not at, the 72nd" {
  issued = Moment.epoch()
  period = Period(issued, issued + each(72h, 72h + 1ms, 24h * 366))
  expect period.has(issued + 72h - 1ms) and not period.has(issued + 72h)
}
