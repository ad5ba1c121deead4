import ./landscapes { banff, banff_tile }

// The threats in a tile to a stretch that crosses these cells.
fn threats_to(stretch: [(Int, Int)], height_cm: fn(Int, Int) -> Int?) -> List<Threat> {
  ground = Set.of(List.filled_by(64 * 64, at => banff(at % 64, at / 64)))
  threats(Set.of(stretch.map(((x, y)) => banff(x, y))), ground, banff_tile(height_cm))
}

fn threat_at(x: Int, y: Int, found: [Threat]) -> Threat? {
  found.first_where(threat => threat.cell == banff(x, y))
}

// Flats at 1,000 m, and then a wall whose first cell, at x = 40, is this much higher.
fn cliff(x: Int, rise_cm: Int) -> Int {
  if x < 40 { 1000_00 } else { 1000_00 + rise_cm + (x - 40) * 10_00 }
}

test "a slope is a start zone from 30°, once it's rounded" {
  (rise_cm, is_steep) = each((13_55, false), (13_56, true))
  found = threats_to([(10, 30)], (x, _) => 1000_00 + x * rise_cm)
  expect (threat_at(each(10, 11, 60), 30, found) is not none) == is_steep
}

// Thirty cells are 718.65 m, so 19.5° is a rise of 254.49 m.
test "a start zone off the route is a threat from 20°, once that's rounded" {
  expect threat_at(40, 30, threats_to([(10, 30)], (x, _) => cliff(x, 254_48))) is none
  expect threat_at(40, 30, threats_to([(10, 30)], (x, _) => cliff(x, 254_49)))
    == Threat { cell: banff(40, 30), height: 1254_49, incline: 80, angle: 20 }
}

test "a start zone on the route is a threat, but not one that's level with it or below it" {
  found = threats_to([(30, 30)], (x, _) => 1000_00 + x * 18_00)
  expect threat_at(30, 30, found)
    == Threat { cell: banff(30, 30), height: 1540_00, incline: 37, angle: none }
  expect found.filter(threat => threat.height <= 1540_00).size == 1
}

test "the angle is from whichever cell makes it steepest, which needn't be the nearest" {
  found =
    threats_to([(20, 30), (10, 30)], (x, _) => if x == 20 { 1290_00 } else { cliff(x, 300_00) })
  expect threat_at(40, 30, found)?.angle == 23
}

test "a cell with no height gives no angle" {
  holed = threats_to([(20, 30), (10, 30)], (x, _) => if x == 20 { none } else { cliff(x, 300_00) })
  expect threat_at(40, 30, holed)?.angle == 23
  expect threats_to([(20, 30)], (x, _) => if x == 20 { none } else { cliff(x, 300_00) }) == []
}

test "ground at or beside a hole is no start zone" {
  found = threats_to([(10, 30)], (x, y) => if (x, y) == (20, 30) { none } else { x * 18_00 })
  expect threat_at(each(19, 20, 21), each(29, 30, 31), found) is none
  expect threat_at(22, 30, found) is not none
}
