import random
import ./atlas { Area }
import ./bulletin { Bulletin, Ratings, Region, Treeline }
import ./grid { Position }
import ./landscapes { banff, banff_tile }

// The threats in a tile to a stretch that crosses these cells.
fn threats_to(stretch: [(Int, Int)], height_cm: fn(Int, Int) -> Int?) -> Threats {
  ground = Set.of(List.filled_by(64 * 64, at => banff(at % 64, at / 64)))
  threats(Set.of(stretch.map(((x, y)) => banff(x, y))), ground, banff_tile(height_cm))
}

fn Threats.zones(self) -> List<StartZone> { @crossed + @overhead.map(sighting => sighting.zone) }

fn threat_at(x: Int, y: Int, found: Threats) -> StartZone? {
  found.zones().first_where(zone => zone.cell == banff(x, y))
}

fn sighting_at(x: Int, y: Int, found: Threats) -> Sighting? {
  found.overhead.first_where(sighting => sighting.zone.cell == banff(x, y))
}

// Flats at 1,000 m, and then a wall whose first cell, at x = 40, is this much higher.
fn cliff(x: Int, rise_cm: Int) -> Int {
  if x < 40 { 1000_00 } else { 1000_00 + rise_cm + (x - 40) * 10_00 }
}

test "a slope is a start zone from 30°, once it's rounded" {
  (rise_cm, is_steep) = each((13_55, false), (13_56, true))
  found = threats_to([(10, 30)], (x, _) => 1000_00 + x * rise_cm)
  expect (threat_at(each(10, 11, 60), 30, found) is not none) == is_steep
}

// Thirty cells are 718.65 m, so 19.5° is a rise of 254.49 m.
test "a start zone off the route is a threat from 20°, once that's rounded" {
  expect threat_at(40, 30, threats_to([(10, 30)], (x, _) => cliff(x, 254_48))) is none
  expect sighting_at(40, 30, threats_to([(10, 30)], (x, _) => cliff(x, 254_49)))
    == Sighting { zone: StartZone { cell: banff(40, 30), height: 1254_49, incline: 80 }, angle: 20 }
}

test "a start zone on the route is a threat, but not one that's level with it or below it" {
  found = threats_to([(30, 30)], (x, _) => 1000_00 + x * 18_00)
  expect found.crossed == [StartZone { cell: banff(30, 30), height: 1540_00, incline: 37 }]
  expect found.zones().filter(zone => zone.height <= 1540_00).size == 1
}

test "the angle is from whichever cell makes it steepest, which needn't be the nearest" {
  found =
    threats_to([(20, 30), (10, 30)], (x, _) => if x == 20 { 1290_00 } else { cliff(x, 300_00) })
  expect sighting_at(40, 30, found)?.angle == 23
}

test "a cell with no height gives no angle" {
  holed = threats_to([(20, 30), (10, 30)], (x, _) => if x == 20 { none } else { cliff(x, 300_00) })
  expect sighting_at(40, 30, holed)?.angle == 23
  blind = threats_to([(20, 30)], (x, _) => if x == 20 { none } else { cliff(x, 300_00) })
  expect blind.zones() == []
}

test "ground at or beside a hole is no start zone" {
  found = threats_to([(10, 30)], (x, y) => if (x, y) == (20, 30) { none } else { x * 18_00 })
  expect threat_at(each(19, 20, 21), each(29, 30, 31), found) is none
  expect threat_at(22, 30, found) is not none
}

// ## A plain model
// It's written from the rules in README.md and NOTES.md. The ground is a patch of 12 by 12 cells,
// with few different heights and ratings, so that ties are common.

const side = 12

// A zone covers some whole columns. Its ratings are from alpine down.
data Zone { west: Int, east: Int, bottom: Int, top: Int, dangers: [Danger?; 3] }
data Scene { heights: List<Int?>, stretch: List<(Int, Int)>, zones: List<Zone> }

fn drawn_zone(edit rng: random.Rng) -> Zone {
  dangers: [Danger?] = [none, :low, :high, :high]
  (west, bottom) = (rng.below(6), 1000 + 10 * rng.below(4))
  Zone {
    west,
    east: west + rng.below(2 * side),
    bottom,
    top: bottom + 10 * rng.below(4),
    dangers: [dangers[rng.below(4)], dangers[rng.below(4)], dangers[rng.below(4)]],
  }
}

fn drawn_scene(seed: u64) -> Scene {
  var rng = random.new(seed)
  (step_cm, levels) = ([10_00, 30_00, 20_01][rng.below(3)], 2 + rng.below(7))
  var heights = List.filled_by(side * side, _ => some(1000_00 + step_cm * rng.below(levels)))
  stretch = List.filled_by(1 + rng.below(4), _ => (rng.below(side), rng.below(side)))
  for _ in 0..rng.below(3) { heights[rng.below(heights.size)] = none }
  if rng.below(4) == 0 { heights[stretch[0].1 * side + stretch[0].0] = none }
  Scene { heights, stretch, zones: List.filled_by(rng.below(4), _ => drawn_zone(edit rng)) }
}

fn Zone.area(self) -> Area {
  edge = [(@west, -1), (@east, -1), (@east, side), (@west, side)].map(((x, y)) => {
    Position { longitude: banff(x, y).longitude(), latitude: banff(x, y).latitude() }
  })

  // With no period, the bulletin is a damaged one.
  ratings = Ratings { alpine: @dangers[0], treeline: @dangers[1], below_treeline: @dangers[2] }
  issue = Bulletin { period: none, ratings, problems: [] }
  treeline = Treeline { bottom: @bottom, top: @top }
  Area { region: Region { name: "", treeline, bulletin: issue }, outline: [[edge]] }
}

fn Scene.height(self, x: Int, y: Int) -> Int? {
  if 0 <= x < side and 0 <= y < side { @heights[y * side + x] } else { none }
}

fn Scene.metres(self, x: Int, y: Int) -> F64? { F64(try @height(x, y)) / 100.0 }

fn width_at(y: Int) -> F64 {
  40_075_016.686 / 1_048_576.0 * banff(0, y).latitude().to_radians().cos()
}

fn nearest(number: F64) -> Int { number.round().to_int() else panic("it should be finite") }

fn Scene.incline(self, x: Int, y: Int) -> Int? {
  var east = 0.0, south = 0.0
  _ = try @height(x, y)
  for (across, weight) in [(-1, 1.0), (0, 2.0), (1, 1.0)] {
    east += weight * ((try @metres(x + 1, y + across)) - (try @metres(x - 1, y + across)))
    south += weight * ((try @metres(x + across, y + 1)) - (try @metres(x + across, y - 1)))
  }

  nearest(east.hypot(south).atan2(8.0 * width_at(y)).to_degrees())
}

fn metres_apart(x: Int, y: Int, foot: (Int, Int)) -> F64 {
  F64(x - foot.0).hypot(F64(y - foot.1)) * width_at(y)
}

fn Scene.angle(self, x: Int, y: Int) -> Int? {
  @stretch
    .filter_map(foot => {
      rise = (try @metres(x, y)) - (try @metres(foot.0, foot.1))
      some(nearest(rise.atan2(metres_apart(x, y, foot)).to_degrees()))
    })
    .max()
}

fn Scene.level(self, x: Int, height: Int) -> Int {
  @zones
      .filter(zone => zone.west <= x <= zone.east)
      .flat_map(zone => {
        (bottom, top) = (zone.bottom * 100, zone.top * 100)
        is_in_band = [height >= top, bottom <= height <= top, height <= bottom]
        [0, 1, 2].filter(band => is_in_band[band]).map(band => zone.dangers[band]?.level else 0)
      })
      .max()
    else 0
}

test "the threats and the exposure to them agree with a plain model" (seed: u64) {
  scene = drawn_scene(seed)
  land = banff_tile((x, y) => scene.height(x, y))

  // It goes from north to south and from west to east, so the first of equals is kept.
  var cells = List<Cell>(), highest = 0, steepest = List<Int>()
  var best = (-1, 0, 0), overhead: Overhead? = none
  for at in 0..side * side {
    (x, y) = (at % side, at / side)
    (some(height), some(incline)) = (scene.height(x, y), scene.incline(x, y)) else continue
    if incline < 30 { continue }
    if scene.stretch.has((x, y)) {
      steepest.push(incline)
    } else {
      angle = scene.angle(x, y) else continue
      if angle < 20 { continue }
      if (scene.level(x, height), angle, height) > best {
        best = (scene.level(x, height), angle, height)
        overhead = Overhead {
          cell: banff(x, y),
          aspect: land.aspect(banff(x, y)) else panic("it's steep"),
          height: Height(height),
          angle,
          metres_away: scene.stretch.map(foot => nearest(metres_apart(x, y, foot))).min()
            else panic("a stretch has cells"),
        }
      }
    }

    cells.push(banff(x, y))
    highest = max(highest, scene.level(x, height))
  }

  // A trace finds its cells in no special order.
  var ground = List.filled_by(side * side, at => banff(at % side, at / side))
  var rng = random.new(seed)
  rng.shuffle(edit ground)
  on_route = Set.of(scene.stretch.map(((x, y)) => banff(x, y)))
  found = threats(on_route, Set.of(ground), land)
  expect Set.of(found.zones().map(zone => zone.cell)) == Set.of(cells)

  var today = Atlas.new(scene.zones.map(zone => zone.area()), none)
  exposure = exposure_to(found, on_route, land, edit today)
  expect level(exposure.highest) == highest
  expect exposure.incline == steepest.max() and exposure.overhead == overhead
}

// Two towers stand at the same distance from the route, and are equal in every other way.
test "of equal threats, the northmost is named, and then the westmost" {
  (first, second) = each(((40, 25), (20, 35)), ((20, 25), (40, 25)))
  land =
    banff_tile((x, y) => if [first, second].has((x, y)) { 1900_00 } else { 1000_00 + 20_00 * y })
  on_route = Set.of([banff(30, 30)])
  towers = [banff(first.0, first.1), banff(second.0, second.1)]
  found = threats(on_route, Set.of(each(copy towers[..], towers.reversed())), land)
  var today = Atlas.new([], none)
  expect found.zones().size == 2
    and exposure_to(found, on_route, land, edit today).overhead?.cell == towers[0]
}
