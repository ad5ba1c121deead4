import ./bulletin { Bulletin, Danger, Period, Ratings, Treeline }
import ./catchment { Catchment }
import ./hollows { Floods }
import ./landscapes { first_tile, tile_of }
import ./rating { Rating }

// A ring through the north-west corners of these cells, near enough.
fn ring_of(corners: [(Int, Int)]) -> Ring {
  corners.map(((x, y)) => {
    (inside, outside) = (Cell { x, y }, Cell { x: x - 1, y: y - 1 })
    Position {
      longitude: (inside.longitude() + outside.longitude()) / 2.0,
      latitude: (inside.latitude() + outside.latitude()) / 2.0,
    }
  })
}

fn square(west: Int, north: Int, side: Int) -> Ring {
  ring_of([(west, north), (west + side, north), (west + side, north + side), (west, north + side)])
}

fn area_of(take outline: List<Polygon>, alpine: Danger = :low, lower: Danger = :low) -> Area {
  ratings = Ratings { alpine, treeline: lower, below_treeline: lower }
  period = Period(Moment.epoch(), Moment.epoch() + 24h)
  issue = Bulletin { period, ratings, problems: [] }
  treeline = Treeline { bottom: 1900, top: 2300 }
  Area { region: Region { name: "", treeline, bulletin: issue }, outline }
}

fn regions_at(x: Int, y: Int) -> List<Size> {
  var atlas = Atlas.new(
    [
      area_of([[square(0, 0, 10), square(4, 4, 2)], [square(20, 0, 2)]]),
      area_of([[square(8, 8, 5)]]),
    ],
    none,
  )
  atlas.regions_in(Window.of(Cell { x, y }))
}

test "a region can have holes and islands, and overlap another" {
  expect regions_at(each(0, 3, 6, 9), 4) == [0]
  expect regions_at(each(-1, 4, 5, 10), 4).is_empty()
  expect regions_at(21, 1) == [0]
  expect regions_at(9, 9) == [0, 1]
  expect regions_at(9, 10) == [1]
}

test "no cell falls between two regions that share a border" (top: u8, bottom: u8, y: u8) {
  a = (Int(top), 0)
  b = (Int(bottom), 256)
  var atlas = Atlas.new(
    [
      area_of([[ring_of([(-1, 0), a, b, (-1, 256)])]]),
      area_of([[ring_of([(300, 0), (300, 256), b, a])]]),
    ],
    none,
  )
  for x in 0..256 {
    expect not atlas.regions_in(Window.of(Cell { x, y: Int(y) })).is_empty()
  }
}

type Corner = (Edge, Edge)
type Edge = Int where 0 <= it <= 12

// Twice the signed area of the triangle from `a` to `b` to the centre of `cell`, in half cells.
fn turn(a: Corner, b: Corner, cell: Cell) -> Int {
  (b.0 - a.0) * (2 * cell.y + 1 - 2 * a.1) - (b.1 - a.1) * (2 * cell.x + 1 - 2 * a.0)
}

// The claims rely on `spans`, so this checks it by another method, in whole numbers.
test "a cell is in a triangle if its centre is on the same side of each edge" (
  corners: [Corner; 3],
) {
  var atlas = Atlas.new([area_of([[ring_of(corners.map(((x, y)) => (Int(x), Int(y))))]])], none)
  for y in -1..=12 {
    for x in -1..=12 {
      cell = Cell { x, y }
      turns = List.filled_by(3, at => turn(corners[at], corners[(at + 1) % 3], cell))
      if turns.has(0) { continue }  // Rounding decides a centre that's exactly on an edge.
      is_inside = turns.all(side => side > 0) or turns.all(side => side < 0)
      expect atlas.regions_in(Window.of(cell)).size == if is_inside { 1 } else { 0 }
    }
  }
}

test "each of a stretch's own cells is on the route, and the rest are above it" {
  var atlas = Atlas.new([area_of([[square(0, 0, 64)]])], none)
  (forest, trees, bowl) = (Cell { x: 10, y: 5 }, Cell { x: 20, y: 5 }, Cell { x: 25, y: 5 })
  traced = Catchment { cells: Set.of([forest, trees, bowl]), window: Window.around([forest], 1000) }
  found = atlas.survey(Set.of([forest, trees]), Scope.of(traced), first_tile((x, _) => x * 100_00))
  expect found.slopes.map(slope => (slope.place, slope.band))
    == [(:on_route, :below_treeline), (:on_route, :treeline), (:above, :alpine)]
}

// Rates a route at 1,500 m, below a slope that crosses into a second region at 2,000 m and tops out
// at 2,500 m. One column of heights may be missing.
fn rating_below_border(west: (Danger, Danger), east: (Danger, Danger), hole: Int?) -> Rating {
  var atlas = Atlas.new(
    [
      area_of([[square(-70, 0, 100)]], west.0, west.1),
      area_of([[square(30, 0, 100)]], east.0, east.1),
    ],
    none,
  )
  var land = Terrain {}, floods = Floods.new()
  start = Set.of([Cell { x: 10, y: 30 }])
  traced = catchment.trace(
    start,
    Window { west: 0, east: 60, north: 0, south: 60 },
    edit land,
    edit floods,
    ids => {
      ids.map(id => tile_of(id, (x, _) => if hole == x {
        none
      } else {
        2500_00 - (x - 50).abs() * 25_00
      }))
    },
  )

  rating.rate(atlas.survey(start, Scope.of(traced), land), Moment.epoch())
}

test "the route's own alpine rating doesn't apply to an alpine slope in the next region" {
  expect rating_below_border((:extreme, :low), (:considerable, :moderate), none)
    == Rating { highest: :considerable, is_unknown: false }
}

type Column = Int where 5 <= it <= 55

test "missing terrain never lowers a rating, even if it hides another region" (
  west: (Danger, Danger),
  east: (Danger, Danger),
  hole: Column,
) {
  whole = rating_below_border(west, east, none)
  holed = rating_below_border(west, east, hole)
  expect rating.level(holed.highest) >= rating.level(whole.highest)
  expect holed.is_unknown == (9 <= hole <= 51)
}
