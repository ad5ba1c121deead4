import random
import ./landscapes { tile_of }
import ./scope { Scope }

const wide = Window { west: -200, east: 200, north: -200, south: 200 }

data Traced { found: Catchment, fetched: List<TileId> }

fn traced(start: Cell, window: Window, height_cm: fn(Int, Int) -> Int?) -> Traced {
  var land = Terrain {}, floods = Floods.new(), fetched = List<TileId>()
  found = trace(Set.of([start]), window, edit land, edit floods, ids => {
    fetched.extend(ids)
    ids.map(id => tile_of(id, height_cm))
  })

  Traced { found, fetched }
}

fn Catchment.is_complete(self) -> Bool { Scope.of(self).is_complete() }

// A plain slope that rises to the east, as far as a ridge at x = 150.
fn ridge(x: Int, _y: Int) -> Int? { 3000_00 - (x - 150).abs() * 10_00 }

const foot = Cell { x: 20, y: 30 }

// From x = 20, the first tile has too little lower ground to show that it isn't a small hollow.
test "the trace climbs to the ridge, and fetches just the tiles that it needs" {
  start_x = each(20, 40)
  run = traced(Cell { x: start_x, y: 30 }, wide, ridge)
  expect run.found.cells
    == Set.of(List.filled_by(151 - start_x, at => Cell { x: start_x + at, y: 30 }))
  expect run.found.is_complete()

  below: List<(Int, Int)> = if start_x == 20 {
    [(-1, -1), (-1, 0), (-1, 1), (0, -1), (0, 1)]
  } else {
    []
  }

  expect run.fetched.map(id => (id.x, id.y)).sorted() == (below + [(0, 0), (1, 0), (2, 0)]).sorted()
}

test "a slope that faces three degrees off the grid is traced up its own fall line" {
  run = traced(foot, wide, (x, y) => 3000_00 - (20 * (x - 150) + y - 30).abs() * 50)
  expect run.found.cells.has(Cell { x: foot.x + 100, y: foot.y + 5 })
}

// This knows nothing of steps between cells, so it can't share their bias.
test "on a plane that faces any way, the trace has the fall line and stays within 45° of it" {
  middle = Cell { x: 32, y: 32 }
  uphill = F64(each(0..360)).to_radians()
  (east, south) = (nearest(1000.0 * uphill.cos()), nearest(1000.0 * uphill.sin()))
  window = Window { west: 2, east: 61, north: 2, south: 61 }
  cells = traced(middle, window, (x, y) => 2000_00 + east * x + south * y).found.cells
  for distance in 1..30 {
    (x, y) = (F64(distance) * uphill.cos(), F64(distance) * uphill.sin())
    expect cells.has(Cell { x: middle.x + nearest(x), y: middle.y + nearest(y) })
  }

  expect cells.all(cell => {
    (x, y) = (cell.x - middle.x, cell.y - middle.y)
    (x * south - y * east).abs() <= x * east + y * south
  })
}

fn nearest(number: F64) -> Int { number.round().to_int() else panic("it should be finite") }

test "both walls of a gully drain into it, but not the ground beyond their crests" {
  run = traced(foot, wide, (x, y) => {
    3000_00 - (x - 40).abs() * 3_00 - ((y - 30).abs() - 5).abs() * 15_00
  })

  expect run.found.cells.has(Cell { x: 35, y: each(25, 30, 35) })
  expect run.found.cells.all(cell => 25 <= cell.y <= 35 and 20 <= cell.x <= 40)
}

test "the trace crosses a level bench" {
  run = traced(foot, wide, (x, y) => {
    if (y - 30).abs() > 3 {
      0
    } else {
      ridge(if 30 <= x <= 40 { 30 } else { x }, y)
    }
  })

  expect run.found.cells.has(Cell { x: 150, y: 30 })
}

test "a hole in the slope, or under the route, is a gap" {
  hole = each(20, 100)
  run = traced(foot, wide, (x, y) => if x == hole { none } else { ridge(x, y) })
  expect run.found.gaps.keys() == [Cell { x: hole, y: 30 }.tile()]
}

test "a hole beyond the ridge doesn't matter" {
  run = traced(foot, wide, (x, y) => if x > 151 { none } else { ridge(x, y) })
  expect run.found.is_complete()
}

test "a slope that leaves the window is cut off, and so is an endless plain" {
  expect traced(foot, Window { ..wide, east: 149 }, ridge).found.is_cut_off
  expect not traced(foot, Window { ..wide, east: 150 }, ridge).found.is_cut_off
  plain = traced(foot, Window { west: 11, east: 30, north: 21, south: 40 }, (_, _) => 1000_00)
  expect plain.found.is_cut_off and plain.found.cells.size == 400
}

// A gully that climbs east to x = 50, with a pit of this length and depth in its floor from x = 30.
fn pitted_gully(x: Int, y: Int, length: Int, depth_cm: Int) -> Int? {
  if y == 30 and 30 <= x < 30 + length { return 1029_00 - depth_cm }
  1050_00 - (x - 50).abs() * 1_00 + (5 - ((y - 30).abs() - 5).abs()) * 30_00
}

test "a pit in a gully doesn't hide the slopes above it" {
  (length, depth_cm, start_x) = (each(1, 6), each(1, 40_00), each(20, 29))
  run = traced(Cell { x: start_x, y: 30 }, wide, (x, y) => pitted_gully(x, y, length, depth_cm))
  expect run.found.cells.has(Cell { x: 49, y: 30 }) and run.found.is_complete()
  expect run.found.cells.all(cell => cell.x <= 50)
}

// A gully that climbs east, in whole metres. It has a pit at x = 30, behind a level sill.
test "a pit behind a level sill doesn't hide the slopes above it" {
  (sill_length, start_x) = (each(2, 3, 6), each(15, 24))
  run = traced(Cell { x: start_x, y: 30 }, wide, (x, y) => {
    floor = if 30 - sill_length <= x < 30 { 30 - sill_length } else if x == 30 { 20 } else { x }
    1050_00 - (floor - 50).abs() * 1_00 + (5 - ((y - 30).abs() - 5).abs()) * 30_00
  })

  expect run.found.cells.has(Cell { x: 49, y: 30 }) and run.found.is_complete()
}

// Whether a summit sheds toward its neighbour at `step`, which lies `drop_cm` below it. The
// summit's steepest side is to the west, and falls by 4 m.
fn summit_sheds(step: (Int, Int), drop_cm: Int) -> Bool {
  run = traced(Cell { x: 30 + step.0, y: 30 + step.1 }, wide, (x, y) => {
    offset = (x - 30, y - 30)
    rings_out = max(offset.0.abs(), offset.1.abs())
    1000_00
      - if offset == step {
        drop_cm
      } else if offset == (-1, 0) {
        4_00
      } else if rings_out <= 1 {
        rings_out
      } else {
        rings_out * 5_00
      }
  })

  run.found.cells.has(Cell { x: 30, y: 30 })
}

// 4 m times cos 45° is 2.828 m. A diagonal neighbour is further away, and needs more than 4 m.
test summit_sheds {
  (1, 0), 2_83  => true
  (1, 0), 2_82  => false
  (0, -1), 2_83 => true
  (0, -1), 2_82 => false
  (1, 1), 4_01  => true
  (1, 1), 4_00  => false
}

test "a hollow of 2,000 cells overflows, and a larger basin keeps what falls into it" {
  length = each(2000, 2001)
  run = traced(foot, Window { ..wide, east: 2100 }, (x, y) => {
    if y != 30 {
      2000_00 - (y - 30).abs() * 50
    } else if x < 30 {
      1029_00 + (x - 29) * 10
    } else if x < 30 + length {
      1000_00
    } else {
      2000_00 - (x - 30 - length) * 50
    }
  })

  expect run.found.cells.has(Cell { x: 100, y: 30 }) == (length == 2000)
}

// A gully climbs east along y = 0 to a sill at x = 29. The hollow behind it has a rough bed, and
// its cells fill one column after another.
test "a hollow of any shape or depth hides the wall behind it just if it has over 2,000 cells" (
  seed: u64,
) {
  var rng = random.new(seed)
  (width, depth_cm) = (10 + rng.below(60), [1, 30, 80_00][rng.below(3)])
  size = each(1 + rng.below(2000), 2000, 2001 + rng.below(3) * rng.below(500))
  bed = List.filled_by(size, _ => 1029_00 - 1 - rng.below(depth_cm))
  run = traced(
    Cell { x: 20, y: 0 },
    Window { west: 0, east: 400, north: -9, south: 80 },
    (x, y) => {
      if y == 0 and x < 30 { return 1029_00 + (x - 29) * 10 }
      if 0 <= y < width and bed.get((x - 30) * width + y) is some(height) { return height }
      2000_00 - (x.abs() + y.abs()) * 50
    },
  )

  far_wall = Cell { x: 30 + size.ceil_div(width), y: 0 }
  expect run.found.cells.has(far_wall) == (size <= 2000)
}

// The rim is lowest in the west, and the route is on the east wall, where no ground is level.
test "the floor of a small hollow doesn't drain toward its own wall" {
  run = traced(Cell { x: 32, y: 30 }, wide, (x, y) => {
    2000_00 - (max((x - 30).abs(), (y - 30).abs()) - 4).abs() * 5_00 + (y - 30).abs() * 10 + x
  })

  expect run.found.cells.keys().map(cell => cell.x).min() == 32
}

// ## Rough ground
// An island of 8 by 8 random heights on the corner of four tiles, in a sea that falls away from it.

type Island = [Level; 64]
type Level = Int where 0 <= it <= 9
type Spot = Int where 0 <= it < 64

fn spot_cell(spot: Int) -> Cell { Cell { x: spot % 8 - 4, y: spot / 8 - 4 } }

fn island_height(island: Island, x: Int, y: Int) -> Int {
  if -4 <= x < 4 and -4 <= y < 4 { island[(y + 4) * 8 + x + 4] * 1_00 } else { -x.abs() - y.abs() }
}

fn holed_height(island: Island, hole: Spot?, x: Int, y: Int) -> Int? {
  if hole is some(spot) and spot_cell(spot) == (Cell { x, y }) { return none }
  island_height(island, x, y)
}

fn around(cell: Cell) -> List<Cell> {
  List
    .filled_by(9, at => Cell { x: cell.x + at % 3 - 1, y: cell.y + at / 3 - 1 })
    .filter(other => other != cell)
}

// The model works forward, as snow does: it returns where a slide from `top` goes by the fall line.
fn fall_line(island: Island, top: Cell) -> List<Cell> {
  var path: List<Cell> = [top], here = top
  while island_height(island, here.x, here.y) >= 0 {
    height = island_height(island, here.x, here.y)
    next = around(here).max_by(to => {
      F64(height - island_height(island, to.x, to.y)) / F64(to.x - here.x).hypot(F64(to.y - here.y))
    }) else panic("a cell has neighbours")

    if island_height(island, next.x, next.y) >= height { break }
    path.push(next)
    here = next
  }

  path
}

test "every slope whose fall line meets the route is traced" (island: Island, start: Spot) {
  run = traced(spot_cell(start), wide, (x, y) => island_height(island, x, y))
  expect run.found.is_complete() and Set.of(run.fetched).size == run.fetched.size
  for spot in 0..64 {
    if fall_line(island, spot_cell(spot)).has(spot_cell(start)) {
      expect run.found.cells.has(spot_cell(spot))
    }
  }
}

// Returns the ground below `rim` that's joined to `start`, or none if it's open to the sea.
fn pond(island: Island, start: Cell, rim: Int) -> List<Cell>? {
  var cells: List<Cell> = [start], at = 0
  while at < cells.size {
    if island_height(island, cells[at].x, cells[at].y) < 0 { return none }
    for next in around(cells[at]) {
      if island_height(island, next.x, next.y) < rim { cells.push_unique(next) }
    }

    at += 1
  }

  cells
}

// NOTES.md's rules, as a list of steps from one cell to another. A pond spills over a cell of its
// shore that has a way out. `spills_anywhere` drops that condition, which the trace only estimates.
fn flows(island: Island, spills_anywhere: Bool) -> List<(Cell, Cell)> {
  var steps = List<(Cell, Cell)>()
  for spot in 0..64 {
    from = spot_cell(spot)
    height = island_height(island, from.x, from.y)
    ways_down = around(from).filter(to => island_height(island, to.x, to.y) <= height)
    gradients = ways_down.map(to => {
      F64(height - island_height(island, to.x, to.y)) / F64(to.x - from.x).hypot(F64(to.y - from.y))
    })

    for at, to in ways_down {
      if gradients.all(other => other == 0.0 or gradients[at] > 0.5.sqrt() * other + 1e-9) {
        steps.push((from, to))
      }

      if gradients[at] == 0.0 { continue }
      water = pond(island, to, height) else continue
      if spills_anywhere or ways_down.any(way => not water.has(way)) {
        steps += water.map(cell => (cell, from)) + ways_down.map(way => (from, way))
      }
    }
  }

  steps
}

fn upstream(steps: [(Cell, Cell)], start: Cell) -> Set<Cell> {
  var cells = Set.of([start])
  loop {
    before = cells.size
    for (from, to) in steps {
      if cells.has(to) { cells.add(from) }
    }

    if cells.size == before { return cells }
  }
}

// Generated lists lean toward a few small values, so these heights come from a seed. With few
// levels, most sills are level.
fn rough_island(seed: u64, top: Level) -> Island {
  var rng = random.new(seed), island: Island = [0; 64]
  for edit level in island { level = rng.below(top + 1) }
  island
}

test "the trace finds what a plain model does, and nothing that can't get there" (
  seed: u64,
  top: Level,
  start: Spot,
) {
  island = rough_island(seed, top)
  found = traced(spot_cell(start), wide, (x, y) => island_height(island, x, y)).found.cells
  expect found.has_all(upstream(flows(island, false), spot_cell(start)))
  expect upstream(flows(island, true), spot_cell(start)).has_all(found)
}

// This doesn't depend on how snow is shared out, or on what counts as a sill.
test "no small pit hides anything: all of an island drains to its shore" (seed: u64, top: Level) {
  island = rough_island(seed, top)
  cells = List.filled_by(64, spot => spot_cell(spot))
  shore = Set.of(cells.flat_map(cell => around(cell))).difference(Set.of(cells))
  var land = Terrain {}, floods = Floods.new()
  found = trace(shore, wide, edit land, edit floods, ids => {
    ids.map(id => tile_of(id, (x, y) => island_height(island, x, y)))
  })

  expect cells.filter(cell => not found.cells.has(cell)) == []
}

test "a hole is either reported or changes nothing" (island: Island, start: Spot, hole: Spot) {
  whole = traced(spot_cell(start), wide, (x, y) => island_height(island, x, y))
  holed = traced(spot_cell(start), wide, (x, y) => holed_height(island, hole, x, y))

  expect not holed.found.is_complete() or holed.found.cells == whole.found.cells
}

test "a stretch's trace doesn't depend on those before it" (
  island: Island,
  starts: [Spot; 3],
  hole: Spot?,
) {
  var land = Terrain {}, floods = Floods.new()
  for start in starts {
    shared_run = trace(Set.of([spot_cell(start)]), wide, edit land, edit floods, ids => {
      ids.map(id => tile_of(id, (x, y) => holed_height(island, hole, x, y)))
    })

    expect shared_run
      == traced(spot_cell(start), wide, (x, y) => holed_height(island, hole, x, y)).found
  }
}
