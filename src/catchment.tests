import ./landscapes { tile_of }

const wide = Window { west: -200, east: 200, north: -200, south: 200 }

data Traced { found: Catchment, fetched: List<TileId> }

fn traced(start: Cell, window: Window, height_cm: fn(Int, Int) -> Int?) -> Traced {
  var land = Terrain {}, fetched = List<TileId>()
  found = trace(Set.of([start]), window, edit land, ids => {
    fetched.extend(ids)
    ids.map(id => tile_of(id, height_cm))
  })

  Traced { found, fetched }
}

// A plain slope that rises to the east, as far as a ridge at x = 150.
fn ridge(x: Int, _y: Int) -> Int? { 3000_00 - (x - 150).abs() * 10_00 }

const foot = Cell { x: 20, y: 30 }

test "the trace climbs to the ridge, and fetches just the tiles on its way" {
  run = traced(foot, wide, ridge)
  expect run.found.cells == Set.of(List.filled_by(131, at => Cell { x: 20 + at, y: 30 }))
  expect run.found.is_complete()
  expect run.fetched == [TileId { x: 0, y: 0 }, TileId { x: 1, y: 0 }, TileId { x: 2, y: 0 }]
}

test "both walls of a gully drain into it, but not the ground beyond their crests" {
  run = traced(foot, wide, (x, y) => {
    3000_00 - (x - 40).abs() * 3_00 - ((y - 30).abs() - 5).abs() * 15_00
  })

  expect run.found.cells.has(Cell { x: 35, y: each(25, 30, 35) })
  expect run.found.cells.all(cell => 25 <= cell.y <= 35 and 20 <= cell.x <= 40)
}

test "the trace crosses a level bench" {
  run = traced(foot, wide, (x, y) => {
    if (y - 30).abs() > 3 {
      0
    } else {
      ridge(if 30 <= x <= 40 { 30 } else { x }, y)
    }
  })

  expect run.found.cells.has(Cell { x: 150, y: 30 })
}

test "a hole in the slope, or under the route, is a gap" {
  hole = each(20, 100)
  run = traced(foot, wide, (x, y) => if x == hole { none } else { ridge(x, y) })
  expect run.found.gaps.keys() == [Cell { x: hole, y: 30 }.tile()]
}

test "a hole beyond the ridge doesn't matter" {
  run = traced(foot, wide, (x, y) => if x > 151 { none } else { ridge(x, y) })
  expect run.found.is_complete()
}

test "a slope that leaves the window is cut off, and so is an endless plain" {
  expect traced(foot, Window { ..wide, east: 149 }, ridge).found.is_cut_off
  expect not traced(foot, Window { ..wide, east: 150 }, ridge).found.is_cut_off
  plain = traced(foot, Window { west: 11, east: 30, north: 21, south: 40 }, (_, _) => 1000_00)
  expect plain.found.is_cut_off and plain.found.cells.size == 400
}
