import ./landscapes { banff, banff_tile, first_tile }

const middle = Cell { x: 30, y: 30 }

// The aspect of a plane that falls by these amounts to the east and to the north.
fn aspect_of_plane(east: Int, north: Int) -> Aspect? {
  first_tile((x, y) => 2000_00 - east * x + north * y).aspect(middle)
}

test aspect_of_plane {
  0, 100     => :n
  100, 100   => :ne
  100, 0     => :e
  100, -100  => :se
  0, -100    => :s
  -100, -100 => :sw
  -100, 0    => :w
  -100, 100  => :nw
  -41, 100   => :n
  -42, 100   => :nw
  -1, -100   => :s
  0, 0       => none
}

// The east side is 3 m up and the south-west corner 1.5 m up. Equal weights would give north-west.
test "an aspect weighs the sides twice as much as the corners" {
  land = first_tile((x, y) => {
    if (x, y) == (31, 30) { 3_00 } else if (x, y) == (29, 31) { 1_50 } else { 0 }
  })

  expect land.aspect(middle) == :w
}

test "a hole, a tile that failed and one that wasn't fetched have no heights" {
  var land = first_tile((x, y) => if x == 31 and y == 30 { none } else { x * 100 + y })
  land.tiles[TileId { x: 1, y: 0 }] = :missing("not found")
  expect land.height(Cell { x: 63, y: 2 }) == 6302
  expect land.height(each(Cell { x: 31, y: 30 }, Cell { x: 64, y: 0 }, Cell { x: -1, y: 0 }))
    is none
  expect land.aspect(each(middle, Cell { x: 31, y: 30 })) is none
}

// The incline of a plane that rises by these amounts in each cell, to the east and to the south.
fn incline_of_plane(east: Int, south: Int) -> Int? {
  banff_tile((x, y) => 4000_00 + east * (x - 30) + south * (y - 30)).incline(banff(30, 30))
}

// A cell is 23.955 m wide here, so 29.5° is a rise of 13.553 m.
test incline_of_plane {
  0, 0        => 0
  13_55, 0    => 29
  13_56, 0    => 30
  0, -13_55   => 29
  0, -13_56   => 30
  -9_58, 9_58 => 29
  -9_59, 9_59 => 30
  18_00, 0    => 37
  100_00, 0   => 77
}

test "an incline weighs the sides twice as much as the corners, and ignores the cell itself" {
  (raised, incline) = each(((31, 30), 45), ((31, 31), 35), ((30, 30), 0))
  land = banff_tile((x, y) => if (x, y) == raised { 1096_00 } else { 1000_00 })
  expect land.incline(banff(30, 30)) == incline
}

test "ground at or beside a hole has no incline" {
  land = banff_tile((x, y) => if (x, y) == (30, 30) { none } else { 1000_00 + 18_00 * x })
  expect land.incline(banff(each(29, 30, 31), each(29, 30, 31))) is none
  expect land.incline(banff(32, 30)) == 37
}
