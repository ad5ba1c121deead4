test "Banff is in the tile that web maps put it in" {
  cell = Position { longitude: -115.5708, latitude: 51.1784 }.point().cell()
  expect cell.tile() == TileId { x: 2932, y: 5472 }
  expect cell_metres(F64(cell.y)).is_near(23.96, 0.01)
}

test "a cell's centre is in that cell" (x: u16, y: u16) {
  cell = Cell { x: Int(x) * 16, y: 2000 + Int(y) * 15 }
  expect Position { longitude: cell.longitude(), latitude: cell.latitude() }.point().cell() == cell
}

test "a position with its latitude first is refused" {
  expect read_position(json.parse("[-115.5, 51.1, 1400]").root())
    == Position { longitude: -115.5, latitude: 51.1 }
  expect read_position(json.parse("[51.1, -115.5]").root()) fails json.Error { .. }
}

test "a kilometre is 42 cells at Banff" {
  cells = [Cell { x: 187_660, y: 350_200 }, Cell { x: 187_650, y: 350_203 }]
  expect Window.around(cells, 1000)
    == Window { west: 187_608, east: 187_702, north: 350_158, south: 350_245 }
}
