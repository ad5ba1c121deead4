fn tile_starting(first: Str) -> Text { `{"heights": [` + first + ", 0".repeat(4095) + "]}" }

fn ids(count: Size) -> List<TileId> { List.filled_by(count, x => TileId { x, y: 7 }) }

fn fetched(take reply: web.SendResult) -> Tile {
  with Http = web.FakeHttp {
    by_url: Map.of_pairs([("https://terrain.example/tiles/14/0/7", reply)]),
  } {
    var server = TerrainServer.new("https://terrain.example")
    server.tiles(ids(1))[0]
  }
}

fn first_height(written: Str) -> Height? {
  :loaded(heights) = fetched(web.reply(200, tile_starting(written))) else panic("it should load")
  heights[0]
}

test first_height {
  "2134"    => 2134_00
  "2134.57" => 2134_57
  "-500"    => -500_00
  "-500.01" => none
  "9000"    => 9000_00
  "9000.01" => none
  "null"    => none
  "0"       => none
  "-0.0"    => none
  "1e-30"   => none
  "-9999"   => none
  "32767"   => none
  "3.4e38"  => none
}

test "a height is kept to the nearest centimetre, and is a hole just if that's 0" {
  tenths_of_mm = each(-150..=150)
  if tenths_of_mm.abs() % 100 == 50 { return }  // Halves could go either way.
  nearest_cm = (tenths_of_mm + 50).floor_div(100)
  expect first_height("{tenths_of_mm}e-4")
    == if nearest_cm == 0 { none } else { Height(nearest_cm) }
}

test "a tile that's absent, damaged or the wrong size is missing" {
  expect fetched(web.reply(404)) == :missing("status 404")
  expect fetched(web.reply(302, tile_starting("1"))) == :missing("status 302")
  expect fetched(web.reply(200, tile_starting("1, 2"))) == :missing("it has 4097 heights")
  expect fetched(web.reply(200, tile_starting("1").first_bytes(900))) is :missing(_)
}

test "a server that has stopped answering isn't asked for the rest" {
  var http = web.FakeHttp { replies: List.filled(100, web.SendResult.timed_out) }
  var server = TerrainServer.new("https://terrain.example")
  tiles = with Http = edit http { server.tiles(ids(20)) }
  expect tiles.size == 20 and tiles.all(tile => tile is :missing(_))
  expect Set.of(http.sent.map(request => request.url)).size == 8
}

test "tiles that the server doesn't have are no reason to stop asking" {
  var server = TerrainServer.new("https://terrain.example")
  tiles = with Http = web.FakeHttp {} { server.tiles(ids(20)) }
  expect tiles == List.filled(20, Tile.missing("status 404"))
}

test "each tile is matched with its own id, across batches" {
  by_url = Map.of(ids(20), id => {
    ("https://terrain.example/tiles/14/{id.x}/7", web.reply(200, tile_starting("{id.x + 1}")))
  })

  var server = TerrainServer.new("https://terrain.example")
  tiles = with Http = web.FakeHttp { by_url } { server.tiles(ids(20)) }
  for id in ids(20) {
    expect tiles[id.x] is :loaded(heights) and heights[0] == Height((id.x + 1) * 100)
  }
}

test "a tile is tried three times" {
  failures = each(2, 3)
  replies = List.filled(failures, web.reply(503)) + [web.reply(200, tile_starting("1"))]
  var server = TerrainServer.new("https://terrain.example")
  tiles = with Http = web.FakeHttp { replies } { server.tiles(ids(1)) }
  expect (tiles[0] is :loaded(_)) == (failures == 2)
}

test "an answer starts the count of unanswered tiles again" {
  by_url = Map.of(ids(40), id => {
    reply = if id.x % 8 == 3 { web.reply(404) } else { web.SendResult.timed_out }
    ("https://terrain.example/tiles/14/{id.x}/7", reply)
  })

  var server = TerrainServer.new("https://terrain.example")
  tiles = with Http = web.FakeHttp { by_url } { server.tiles(ids(40)) }
  expect tiles[35] == :missing("status 404")
}
