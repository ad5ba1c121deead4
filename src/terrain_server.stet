// Fetches tiles of heights. README.md describes the format.
import json { Json }
import tasks
import web
import ./grid { TileId, zoom }
import ./terrain { Height, Heights, Tile }

const calls_at_once = 8

// Waiting out every tile of a dead server would hold the report up until after the meeting.
const max_unanswered = 8
const slow_failure = 5s

pub type TerrainServer { api: web.Client, unanswered_in_a_row: Int = 0 }

pub fn TerrainServer.new(url: Url) -> TerrainServer {
  retry = web.Retry { max_attempts: 3, time_limit: 30s }
  TerrainServer { api: web.Client { site: web.site(url), retry } }
}

// Returns a tile for each id. One that can't be had is `:missing`.
pub fn TerrainServer.tiles(edit self, ids: [TileId]) -> List<Tile> {
  var tiles = List<Tile>()
  for batch in ids.chunks(calls_at_once) {
    if @unanswered_in_a_row >= max_unanswered {
      tiles.grow_by(batch.size, :missing("the server stopped answering"))
      continue
    }

    replies = tasks.map(batch, id => {
      started = Clock.monotonic()
      reply = @api.send("/tiles/{zoom}/{id.x}/{id.y}", web.Request { decompress: true })
      (reply, Clock.monotonic() - started)
    })

    for (reply, took) in replies {
      tile = tile_from(reply)
      @unanswered_in_a_row = if is_answer(reply, tile, took) { 0 } else { @unanswered_in_a_row + 1 }
      tiles.push(tile)
    }
  }

  tiles
}

// A slow failure holds up the report as silence does. A 404 says nothing about the other tiles.
fn is_answer(reply: web.SendResult, tile: Tile, took: Duration) -> Bool {
  :response(response) = reply else return false
  tile is :loaded(_) or response.status == 404 or took < slow_failure
}

data TileBody is Json { heights: List<F64?> }

fn tile_from(reply: web.SendResult) -> Tile {
  // **No ground is at a height of 0,** however the server wrote it.
  claim if result is :loaded(heights) { not heights.has(0) }

  :response(response) = reply else return :missing(reply.describe())
  if response.status != 200 { return :missing("status {response.status}") }
  body = json.decode<TileBody>(response.body) catch e { return :missing("unreadable: {e.text()}") }
  heights = Heights.of(body.heights.map(metres => height_from(try metres)))
    else return :missing("it has {body.heights.size} heights")
  :loaded(heights)
}

// Grids often mark a hole with 0 or a number such as -9999, which mustn't be taken for a height.
fn height_from(metres: F64) -> Height? {
  centimetres = try (metres * 100.0).round().to_int()
  if centimetres == 0 { none } else { Height.of(centimetres) }
}
