// The two fake servers, and the landscapes that they serve.
import json
import time
import server/scenarios { Behavior, FakeResponse, PeerRequest, Peers, set_peer_behavior }
import ../landscapes { banff }
import ./geojson { collection }

// ## Landscapes

pub type Landscape =
  | wall              // see `wall_height`
  | ridge             // much the same, with its crest at x = 100
  | tarn(inlet: Int)  // a bowl behind a shallow lake of 2,000 cells, and `inlet` more
  | face(rise: F64)   // see `face_height`
  | gully             // the steep face, which sheds into shallow gullies along y = -1 and y = 1
  | bank              // the steep face, with a bank 80 m high across the flats at x = 12
  | far_bank          // the steep face, with flats that rise 1 cm a cell away from its foot
  | creek             // a gentle valley that falls to the south along x = 0

// A wall faces west, and climbs from 1,500 m at x = 10 to a ridge at 2,500 m in the next tile. It's
// inclined 23°, so it has no start zones.
pub fn wall_height(x: Int) -> Int {
  if x <= 110 { 1400 + x * 10 } else { 2500 - (x - 110) * 9 }
}

// Flats, and then a west face from x = 40 up to a ridge at x = 100. It climbs `rise` metres a cell.
fn face_height(x: Int, rise: F64) -> F64 {
  min(F64(1500 + x) + (rise - 1.0) * F64(max(0, x - 40)), 1540.0 + rise * F64(160 - x))
}

// This rise is an incline of 37°.
pub const steep = 18.0

fn Landscape.height(self, x: Int, y: Int) -> F64 {
  match self {
    :wall => F64(wall_height(x))
    :ridge => F64(2500 - 10 * (x - 100).abs())
    :tarn(inlet) => {
      if (21 <= x <= 60 and -12 <= y <= 37) or (y == 12 and 60 < x <= 60 + inlet) { return 1699.7 }
      floor = if x <= 20 { 1500 + 10 * x } else { 1700 + 18 * max(0, x - 60) }
      bowl = floor + 9 * max(0, max(-12 - y, y - 37))
      F64(min(bowl, min(2600 - 15 * (x - 110), 2600 - 30 * ((y - 12).abs() - 45))))
    }
    :face(rise) => face_height(x, rise)
    :gully => face_height(x, steep) - F64(2 * (y.abs() - 1).abs())
    :bank => face_height(x, steep) + F64(20 * (x - 11).clamp(0, 4))
    :far_bank => if x < 40 { 1540.0 + F64(min(40 - x, x)) / 100.0 } else { face_height(x, steep) }
    :creek => F64(1500 + min(x.abs(), 100 - x.abs())) - F64(y) / 10.0
  }
}

// ## The servers

// A day that has no answer gets a 404.
pub shared type Servers {
  landscape: Landscape = :wall,
  hole: (Int, Int)? = none,
  today: Text? = none,
  yesterday: Text? = none,
}

pub fn Servers.new() -> Servers { Servers {} }

pub Servers is Peers {
  fn respond(edit self, request: PeerRequest) -> FakeResponse {
    match request.route {
      ["GET", "bulletins"] if request.peer == "bulletins" => {
        at = time.parse(request.query["at"]) else return FakeResponse { status: 400 }
        answer = if at < request.at - 1h { @yesterday } else { @today }
        FakeResponse { body: answer else return FakeResponse { status: 404 } }
      }
      ["GET", "tiles", "14", column, row] if request.peer == "terrain" => {
        west = (column.to_int() else return FakeResponse { status: 400 }) * 64 - banff(0, 0).x
        north = (row.to_int() else return FakeResponse { status: 400 }) * 64 - banff(0, 0).y
        heights = List.filled_by(64 * 64, at => {
          (x, y) = (west + at % 64, north + at / 64)
          if @hole == (x, y) { none } else { some(@landscape.height(x, y)) }
        })

        FakeResponse { body: json.object().put("heights", heights).finish() }
      }
      else => FakeResponse { status: 404 }
    }
  }
}

with Peers = Servers()

pub fn set_landscape(landscape: Landscape) { Peers.landscape = landscape }

// Takes away this cell's height.
pub fn set_hole(x: Int, y: Int) { Peers.hole = (x, y) }

// Sets each day's list of regions. If yesterday's is none, the call for it gets a 404.
pub fn publish(today: [Text], yesterday: [Text]?) {
  Peers.today = collection(today)
  Peers.yesterday = yesterday.map(regions => collection(regions))
}

// `tiles` is one tile, such as "2933/5471", a column of them, such as "2933", or "" for all. The
// scene fails if none of them is asked for, unless they're `optional`.
pub fn lose_tiles(tiles: Str, optional: Bool = false) {
  lost = Behavior { path: "/tiles/14/{tiles}", response: :status(404) }
  set_peer_behavior("terrain", lost, optional)
}

// Answers for these tiles with other heights, which are already JSON.
pub fn replace_tiles(tiles: Str, heights: Str) {
  body = geojson.object([("heights", heights)])
  set_peer_behavior("terrain", Behavior { path: "/tiles/14/{tiles}", body })
}
