// Traces uphill from a stretch, and fetches tiles as the trace reaches them.
import ./drainage { Probe, Sills }
import ./grid { Cell, TileId, Window }
import ./terrain { Terrain, Tile }

pub data Catchment {
  cells: Set<Cell>,           // The stretch's own cells, and all that drain toward them.
  window: Window,             // The trace stays inside this.
  is_cut_off: Bool = false,   // Whether ground outside the window drains toward the stretch.
  gaps: Set<TileId> = Set(),  // The tiles that lacked a height that the trace needed.
}

pub fn Catchment.is_complete(self) -> Bool { not @is_cut_off and @gaps.is_empty() }

// Claims use this, so that a slip in `is_complete` can't change them too.
pub spec fn Catchment.has_gap(self) -> Bool { @is_cut_off or @gaps.size > 0 }

// `fetch` returns a tile for each id, in order, and is never asked for one that `land` has.
pub fn trace(
  start: Set<Cell>,
  window: Window,
  edit land: Terrain,
  edit sills: Sills,
  fetch: fn([TileId]) -> List<Tile>,
) -> Catchment {
  var found = Catchment { cells: copy start, window }
  var pending = start.keys()
  while not pending.is_empty() {
    wanted = found.extend(edit pending, land, edit sills).keys()
    land.load(wanted, fetch)
  }

  found
}

// Traces as far as the tiles in `land` allow. It leaves in `pending` the cells that have to wait,
// and returns the tiles that they're waiting for, which can then be fetched side by side.
fn Catchment.extend(
  edit self,
  edit pending: List<Cell>,
  land: Terrain,
  edit sills: Sills,
) -> Set<TileId> {
  var waiting = List<Cell>(), wanted = Set<TileId>()
  while pending.pop() is some(cell) {
    var probe = Probe.new(land)
    feeders = probe.feeders(cell, @cells, edit sills)
    lacking = probe.unseen.map(unseen => unseen.tile())
    unfetched = lacking.filter(id => not land.tiles.has(id))
    if not unfetched.is_empty() {
      wanted.extend(unfetched)
      waiting.push(cell)
      continue
    }

    @gaps.extend(lacking)
    for feeder in feeders {
      if not @window.has(feeder) {
        @is_cut_off = true
      } else if @cells.add(feeder) {
        pending.push(feeder)
      }
    }
  }

  pending = waiting
  wanted
}
