// Traces uphill from a stretch, and fetches tiles as the trace reaches them.
import ./drainage { Probe, is_in_view, slides }
import ./grid { Cell, TileId, Window }
import ./hollows { Floods, Overflow }
import ./terrain { Terrain, Tile }

pub data Catchment {
  cells: Set<Cell>,           // The stretch's own cells, and all that drain toward them.
  window: Window,             // The trace stays inside this.
  is_cut_off: Bool = false,   // Whether ground outside the window drains toward the stretch.
  gaps: Set<TileId> = Set(),  // The tiles that lacked a height that the trace needed.
}

// Whether the trace has this cell, or says that it was cut off from it.
spec fn Catchment.accounts_for(self, cell: Cell) -> Bool {
  @cells.has(cell) or (@is_cut_off and not @window.has(cell))
}

// Whether the ground around this cell can be seen, and all of it that sheds this way is accounted
// for.
spec fn is_traced(cell: Cell, found: Catchment, land: Terrain) -> Bool {
  is_in_view(land, cell) and every other: Cell {
    if slides(land, other, cell) { found.accounts_for(other) }
  }
}

// **No slope is left out silently.** Unless a trace reports missing terrain, it has seen the ground
// all around each of its cells, and has each neighbour that sheds toward one. Being cut off excuses
// only those outside its window.
pub spec fn is_trace_of(found: Catchment, start: Set<Cell>, land: Terrain) -> Bool {
  every cell in start { found.cells.has(cell) }
    and every cell in found.cells { found.window.has(cell) }
    and (found.gaps.size > 0 or every cell in found.cells { is_traced(cell, found, land) })
}

// A trace still stands once a later one has fetched more tiles.
pub proof fn still_stands(found: Catchment, start: Set<Cell>, land: Terrain, later: Terrain) {
  require is_trace_of(found, start, land), later.extends(land)
  claim is_trace_of(found, start, later)
}

// Whether `pending` has each cell whose slopes are still to be traced. A gap settles the matter.
spec fn Catchment.is_traced_but_for(self, pending: [Cell], land: Terrain) -> Bool {
  @gaps.size > 0 or every cell in @cells { pending.has(cell) or is_traced(cell, self, land) }
}

// `fetch` returns a tile for each id, in order, and is never asked for one that `land` has.
pub fn trace(
  start: Set<Cell>,
  window: Window,
  edit land: Terrain,
  edit floods: Floods,
  fetch: fn([TileId]) -> List<Tile>,
) -> Catchment {
  proved require every cell in start { window.has(cell) }
  claim is_trace_of(result, start, land)
  claim result.window == window
  claim land.extends(old land)

  var found = Catchment { cells: copy start, window }
  var pending = start.keys()
  while not pending.is_empty() {
    invariant found.is_traced_but_for(pending, land)

    wanted = found.extend(edit pending, land, edit floods).keys()
    land.load(wanted, fetch)
  }

  found
}

// Traces as far as the tiles in `land` allow. It leaves in `pending` the cells that have to wait,
// and returns the tiles that they're waiting for, which can then be fetched side by side.
fn Catchment.extend(
  edit self,
  edit pending: List<Cell>,
  land: Terrain,
  edit floods: Floods,
) -> Set<TileId> {
  proved require @is_traced_but_for(pending, land)
  claim @is_traced_but_for(pending, land)
  claim every id in result { not land.tiles.has(id) }
  claim @window == old @window
  claim every cell in old @cells { @cells.has(cell) }
  claim every cell in @cells { (old @cells).has(cell) or @window.has(cell) }

  var waiting = List<Cell>(), wanted = Set<TileId>(), overflow = Overflow.new()
  while pending.pop() is some(cell) {
    invariant @is_traced_but_for(pending + waiting, land)

    var probe = Probe.new(land)
    sources = probe.feeders(cell, @cells, edit floods)
    lacking = probe.unseen.map(unseen => unseen.tile())
    unfetched = lacking.filter(id => not land.tiles.has(id))
    if not unfetched.is_empty() {
      wanted.extend(unfetched)
      waiting.push(cell)
      continue
    }

    @gaps.extend(lacking)
    prove if lacking.size > 0 { @gaps.has(lacking[0]) }

    // This comes after any wait, since `overflow` may never return these cells again.
    feeders = sources.slopes + overflow.add(sources.hollows, land, floods)
    spec (before, queued) = (self, pending)
    for at, feeder in feeders {
      invariant identical(@gaps, before.gaps) and (@is_cut_off or not before.is_cut_off)
      invariant every other in before.cells { @cells.has(other) }
      invariant every other in queued { pending.has(other) }
      invariant every other in @cells { before.cells.has(other) or pending.has(other) }
      invariant every other in feeders[..at] { @accounts_for(other) }

      if not @window.has(feeder) {
        @is_cut_off = true
      } else if @cells.add(feeder) {
        pending.push(feeder)
      }
    }

    prove @gaps.size > 0 or is_traced(cell, self, land)
  }

  pending = waiting
  wanted
}
