// Finds the closed hollows that overflow, and their cells. Rough ground has a possible sill every
// few cells, with ponds inside ponds behind them, so it would be slow to flood each one afresh.
import ./grid { Cell }
import ./terrain { Height, Terrain, neighbours }

// A closed hollow of up to this many cells overflows at the lowest point of its rim. A tarn, or one
// of the pits that grids are full of, would otherwise hide the whole bowl above it. The report's
// last line gives this limit in square km.
const max_hollow_cells = 2000

// The ground that's joined to `start` and is lower than `rim`.
pub data Pond { start: Cell, rim: Height }

// What earlier floods have shown. A pond only grows as its rim rises, so a flood can settle other
// rims too, for each cell that it covered. Stretches share this, so use it with just one Terrain.
pub type Floods {
  overflows_up_to: Map<Cell, Height> = Map(),  // The highest rim at which a cell's pond overflowed.
  too_large_from: Map<Cell, Height> = Map(),   // The lowest at which it was too large.
  lacked: Map<Pond, List<Cell>> = Map(),       // The missing heights that left a pond in doubt.
}

pub fn Floods.new() -> Floods { Floods {} }

// If the pond is too large, `cells` and `lacking` may have just a part of it.
data Flood { cells: Set<Cell>, lacking: List<Cell> = [], is_too_large: Bool = false }

fn Floods.flood(self, pond: Pond, land: Terrain) -> Flood {
  var flood = Flood { cells: Set.of([pond.start]) }, pending: List<Cell> = [pond.start]
  while not flood.is_too_large and pending.pop() is some(cell) {
    for neighbour in neighbours(cell) {
      match land.height(neighbour) {
        some(height) => if height < pond.rim and flood.cells.add(neighbour) {
          pending.push(neighbour)
        }
        none => flood.lacking.push(neighbour)
      }
    }

    flood.is_too_large = flood.cells.size > max_hollow_cells or @is_too_large(cell, pond.rim)
  }

  flood
}

fn Floods.is_too_large(self, cell: Cell, rim: Height) -> Bool {
  @too_large_from.get(cell) is some(lowest) and lowest <= rim
}

// Whether the pond is known to be a small, closed hollow. If missing heights leave that in doubt,
// their cells are added to `unseen`.
pub fn Floods.overflows(edit self, pond: Pond, land: Terrain, edit unseen: List<Cell>) -> Bool {
  claim unseen.size >= old unseen.size

  if is_under(@overflows_up_to, pond) { return true }
  if @is_too_large(pond.start, pond.rim) { return false }

  // An answer that lacked heights holds until one of them arrives.
  if @lacked.get(pond) is some(cells) and cells.all(cell => land.height(cell) is none) {
    unseen.extend(cells)
    return false
  }

  flood = @flood(pond, land)

  // It's too large whatever the heights that it lacked, so they aren't needed.
  if flood.is_too_large {
    for cell in flood.cells {
      if not @is_too_large(cell, pond.rim) { @too_large_from[cell] = pond.rim }
    }

    return false
  }

  if not flood.lacking.is_empty() {
    unseen.extend(flood.lacking)
    @lacked[pond] = flood.lacking
    return false
  }

  for cell in flood.cells { @overflows_up_to[cell] = pond.rim }
  true
}

// Whether the pond lies within one whose rim is noted on each of its cells.
fn is_under(rims: Map<Cell, Height>, pond: Pond) -> Bool {
  rims.get(pond.start) is some(rim) and pond.rim <= rim
}

// The hollows that one trace has taken in.
pub type Overflow { rims: Map<Cell, Height> = Map() }

pub fn Overflow.new() -> Overflow { Overflow {} }

// Takes in ponds that overflow, and returns the cells of each that isn't within an earlier one.
pub fn Overflow.add(edit self, hollows: [Pond], land: Terrain, floods: Floods) -> List<Cell> {
  var cells = List<Cell>()
  for hollow in hollows {
    if is_under(@rims, hollow) { continue }
    for cell in floods.flood(hollow, land).cells {
      @rims[cell] = hollow.rim
      cells.push(cell)
    }
  }

  cells
}
