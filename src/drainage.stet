// Decides which ground drains into a cell.
import arrays
import ./grid { Cell }
import ./terrain { Height, Terrain, neighbours }

// Reads heights, and notes each one that it lacked. An answer that was worked out through a probe
// is only certain if `unseen` is still empty.
pub type Probe { land: read Terrain, pub readonly unseen: List<Cell> = [] }

pub fn Probe.new(land: Terrain) -> Probe { Probe { land } }

fn Probe.height(edit self, cell: Cell) -> Height? {
  height = @land.height(cell)
  if height is none { @unseen.push(cell) }
  height
}

// A neighbour's drop is how far it lies below the cell, in the order of `neighbours`.
type Drops = [Int?; 8]

fn Probe.drops(edit self, cell: Cell) -> Drops? {
  height = try @height(cell)
  arrays.map(neighbours(cell), neighbour => @height(neighbour).map(other => Int(height) - other))
}

// The square of the gradient toward a lower neighbour, doubled so that it's a whole number.
fn steepness(drop: Int?, direction: Int) -> Int {
  fall = max(drop else 0, 0)
  fall * fall * if direction % 2 == 0 { 2 } else { 1 }
}

// Snow spreads, so a cell sheds toward each neighbour that's at least three quarters as steep as
// its steepest. Level ground sheds toward all of its level neighbours.
fn sheds_toward(drops: Drops, direction: Int) -> Bool {
  drop = drops[direction] else return false
  if drop < 0 { return false }
  for other, other_drop in drops {
    if 16 * steepness(drop, direction) < 9 * steepness(other_drop, other) { return false }
  }

  true
}

// Returns the cells that drain straight into this one, apart from those in `traced`.
pub fn Probe.feeders(edit self, cell: Cell, traced: Set<Cell>) -> List<Cell> {
  drops = @drops(cell) else return []
  var found = List<Cell>()
  for direction, neighbour in neighbours(cell) {
    drop = drops[direction] else continue
    if drop > 0 or traced.has(neighbour) { continue }
    drops_there = @drops(neighbour) else panic("the neighbour has a height")
    if sheds_toward(drops_there, (direction + 4) % 8) { found.push(neighbour) }
  }

  found
}
