// Decides which ground drains into a cell.
import ./grid { Cell }
import ./hollows { Floods, Pond }
import ./terrain { Height, Terrain, are_neighbours, is_step, neighbours }

// The square of the gradient from one cell down to the next, doubled. It's 0 if there's no fall.
spec fn grade(land: Terrain, from: Cell, to: Cell) -> Int {
  top = land.height(from) else return 0
  foot = land.height(to) else return 0
  fall = max(top - foot, 0)
  if from.x == to.x or from.y == to.y { 2 * fall * fall } else { fall * fall }
}

// Whether snow slides straight from one cell to the next: the way isn't uphill, and is more than
// cos 45° times as steep as any other way down.
pub spec fn slides(land: Terrain, from: Cell, to: Cell) -> Bool {
  are_neighbours(from, to)
    and land.height(from) is some(top)
    and land.height(to) is some(foot)
    and foot <= top
    and every other: Cell {
      if are_neighbours(from, other) and grade(land, from, other) > 0 {
        2 * grade(land, from, to) > grade(land, from, other)
      }
    }
}

// Whether this cell and all of its neighbours have heights.
pub spec fn is_in_view(land: Terrain, cell: Cell) -> Bool {
  land.height(cell) is not none and every other: Cell {
    if are_neighbours(cell, other) { land.height(other) is not none }
  }
}

// Reads heights, and notes each one that it lacked. An answer that was worked out through a probe
// is only certain if `unseen` is still empty.
pub type Probe { pub readonly land: read Terrain, pub readonly unseen: List<Cell> = [] }

pub fn Probe.new(land: Terrain) -> Probe { Probe { land } }

fn Probe.height(edit self, cell: Cell) -> Height? {
  height = @land.height(cell)
  if height is none { @unseen.push(cell) }
  height
}

// A neighbour's drop is how far it lies below the cell, in the order of `neighbours`.
type Drops = [Int?; 8]

spec fn are_drops(drops: Drops, land: Terrain, cell: Cell) -> Bool {
  top = land.height(cell) else return false
  every direction, other in neighbours(cell) {
    match land.height(other) {
      some(foot) => drops[direction] is some(drop) and drop == top - foot
      none => drops[direction] is none
    }
  }
}

fn Probe.drops(edit self, cell: Cell) -> Drops? {
  claim identical(@land, old @land) and @unseen.size >= old @unseen.size
  claim if result is some(drops) {
    are_drops(drops, @land, cell)
  } else {
    @land.height(cell) is none
  }

  claim if @unseen.is_empty() { is_in_view(@land, cell) }

  height = try @height(cell)
  var drops: Drops = [none; 8]
  for direction, neighbour in neighbours(cell) {
    drops[direction] = @height(neighbour).map(other => Int(height) - other)
  }

  drops
}

// The square of the gradient toward a lower neighbour, doubled so that it's a whole number.
fn steepness(drop: Int?, direction: Int) -> Int {
  fall = max(drop else 0, 0)
  fall * fall * if direction % 2 == 0 { 2 } else { 1 }
}

// A cell sheds toward each neighbour that's more than cos 45° times as steep as its steepest. On a
// plane, those are the neighbours on each side of the fall line. With any larger share, the trace
// would follow the grid where a slope nearly does. Level ground sheds toward its level neighbours.
fn sheds_toward(drops: Drops, direction: Int) -> Bool {
  claim result
    == (drops[direction] is some(drop) and drop >= 0 and every other, other_drop in drops {
      not is_lower(other_drop) or 2 * steepness(drop, direction) > steepness(other_drop, other)
    })

  drop = drops[direction] else return false
  if drop < 0 { return false }
  for other, other_drop in drops {
    if is_lower(other_drop) and 2 * steepness(drop, direction) <= steepness(other_drop, other) {
      return false
    }
  }

  true
}

proof fn sliding_is_shedding(land: Terrain, from: Cell, to: Cell, drops: Drops, direction: Int) {
  require neighbours(from) returns _
  require are_drops(drops, land, from), is_step(from, to, direction)
  claim if sheds_toward(drops, direction) returns sheds { sheds or not slides(land, from, to) }
}

// Whether the cell has lower ground on one side, and a separate way out on another.
fn may_be_sill(drops: Drops) -> Bool {
  // A level way out counts, since grids in whole metres are full of them.
  claim if drops.has(0) and drops.any(drop => (drop else 0) > 0) { result }

  var lower_sides = 0
  for direction in 0..8 {
    if is_lower(drops[direction]) and not is_lower(drops[(direction + 1) % 8]) { lower_sides += 1 }
  }

  lower_sides >= 2 or (lower_sides == 1 and drops.has(0))
}

fn is_lower(drop: Int?) -> Bool { drop is some(fall) and fall > 0 }

// Returns the hollows that overflow across this cell.
fn Probe.hollows_behind(edit self, cell: Cell, drops: Drops, edit floods: Floods) -> List<Pond> {
  claim identical(@land, old @land) and @unseen.size >= old @unseen.size

  if not may_be_sill(drops) { return [] }
  rim = @height(cell) else panic("a cell with drops has a height")
  var found = List<Pond>()
  for direction, neighbour in neighbours(cell) {
    if not is_lower(drops[direction]) { continue }

    // Lower neighbours that are side by side are in the same hollow, so one of them is enough.
    if is_lower(drops[(direction + 1) % 8]) { continue }
    pond = Pond { start: neighbour, rim }
    if floods.overflows(pond, @land, edit @unseen) { found.push(pond) }
  }

  found
}

// The ground that drains straight into a cell.
pub data Feeders { slopes: List<Cell> = [], hollows: List<Pond> = [] }

// Returns this cell's feeders. It may leave out any slopes that are in `traced`.
pub fn Probe.feeders(edit self, cell: Cell, traced: Set<Cell>, edit floods: Floods) -> Feeders {
  claim identical(@land, old @land)

  // **A missing height is noted,** and no neighbour that sheds this way is left out.
  claim if @unseen.is_empty() { is_in_view(@land, cell) }
  claim every other: Cell {
    if slides(@land, other, cell) { result.slopes.has(other) or traced.has(other) }
  }

  drops = @drops(cell) else return Feeders {}
  var slopes = List<Cell>()
  for direction, neighbour in neighbours(cell) {
    invariant every other in neighbours(cell)[..direction] {
      if slides(@land, other, cell) { slopes.has(other) or traced.has(other) }
    }

    drop = drops[direction] else continue
    if drop > 0 or traced.has(neighbour) { continue }
    drops_there = @drops(neighbour) else panic("the neighbour has a height")

    proof sliding_is_shedding(@land, neighbour, cell, drops_there, (direction + 4) % 8)

    // A sill overflows this way even if its steepest side is the one that faces its hollow.
    is_feeder = sheds_toward(drops_there, (direction + 4) % 8)
      or not @hollows_behind(neighbour, drops_there, edit floods).is_empty()
    if is_feeder { slopes.push(neighbour) }
  }

  Feeders { slopes, hollows: @hollows_behind(cell, drops, edit floods) }
}
