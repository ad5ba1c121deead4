// The ground that counts toward a stretch's rating and problems.
import ./catchment { Catchment }
import ./grid { Cell, TileId, Window }

pub data Scope {
  cells: Set<Cell>,   // The stretch's catchment, and its threats, which needn't drain toward it.
  window: Window,     // The reach. A gap could hide any ground in this.
  is_cut_off: Bool,   // Whether the reach stopped a trace short.
  gaps: Set<TileId>,  // The tiles that lacked a height that a trace needed.
}

// The scope before any start zones are looked for.
pub fn Scope.of(take traced: Catchment) -> Scope {
  Catchment { cells, window, is_cut_off, gaps } = take traced
  Scope { cells, window, is_cut_off, gaps }
}

pub fn Scope.is_complete(self) -> Bool { not @is_cut_off and @gaps.is_empty() }

// Claims use this, so that a slip in `is_complete` can't change them too.
pub spec fn Scope.has_gap(self) -> Bool { @is_cut_off or @gaps.size > 0 }
