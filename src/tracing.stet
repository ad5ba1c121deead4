// Runs both of a stretch's traces, on terrain that all the stretches share.
import ./catchment { Catchment }
import ./grid { TileId, Window }
import ./hollows { Floods }
import ./routes { Route, Stretch }
import ./start_zones
import ./terrain { Terrain }
import ./terrain_server { TerrainServer }

// The tiles that have been fetched so far, and what floods have shown of them.
pub type Tracer { pub readonly land: Terrain, floods: Floods }

// The tiles that the routes cross are sure to be needed, so they're fetched together.
pub fn Tracer.under(all_routes: [Route], edit tiles: TerrainServer) -> Tracer {
  var ids = Set<TileId>()
  for route in all_routes {
    for stretch in route.stretches { ids.extend(stretch.cells.map(cell => cell.tile())) }
  }

  var land = Terrain {}
  land.load(ids.keys(), wanted => tiles.tiles(wanted))
  Tracer { land, floods: Floods.new() }
}

// `own` has the slopes that drain toward a stretch, and `wider` is searched for start zones.
pub data Traces { own: Catchment, wider: Catchment }

// Whether both traces are finished, from all of this stretch's cells, and are all in reach.
pub spec fn Traces.are_of(self, stretch: Stretch, land: Terrain) -> Bool {
  catchment.is_trace_of(@own, stretch.cells, land)
    and catchment.is_trace_of(@wider, start_zones.nearby(stretch.cells), land)
    and every cell in @wider.cells { @own.window.has(cell) }
}

pub fn Tracer.trace(
  edit self,
  stretch: Stretch,
  reach_km: Int,
  edit tiles: TerrainServer,
) -> Traces {
  claim result.are_of(stretch, @land)

  reach = Window.around(stretch.cells.keys(), reach_km * 1000)
  own = catchment.trace(stretch.cells, reach, edit @land, edit @floods, ids => tiles.tiles(ids))
  spec land_so_far = @land
  wider =
    start_zones.trace_wider(stretch.cells, reach, edit @land, edit @floods, ids => tiles.tiles(ids))

  // The wider trace may have fetched more tiles, but it changed no height that the first one saw.
  proof catchment.still_stands(own, stretch.cells, land_so_far, @land)
  Traces { own, wider }
}
