// Calls both servers, and surveys each stretch of each route.
import ./atlas
import ./bulletin_server { BulletinServer }
import ./days { Atlases }
import ./grid { TileId }
import ./routes { RouteFile, Stretch }
import ./start_zones
import ./survey { Day, Patch, Slope, Survey }
import ./terrain { Terrain }
import ./terrain_server { TerrainServer }
import ./tracing { Tracer, Traces }
import ./warning { Warning }

// A tile that lacked a height that a trace needed. It has no `failure` if it only has holes.
pub data Gap { tile: TileId, failure: Text? }

pub type StretchFindings {
  pub readonly start: Int,
  pub readonly end: Int,
  pub readonly today: Survey,
  pub readonly yesterday: Survey,
  pub readonly patches: List<Patch>,
  pub readonly exposure: start_zones.Exposure,
  pub readonly gaps: List<Gap>,
  pub readonly is_cut_off: Bool,
}
  // Both days' surveys know of a gap in the terrain.
  claim if @gaps.size > 0 or @is_cut_off { @today.has_blind_spot() and @yesterday.has_blind_spot() }

pub fn StretchFindings.survey(self, day: Day) -> read Survey {
  claim identical(result, if day is :today { @today } else { @yesterday })

  match day {
    :yesterday => @yesterday
    :today => @today
  }
}

pub data RouteFindings { name: Text, stretches: List<StretchFindings> }

// Whether the first stretch starts at 0, and each of the others where the one before it ended.
pub spec fn RouteFindings.is_in_order(self) -> Bool {
  every at, stretch in @stretches {
    stretch.start <= stretch.end
      and stretch.start == if at == 0 { 0 } else { @stretches[at - 1].end }
  }
}

pub fn RouteFindings.length(self) -> Int {
  @stretches.last()?.end else panic("a route has a stretch")
}

pub data Findings {
  routes: List<RouteFindings>,
  reach_km: Int,
  day_before: Moment,  // The time as of which yesterday is judged.
  warnings: List<Warning>,
}

// Neither server's failures stop this. They leave parts of the surveys unknown.
pub fn gather(
  file: RouteFile,
  reach_km: Int,
  bulletins: BulletinServer,
  edit tiles: TerrainServer,
  now: Moment,
) -> Findings {
  // No route or stretch is dropped.
  claim result.routes.size == file.routes.size and every at, route in result.routes {
    route.name == file.routes[at].name and route.stretches.size == file.routes[at].stretches.size
  }

  claim every at, route in result.routes {
    if routes.follow_on(file.routes[at].stretches) { route.is_in_order() }
  }

  var warnings = List<Warning>()
  day_before = now - 24h
  var atlases = days.fetch(bulletins, now, day_before, edit warnings)
  if not file.polygons.is_empty() { warnings.push(:skipped_polygons(file.polygons)) }

  var tracer = Tracer.under(file.routes, edit tiles)
  var found = List<RouteFindings>()
  for route in file.routes {
    var stretches = List<StretchFindings>()
    for stretch in route.stretches {
      traces = tracer.trace(stretch, reach_km, edit tiles)
      stretches.push(surveyed(stretch, traces, reach_km, tracer.land, edit atlases))
    }

    found.push(RouteFindings { name: route.name, stretches })
  }

  Findings { routes: found, reach_km, day_before, warnings }
}

fn surveyed(
  stretch: Stretch,
  traces: Traces,
  reach_km: Int,
  land: Terrain,
  edit atlases: Atlases,
) -> StretchFindings {
  proved require traces.are_of(stretch, land)

  claim result.start == stretch.start and result.end == stretch.end

  spec ground = start_zones.counted(
    traces.own,
    traces.wider,
    start_zones.threats(stretch.cells, traces.wider.cells, land),
    reach_km,
  )
  claim (result.gaps.size > 0 or result.is_cut_off) == ground.has_gap()
  claim atlas.is_survey_of(result.today, atlases.today.areas, stretch.cells, ground, land)
  claim atlas.is_survey_of(result.yesterday, atlases.yesterday.areas, stretch.cells, ground, land)
  claim every cell in ground.cells { ground.window.has(cell) }
  claim result.today.unreadable_region == atlases.today.unreadable_region
    and atlases.today.unreadable_region == old atlases.today.unreadable_region
  claim result.yesterday.unreadable_region == atlases.yesterday.unreadable_region
    and atlases.yesterday.unreadable_region == old atlases.yesterday.unreadable_region

  // **A start zone that threatens a stretch always counts,** on both days.
  claim every cell in traces.wider.cells {
    if start_zones.threatens(cell, stretch.cells, land) {
      every slope: Slope {
        (result.today.slopes.has(slope)
            or not atlas.is_of_class(cell, slope, atlases.today.areas, stretch.cells, land))
          and (result.yesterday.slopes.has(slope)
            or not atlas.is_of_class(cell, slope, atlases.yesterday.areas, stretch.cells, land))
      }
    }
  }

  claim (result.exposure.incline is not none or result.exposure.overhead is not none)
    == any cell in traces.wider.cells { start_zones.threatens(cell, stretch.cells, land) }

  threats = start_zones.threats(stretch.cells, traces.wider.cells, land)
  counted = start_zones.counted(traces.own, traces.wider, threats, reach_km)
  StretchFindings {
    start: stretch.start,
    end: stretch.end,
    today: atlases.today.survey(stretch.cells, counted, land),
    yesterday: atlases.yesterday.survey(stretch.cells, counted, land),
    patches: atlas.patches(
      edit atlases.yesterday,
      edit atlases.today,
      stretch.cells,
      counted,
      land,
    ),
    exposure: start_zones.exposure_to(threats, stretch.cells, land, edit atlases.today),
    gaps: counted.gaps.map(tile => Gap { tile, failure: land.failure(tile) }),
    is_cut_off: counted.is_cut_off,
  }
}
