// The start zones that threaten a stretch, and what they add to it.
import server/scenarios { CommandResult, Peers, run_command }
import ./geojson { bulletin, problem, rectangle, region, treeline }
import ./reading { no_start_zone, stretch_lines, summary, zone_lines }
import ./servers { Servers, publish, set_hole }
import ./stages { front, ridge_overhead, run_along, run_foot, with_front }

with scenarios, Peers = Servers()

const none_found = "  Start zones: none found, which doesn't rule out a slide"

// ## Which start zones are named

test "a stretch names the worst start zone overhead, and the steepest that it crosses" {
  with_front(() => {
    (flats, face) = (run_along(10), run_along(50))
    expect flats.exit_code == 0 and face.exit_code == 0
    expect stretch_lines(flats) == [
      "0 to 120 m: 4 HIGH",
      "  Rating is from slopes above the route in Front: alpine W (no clear aspect)",
      "  Wind slab above the route in Front: alpine W (no clear aspect)",
      "  Start zones: 4 HIGH",
      ridge_overhead,
      "  Since yesterday: same rating and problems",
    ]
    expect zone_lines(face) == [
      "  Start zones: 4 HIGH",
      "    On the route: up to 37°",
      "    Overhead: W slope at 2,602 m, 1,178 m away and 37° above (51.1917, -115.5420)",
    ]
  })
}

test "a face that's less than 20° above is no threat, but still rates what it drains toward" {
  with_front(() => {
    (near, far) = (run_along(-35), run_along(-36))
    expect near.exit_code == 0 and far.exit_code == 0
    expect zone_lines(near) == [
      "  Start zones: 4 HIGH",
      "    Overhead: W slope at 2,602 m, 3,210 m away and 20° above (51.1915, -115.5420)",
    ]
    expect stretch_lines(far) == [
      "0 to 120 m: 4 HIGH",
      "  Rating is from slopes above the route in Front: alpine W (no clear aspect)",
      "  Wind slab above the route in Front: alpine W (no clear aspect)",
      none_found,
      "  Since yesterday: same rating and problems",
    ]
  })
}

test "a face is only a start zone if its incline rounds to 30°" {
  rise = each(13.5, 13.6)
  with_front(:face(rise), () => {
    run = run_along(30)
    expect run.exit_code == 0
    if rise == 13.5 {
      expect zone_lines(run) == [none_found]
    } else {
      expect zone_lines(run) == [
        "  Start zones: 4 HIGH",
        "    Overhead: W slope at 2,342 m, 1,655 m away and 26° above (51.1917, -115.5420)",
      ]
    }
  })
}

test "the threat that's named is the one rated highest, and then the one at the greatest angle" {
  with_front(:bank, () => {
    run = run_command("routes")
    expect run.exit_code == 0
      and zone_lines(run) == [
        "  Start zones: 4 HIGH",
        "    Overhead: W slope at 2,682 m, 2,134 m away and 29° above (51.1917, -115.5420)",
      ]

    days = [Clock.now(), Clock.now() - 24h].map(at => {
      [region("Front", bulletin(at, ["moderate", "moderate", "moderate"]))]
    })

    publish(days[0], days[1])
    even = run_command("routes")
    expect even.exit_code == 0
      and zone_lines(even) == [
        "  Start zones: 2 MODERATE",
        "    Overhead: W slope at 1,574 m, 96 m away and 34° above (51.1909, -115.5712)",
      ]
  })
}

test "under an expired bulletin, a stretch with no threat doesn't say that none was found" {
  with_front(() => {
    publish([front(Clock.now() - 24h)], [front(Clock.now() - 24h)])
    run = run_along(-36)
    expect run.exit_code == 1
      and zone_lines(run) == ["  Start zones: UNKNOWN, treat as at least 4 HIGH"]
  })
}

// ## What a threat counts toward

test "a route within four cells of a gully is rated by the start zones above the gully" {
  with_front(:gully, () => {
    (near, far) = (run_foot((10, 9), (10, 4)), run_foot((10, 10), (10, 5)))
    expect near.exit_code == 0 and far.exit_code == 0
    expect stretch_lines(near) == [
      "0 to 120 m: 4 HIGH",
      "  Rating is from slopes above the route in Front: alpine W",
      "  Wind slab above the route in Front: alpine W",
      "  Start zones: 4 HIGH",
      "    Overhead: W slope at 2,602 m, 2,135 m away and 27° above (51.1932, -115.5420)",
      "  Since yesterday: same rating and problems",
    ]
    expect stretch_lines(far) == [
      "0 to 120 m: 1 LOW",
      "  No listed problem matches this ground, which doesn't rule one out",
      none_found,
      "  Since yesterday: same rating and problems",
    ]
  })
}

test "a route that's slightly above the foot of a face is only rated by it within four cells" {
  with_front(:far_bank, () => {
    (near, far) = (run_along(36), run_along(35))
    expect near.exit_code == 0 and far.exit_code == 0
    expect summary(near) == ["Foot: 4 HIGH; same highest rating; start zones threaten 120 of 120 m"]
    expect summary(far) == ["Foot: 1 LOW; same highest rating; {no_start_zone}"]
  })
}

// Back covers the cells from x = 60 and from this y, as well as Front.
fn run_beside_back(north: Int) -> CommandResult {
  (now, then) = (Clock.now(), Clock.now() - 24h)
  (edge, trees) = (rectangle(west: 60, north: north - 1), treeline(1500, 2000))
  cornice = problem("Cornice", ["alpine"], [])
  back = region("Back", bulletin(now, ["extreme", "high", "low"], [cornice]), edge, trees)
  old_back = region("Back", bulletin(then, ["moderate"; 3], [cornice]), edge, trees)
  publish([front(now), back], [front(then), old_back])
  run_command("routes")
}

test "a threat counts by its own region on both days, and the ground around it doesn't" {
  with_front(() => {
    alone = run_command("routes")
    expect run_beside_back(20) == alone

    run = run_beside_back(19)
    expect run.exit_code == 0
    expect stretch_lines(run) == [
      "0 to 120 m: 5 EXTREME",
      "  Rating is from slopes above the route in Back: alpine W",
      "  Cornice above the route in Back: alpine W",
      "  Wind slab above the route in Front: alpine W (no clear aspect)",
      "  Start zones: 5 EXTREME",
      "    Overhead: W slope at 2,602 m, 2,134 m away and 27° above (51.1889, -115.5420)",
      "  Since yesterday: UP from 4 HIGH",
      "    Alpine above the route: UP from 4 HIGH to 5 EXTREME",
      "    Treeline above the route: UP from 3 CONSIDERABLE to 4 HIGH",
    ]
  })
}

// The stretch's own trace stays within the rows from y = 9 to 16, and the face begins at x = 40.
test "ground in the wider trace needs a region just if it's a threat" {
  with_front(() => {
    corner_x = each(30, 70)
    edge = [(-50, 8), (corner_x, 8), (corner_x, 0), (200, 0), (200, 99), (-50, 99)]
    today = [region("Front", bulletin(Clock.now()), edge)]
    publish(today, [front(Clock.now() - 24h)])
    run = run_command("routes")
    expect run.exit_code == if corner_x == 30 { 0 } else { 1 }
    expect run.stdout.contains("no bulletin covers some of this ground") == (corner_x == 70)
  })
}

// ## Gaps in the wider trace

test "a hole that only the wider trace meets is missing terrain" {
  with_front(() => {
    set_hole(70, 19)
    run = run_command("routes")
    expect run.exit_code == 1
    expect stretch_lines(run) == [
      "0 to 120 m: UNKNOWN, treat as at least 4 HIGH",
      "  Unknown: terrain is missing in tile 14/2933/5471 (it has holes)",
      "  Rating is from slopes above the route in Front: alpine W (no clear aspect)",
      "  Rating is from slopes perhaps on unseen ground in Front: alpine",
      "  Wind slab above the route in Front: alpine W (no clear aspect)",
      "  Wind slab perhaps on unseen ground in Front: alpine",
      "  Start zones: UNKNOWN, treat as at least 4 HIGH",
      ridge_overhead,
      "  Since yesterday: can't tell (yesterday: UNKNOWN, treat as at least 4 HIGH)",
    ]
  })
}

test "a creek beside the route is only unknown if the reach stops its trace short of 5 km" {
  with_front(:creek, () => {
    reach = each(10, 5, 4)
    run = run_along(3, "--reach {reach}")
    lines = stretch_lines(run)
    if reach == 4 {
      expect run.exit_code == 1
        and lines[..2] == [
          "0 to 120 m: UNKNOWN, treat as at least 4 HIGH",
          "  Unknown: ground more than 4 km away drains here, and wasn't traced",
        ]
      expect zone_lines(run) == ["  Start zones: UNKNOWN, treat as at least 4 HIGH"]
    } else {
      expect run.exit_code == 0 and lines[0] == "0 to 120 m: 1 LOW"
      expect zone_lines(run) == [none_found]
    }
  })
}

// Five kilometres are 209 cells, so the trace ends at y = -199, and looks two cells beyond that.
test "the wider trace stops at 5 km, however long the reach" {
  with_front(:creek, () => {
    y = each(-201, -202)
    set_hole(0, y)
    expect run_along(3, "--reach 100").exit_code == if y == -201 { 1 } else { 0 }
  })
}
