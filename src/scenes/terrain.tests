// Terrain that the trace can't see or doesn't reach.
import json
import server/scenarios { CommandResult, Peers, run_command }
import ./geojson { route }
import ./reading { headlines, no_start_zone, stretch_lines, summary, summary_threats }
import ./servers { Servers, lose_tiles, replace_tiles, wall_height }
import ./stages { set_routes, wall_report, with_front, with_wall }

with scenarios, Peers = Servers()

// ## Missing tiles and holes

test "a missing tile above the route is unknown, and lowers nothing" {
  with_wall(() => {
    lose_tiles("2933")
    run = run_command("routes")
    expect run.exit_code == 1
    expect headlines(run).all(line => line.ends_with(": UNKNOWN, treat as at least 4 HIGH"))
    expect run.stdout.contains("Unknown: terrain is missing in tile 14/2933/5471 (status 404)\n")
    expect run.stdout.contains("Wind slab perhaps on unseen ground in Summit: alpine\n")
  })
}

test "several missing tiles are counted" {
  with_wall(() => {
    set_routes([route("Wall Creek", [(66, 30), (62, 30)])])
    lose_tiles("")
    expect run_command("routes").stdout
      .contains("Unknown: terrain is missing in tile 14/2932/5471 (status 404), and 1 more\n")
  })
}

test "a tile full of holes is unknown, and lowers nothing" {
  with_wall(() => {
    replace_tiles("2933", json.encode(List.filled(64 * 64, -9999)))
    run = run_command("routes")
    expect headlines(run).all(line => line.ends_with(": UNKNOWN, treat as at least 4 HIGH"))
    expect run.exit_code == 1 and run.stdout.contains("tile 14/2933/5471 (it has holes)\n")
  })
}

test "a tile of zeros is missing terrain" {
  with_front(:ridge, () => {
    replace_tiles("2933/5471", json.encode(List.filled(64 * 64, 0)))
    run = run_command("routes")
    expect run.stdout.contains("\nFoot: UNKNOWN, treat as at least 4 HIGH\n") and run.exit_code == 1
    expect run.stdout.contains("Unknown: terrain is missing in tile 14/2933/5471 (it has holes)\n")
  })
}

test "a tile that's filled with another number passes for ground" {
  with_front(() => {
    replace_tiles("2933/5471", json.encode(List.filled(64 * 64, each(255, -1, -99))))
    run = run_command("routes")
    expect run.exit_code == 0
      and summary(run) == ["Foot: 3 CONSIDERABLE; same highest rating; {no_start_zone}"]
  })
}

test "a tile whose heights are a list of rows is missing terrain" {
  with_front(() => {
    replace_tiles("2933/5471", json.encode(List.filled(64, List.filled(64, 2000))))
    run = run_command("routes")
    reason = `unreadable: "heights[0]": must be a number`
    expect stretch_lines(run)[..2] == [
      "0 to 120 m: UNKNOWN, treat as at least 4 HIGH",
      "  Unknown: terrain is missing in tile 14/2933/5471 ({reason})",
    ]
    expect run.exit_code == 1 and summary_threats(run) == "start zones UNKNOWN"
  })
}

test "a single hole under the route doesn't limit unseen ground to one aspect" {
  with_wall(() => {
    heights =
      List.filled_by(64 * 64, at => if at == 30 * 64 + 10 { -9999 } else { wall_height(at % 64) })
    replace_tiles("2932", json.encode(heights))
    lines = run_command("routes --reach 1").stdout.lines()
    expect lines.filter(line => line.contains("Rating is from slopes perhaps"))[0].trim()
      == "Rating is from slopes perhaps on unseen ground in Valley: alpine"
  })
}

// ## The reach

test "a slope that goes on beyond the reach is unknown" {
  with_wall(() => {
    run = run_command("routes --reach 1")
    expect run.exit_code == 1 and headlines(run).all(line => line.contains("UNKNOWN"))
    expect run.stdout.contains(
      "Unknown: ground more than 1 km away drains here, and wasn't traced\n"
    )
  })
}

// The ridge is at x = 110, and a kilometre is 42 cells.
test "the reach is measured from the nearest end of a stretch" {
  with_wall(() => {
    east_end = each(67, 68)
    set_routes([route("Wall Creek", [(62, 30), (east_end, 30)])])
    expect run_command("routes --reach 1").exit_code == if east_end == 68 { 0 } else { 1 }
  })
}

test "the widest reach changes nothing below a ridge" {
  with_wall(() => {
    expect run_command("routes --reach 100") == CommandResult { stdout: wall_report }
  })
}

// ## Closed hollows

test "a shallow tarn of 2,000 cells doesn't hide the bowl behind it" {
  with_front(:tarn(0), () => {
    run = run_command("routes")
    expect run.exit_code == 0 and run.stdout.contains("\nFoot: 4 HIGH\n")
    expect run.stdout.contains("\n    Wind slab above the route in Front: alpine W\n")
  })
}

test "a tarn of 2,001 cells hides the bowl, and the report's last line warns of that" {
  with_front(:tarn(1), () => {
    run = run_command("routes")
    expect run.exit_code == 0 and run.stdout.contains("\nFoot: 1 LOW\n")
    expect run.stdout.lines().last()
      == "Slopes behind a closed hollow of more than about 1 square km aren't traced."
  })
}
