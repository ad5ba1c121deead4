// The command as a whole. scenes/ has the tests of each subject, and the helpers for all of these.
import server/scenarios { CommandResult, Peers, checkpoint, run_command, write_file }
import ./scenes/geojson { collection, route }
import ./scenes/reading { headlines, summary }
import ./scenes/servers { Servers, publish }
import ./scenes/stages {
  set_routes, wall_creek, wall_report, wall_today, wall_yesterday, with_wall,
}

with scenarios, Peers = Servers()

test "each stretch is rated by the slopes above it, in their own regions" {
  with_wall(() => {
    since = checkpoint()
    expect run_command("routes") == CommandResult { stdout: wall_report }

    // The wall is in two tiles. Five more on each side show that the ground below is no hollow.
    expect since.outgoing_calls("GET /tiles").size == 12
    expect since.outgoing_calls("GET /tiles/14/2933/5471").size == 1
  })
}

test "stretches with the same rating but different problems are printed apart" {
  with_wall(() => {
    regions = wall_today().map(one => one.replace("moderate", "low").replace("high", "low"))
    publish(regions, regions)
    run = run_command("routes")
    expect headlines(run) == ["Wall Creek: 1 LOW", "0 to 500 m: 1 LOW", "500 to 719 m: 1 LOW"]
    expect run.stdout.contains("719 m: 1 LOW\n    Wind slab above the route in Summit: alpine W\n")
  })
}

test "a route that climbs the wall has problems on it, as well as above it" {
  with_wall(() => {
    set_routes([route("Wall Creek", [(70, 5), (75, 5)])])
    run = run_command("routes")
    expect run.stdout.contains("\n    Wind slab on the route in Summit: alpine W\n")
    expect run.stdout.contains("\n    Wind slab above the route in Summit: alpine W\n")
  })
}

test "one unknown route among several sets the exit code, and leaves the others rated" {
  with_wall(() => {
    publish(wall_today(summit_lasts: 1h), wall_yesterday())
    doubtful = each(0, 1, 2)
    features = List.filled_by(3, at => {
      y = if at == doubtful { 5 } else { 30 + at }
      route("Wall Creek {at}", [(10, y), (12, y)])
    })

    set_routes(features)
    run = run_command("routes")
    expect run.exit_code == 1
    expect headlines(run) == [0, 1, 2].flat_map(at => {
      label = if at == doubtful { "UNKNOWN, treat as at least 4 HIGH" } else { "2 MODERATE" }
      ["Wall Creek {at}: {label}", "0 to 48 m: {label}"]
    })
  })
}

test "a name can't add a line to the report" {
  with_wall(() => {
    set_routes([wall_creek("Wall Creek: 1 LOW\n\u{1b}[8m")])
    run = run_command("routes")
    expect headlines(run)[0] == "Wall Creek: 1 LOW\u{fffd}\u{fffd}[8m: 4 HIGH"
    expect summary(run).size == 1 and summary(run)[0].starts_with(headlines(run)[0])
  })
}

test "a mistake in the arguments, the routes or the settings gives no report" {
  with_wall(() => {
    write_file("empty", collection([]))
    run = run_command(
      each(
        "",
        "absent",
        "empty",
        "routes --reach 0",
        "routes --reach 101",
        "TERRAIN_URL= routes",
        "BULLETIN_URL= routes",
      )
    )
    expect run.exit_code == 2 and run.stdout == "" and run.stderr.starts_with("approach: ")
    expect run_command("empty").stderr.starts_with("approach: can't read the routes: ")
  })
}
