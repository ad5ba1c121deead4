// Servers that are down, slow or unreliable.
import server/scenarios { Behavior, CommandResult, Peers, run_command, set_peer, set_peer_behavior }
import ./geojson { route }
import ./reading { headlines }
import ./servers { Servers }
import ./stages { set_routes, wall_report, with_wall }

with scenarios, Peers = Servers()

test "there's still a report when a server is down" {
  with_wall(() => {
    server = each("bulletins", "terrain")
    set_peer(server, each(:down, :stall, :drop, :status(503)))
    run = run_command("routes")
    label = if server == "terrain" { "UNKNOWN, treat as at least 4 HIGH" } else { "UNKNOWN" }
    expect run.exit_code == 1 and headlines(run) == ["Wall Creek: {label}", "0 to 719 m: {label}"]
    expect run.stdout.contains("Warning: today's bulletins") == (server == "bulletins")
    expect run.stderr == "" and not run.stdout.lower_ascii().contains("safe")
  })
}

test "whatever fails, the report is the whole one or says what's unknown" {
  with_wall(() => {
    (bulletin_faults, terrain_faults) = (each(10, 30, 50), each(10, 50))
    run = simulate(only: [], () => {
      set_peer("bulletins", :flaky(bulletin_faults))
      set_peer("terrain", :flaky(terrain_faults))
      run_command("routes")
    })

    expect not run.stdout.lower_ascii().contains("safe")
    if run.exit_code == 0 and run.stdout.contains("Warning: yesterday's") {
      expect headlines(run) == headlines(CommandResult { stdout: wall_report })
      expect run.stdout.count("Since yesterday: can't tell (yesterday: UNKNOWN)\n") == 2
    } else if run.exit_code == 0 {
      expect run.stdout.lines()[1..] == wall_report.lines()[1..]
    } else {
      // Only the last stretch's wider trace has to see the row of tiles to the north.
      is_only_last = run.stdout.contains("/5470 (")
        and headlines(run)[1..]
          == ["0 to 500 m: 2 MODERATE", "500 to 719 m: UNKNOWN, treat as at least 4 HIGH"]
      expect run.exit_code == 1 and headlines(run)[0].contains("UNKNOWN")
      expect is_only_last or headlines(run).all(line => line.contains("UNKNOWN"))
      expect run.stdout.contains("Warning: today's") or headlines(run)[0].ends_with("4 HIGH")
    }
  })
}

// ## A terrain server that keeps failing

fn routes_in_tiles(count: Size) -> List<Text> {
  List.filled_by(count, at => {
    route("Wall Creek", [(10, 30 + at * 64), (12, 30 + at * 64)])
  })
}

// How long a report takes for routes in 80 tiles, if the terrain server gives none of them.
fn wait_for_report(failure: Behavior) -> Duration {
  set_routes(routes_in_tiles(80))
  set_peer_behavior("terrain", failure)
  started = Clock.now()
  run = run_command("routes --reach 1")
  expect run.exit_code == 1 and run.stdout.count("Unknown: terrain is missing") == 80
  Clock.now() - started
}

test "a terrain server that's closed for maintenance doesn't hold up the report" {
  with_wall(() => {
    closed = Behavior { response: :status(503), headers: [("retry-after", "14")] }
    expect wait_for_report(closed) < 1m
  })
}

test "however a terrain server fails, the report comes within a minute" {
  failure = each(
    Behavior { response: each(:down, :stall, :drop) },
    Behavior { response: :status(each(403, 500, 504)), delay: each(0s, 2s, 9s) },
    Behavior { response: :status(429), headers: [("retry-after", each("2", "9", "600"))] },
    Behavior { body: "<html>", delay: 9s },
  )
  with_wall(() => { expect wait_for_report(failure) < 1m })
}

test "slow tiles, slow 404s and quick errors are no reason to stop asking" {
  behavior = each(
    Behavior { delay: 9s },
    Behavior { response: :status(404), delay: 9s },
    Behavior { response: :status(500) },
  )
  with_wall(() => {
    set_routes(routes_in_tiles(12))
    set_peer_behavior("terrain", behavior)
    expect not run_command("routes").stdout.contains("stopped answering")
  })
}
