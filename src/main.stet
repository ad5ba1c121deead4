// approach ROUTES [--reach KM]
//
// Prints the avalanche problems that touch each stretch of some approach routes. BULLETIN_URL and
// TERRAIN_URL say where the two servers are.
import cli
import client
import io
import settings
import system
import zone
import ./bulletin_server { BulletinServer }
import ./findings
import ./report
import ./routes
import ./terrain_server { TerrainServer }

// Maps avalanche bulletins onto approach routes, and the slopes that drain toward them.
data Options {
  routes: cli.File,
  reach: Kilometres = 10,  // trace slopes this far from each stretch, and call the rest unknown
}

type Kilometres = Int where 1 <= it <= 100

Options is cli.Cli { routes as "ROUTES", reach as "--reach KM" }

const exit_unknowns: u8 = 1
const exit_no_report: u8 = 2

data Mistake { message: LogLine }

Mistake is Shown {
  fn text(self) -> LogLine { @message }
}

fn make_report(options: Options) -> report.Report {
  // The report is the one that was written, from all that was gathered.
  claim if succeeds { last report.write returned made and made == result }
  claim before report.write(written, _, _) {
    last findings.gather returned gathered and identical(gathered, written)
  }

  // Each route's stretches follow on from 0 m, which the claims about its lines depend on.
  claim before report.write(written, _, _) {
    every route in written.routes { route.is_in_order() }
  }

  bulletin_url = settings.url("BULLETIN_URL")
    else fail Mistake { message: "BULLETIN_URL isn't set" }
  terrain_url = settings.url("TERRAIN_URL") else fail Mistake { message: "TERRAIN_URL isn't set" }
  bulletins = BulletinServer.new(bulletin_url)
  var tiles = TerrainServer.new(terrain_url)
  local = zone.local(system.time_zone())
  file = routes.read(io.read(options.routes.path())) catch e {
    fail Mistake { message: "can't read the routes: {e}" }
  }

  // The report explains each call that failed, so the client needn't log them too.
  found = with Http = client.new_pool(quiet: true) {
    findings.gather(file, options.reach, bulletins, edit tiles, Clock.now())
  }

  // The clock is read again, since a bulletin may have expired while the tiles were fetched.
  report.write(found, Clock.now(), local)
}

fn main() -> u8 {
  // **The exit code is 0 only if the whole report was printed, and all of today is known.**
  claim if result == 0 and make_report called {
    any make_report(_) returned made { not made.has_unknowns and io.printed() == made.text.bytes }
  }

  options = cli.read<Options>("approach") catch e { return cli.report(e) }
  made = make_report(options) catch e { return io.report(exit_no_report, "approach: {e}") }
  io.write_stdout(made.text) catch e {
    return io.report(exit_no_report, "approach: the report is incomplete: {e}")
  }

  if made.has_unknowns { exit_unknowns } else { 0 }
}
