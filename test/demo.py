#!/usr/bin/env python3
# Runs the built program against the demo's servers, over real sockets.
import os
import pathlib
import sys

demo = pathlib.Path(__file__).resolve().parent.parent / "demo"
sys.dont_write_bytecode = True
sys.path.insert(0, str(demo))
import servers

command = [os.environ["PROGRAM"], demo / "routes.geojson"]
run = servers.run_beside_servers(command, capture_output=True, text=True, timeout=60)
assert (run.returncode, run.stderr) == (0, ""), run
assert "safe" not in run.stdout.lower()

assert """

Summary
  Morning Pillar: 4 HIGH; UP from 2 MODERATE; start zones threaten 651 of 651 m
  Shaded Curtain: 2 MODERATE; same highest rating; start zones threaten 654 of 654 m

Bulletin for Demo Front: """ in run.stdout, run.stdout

# The first route is low down in Demo Park, under slopes in Demo Front.
assert """
Morning Pillar: 4 HIGH
  0 to 250 m: 4 HIGH
    Rating is from slopes above the route in Demo Front: alpine S SW W NW
    Wind slab above the route in Demo Front: alpine W NW; treeline W
    Start zones: 4 HIGH
      Overhead: W slope at 2,762 m, 1,978 m away and 32° above (51.1915, -115.5420)
    Since yesterday: UP from 2 MODERATE
      Alpine above the route: UP from 2 MODERATE to 4 HIGH
      Treeline above the route: UP from 2 MODERATE to 3 CONSIDERABLE
      New: Wind slab above the route in Demo Front: alpine W NW; treeline W
  250 to 500 m: 4 HIGH
    Rating is from slopes above the route in Demo Front: alpine S SW W
    Wind slab above the route in Demo Front: alpine W; treeline W
    Start zones: 4 HIGH
      Overhead: W slope at 2,762 m, 1,738 m away and 33° above (51.1915, -115.5420)
    Since yesterday: UP from 2 MODERATE
      Alpine above the route: UP from 2 MODERATE to 4 HIGH
      Treeline above the route: UP from 2 MODERATE to 3 CONSIDERABLE
      New: Wind slab above the route in Demo Front: alpine W; treeline W
  500 to 651 m: 4 HIGH
    Rating is from slopes above the route in Demo Front: alpine S SW W NW
    Wind slab above the route in Demo Front: alpine W NW; treeline W
    Start zones: 4 HIGH
      Overhead: W slope at 2,762 m, 1,588 m away and 34° above (51.1915, -115.5420)
    Since yesterday: UP from 2 MODERATE
      Alpine above the route: UP from 2 MODERATE to 4 HIGH
      Treeline above the route: UP from 2 MODERATE to 3 CONSIDERABLE
      New: Wind slab above the route in Demo Front: alpine W NW; treeline W

Shaded Curtain: 2 MODERATE
""" in run.stdout, run.stdout
