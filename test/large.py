#!/usr/bin/env python3
# Runs the built program on the largest inputs, and on the slowest kinds of ground.
import json
import os
import pathlib
import random
import resource
import sys
import unittest.mock

sys.dont_write_bytecode = True
sys.path.insert(0, str(pathlib.Path(__file__).resolve().parent.parent / "demo"))
import servers


def report(lines, height):
    features = [
        {"properties": {"name": f"Route {n}"}, "geometry": {"type": "LineString", "coordinates": line}}
        for n, line in enumerate(lines)
    ]
    pathlib.Path("routes").write_text(json.dumps({"features": features}))
    command = [os.environ["PROGRAM"], "routes"]
    return servers.run_beside_servers(command, height, capture_output=True, text=True, timeout=120)


def rough_mountains(x, y):
    return round(servers.mountains(x, y) + (x * 73856093 ^ y * 19349663) % 1000 / 250)


# Thirty GPS tracks, each 2 km long with a point for every metre.
tracks = [
    [[-115.575 + step * 0.0000143, 51.0 + route * 0.01] for step in range(2000)] for route in range(30)
]
run = report(tracks, rough_mountains)
assert (run.returncode, run.stderr) == (0, ""), run
assert all(f"\nRoute {n}: 4 HIGH\n" in run.stdout for n in range(30)), run.stdout
summary = run.stdout.split("\n\n")[1].splitlines()
assert [line.split(";")[0] for line in summary[1:]] == [f"  Route {n}: 4 HIGH" for n in range(30)], summary


def timed_report(lines, height):
    """Also returns the program's own processor time, which other scripts hardly affect."""
    before = resource.getrusage(resource.RUSAGE_CHILDREN).ru_utime
    run = report(lines, height)
    return run, resource.getrusage(resource.RUSAGE_CHILDREN).ru_utime - before


run, plain_seconds = timed_report([[[-115.6, 51.2], [-115.6, 51.202]]], lambda x, y: 1500)
assert run.returncode == 1 and "ground more than 10 km away drains here" in run.stdout, run


def rough_valley(x, y):
    wall = 960 - abs(max(abs(x + 70) - 60, 0) - 80) * 12
    return 1500 + wall - abs(y + 200) * 0.05 + 3 * random.Random(x * 9973 + y).random()


# The plain has no hollows, so it measures the machine. The valley takes about as long, but would
# take seven times as long if each of its sills were flooded afresh.
run, valley_seconds = timed_report([[[-115.62, 51.17], [-115.58, 51.17]]], rough_valley)
assert run.returncode == 0 and "\nRoute 0: 4 HIGH\n" in run.stdout, run
assert valley_seconds < 3 * plain_seconds, (valley_seconds, plain_seconds)


def river(x, y):
    return 1500 + 15 * min(abs(x), 400 - abs(x)) - y / 10


# Each stretch's wider trace takes in the river, and 5 km of steep walls on both sides of it.
run, bank_seconds = timed_report([[[-115.5753, 51.149], [-115.5753, 51.194]]], river)
assert run.returncode == 0 and " to 5,009 m: 4 HIGH\n" in run.stdout, run
assert bank_seconds < 10 * plain_seconds, (bank_seconds, plain_seconds)

# The longest route that's allowed, and a track that keeps jumping to 0, 0.
run = report([[[-115.6, 51], [-115.6, 51.898]]], rough_mountains)
assert (run.returncode, run.stderr) == (0, "") and " to 99,965 m: " in run.stdout, run
assert run.stdout.splitlines()[3].endswith(" of 99,965 m"), run.stdout[:500]
run = report([[[-115.6, 51], [-115.6, 51.01]], [[-115.6, 51], [0, 0]] * 5000], rough_mountains)
assert (run.returncode, run.stdout) == (2, "") and "Route 1" in run.stderr, run


def report_with_answers_of(size):
    """Pads each day's bulletins to this many bytes."""
    plain = servers.bulletins

    def padded(at):
        answer = {**plain(at), "padding": ""}
        return {**answer, "padding": "x" * (size - len(json.dumps(answer)))}

    with unittest.mock.patch.object(servers, "bulletins", padded):
        return report([[[-115.6, 51], [-115.6, 51.001]]], servers.mountains)


# The largest answer that's allowed, and one that's refused whole.
run = report_with_answers_of(16 << 20)
assert run.returncode == 0 and "Warning" not in run.stdout, run
run = report_with_answers_of((16 << 20) + 1)
assert run.returncode == 1 and "\nWarning: today's bulletins couldn't be fetched (" in run.stdout, run
assert "Bulletin for" not in run.stdout, run
