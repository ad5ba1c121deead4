#!/usr/bin/env python3
"""Runs a command beside a bulletin server and a terrain server, whose data is all made up.

    python3 demo/servers.py COMMAND...
"""
import datetime
import http.server
import json
import math
import os
import subprocess
import sys
import threading
import urllib.parse

# Heights are worked out in cells from the corner of this tile.
CORNER_X, CORNER_Y = 2932, 5471


def mountains(x, y):
    """Ridges that run north and south 5 km apart, with summits and gullies along them."""
    across = abs((x + 100) % 200 - 100) / 100
    summits = 1 + 0.12 * math.cos(y / 25)
    gullies = 14 * math.sin(y / 4 + math.sin(x / 17))
    return 1450 + across**1.3 * 1250 * summits + across * gullies - abs(y % 400 - 200) * 0.4


def tile(column, row, height):
    west, north = (column - CORNER_X) * 64, (row - CORNER_Y) * 64
    return {"heights": [round(height(west + x, north + y), 1) for y in range(64) for x in range(64)]}


def region(name, west, east, treeline, issued, ratings, problems):
    edge = [[west, 50], [east, 50], [east, 52], [west, 52], [west, 50]]
    bulletin = {
        "issued": issued.isoformat(),
        "expires": (issued + datetime.timedelta(hours=24)).isoformat(),
        "ratings": dict(zip(["alpine", "treeline", "below_treeline"], ratings.split())),
        "problems": [
            {"kind": kind, "bands": bands.split(), "aspects": aspects.split()}
            for kind, bands, aspects in problems
        ],
    }
    return {
        "type": "Feature",
        "geometry": {"type": "Polygon", "coordinates": [edge]},
        "properties": {"name": name, "treeline": treeline, "bulletin": bulletin},
    }


def bulletins(at):
    """A storm always arrived overnight."""
    issued = at.replace(minute=0, second=0, microsecond=0) - datetime.timedelta(hours=14)
    is_today = datetime.datetime.now(datetime.timezone.utc) - at < datetime.timedelta(hours=12)
    persistent = ("Persistent slab", "treeline", "n ne e")
    wind = ("Wind slab", "alpine treeline", "w nw")
    park = ("moderate moderate low", [persistent])
    front = ("high considerable low", [wind]) if is_today else ("moderate low low", [])
    features = [
        region("Demo Park", -117, -115.555, {"bottom": 1800, "top": 2200}, issued, *park),
        region("Demo Front", -115.555, -114, {"bottom": 1900, "top": 2300}, issued, *front),
    ]
    return {"type": "FeatureCollection", "features": features}


class Handler(http.server.BaseHTTPRequestHandler):
    protocol_version = "HTTP/1.1"
    disable_nagle_algorithm = True

    def do_GET(self):
        url = urllib.parse.urlsplit(self.path)
        if url.path == "/bulletins":
            at = urllib.parse.parse_qs(url.query)["at"][0].replace("Z", "+00:00")
            answer = bulletins(datetime.datetime.fromisoformat(at))
        else:
            column, row = url.path.split("/")[-2:]
            answer = tile(int(column), int(row), self.server.height)
        body = json.dumps(answer).encode()
        self.send_response(200)
        self.send_header("Content-Length", str(len(body)))
        self.end_headers()
        self.wfile.write(body)

    def log_message(self, *_):
        pass


class Server(http.server.ThreadingHTTPServer):
    request_queue_size = 32


def run_beside_servers(command, height=mountains, **options):
    with Server(("127.0.0.1", 0), Handler) as server:
        server.height = height
        threading.Thread(target=server.serve_forever, daemon=True).start()
        url = f"http://127.0.0.1:{server.server_port}"
        settings = {**os.environ, "BULLETIN_URL": url, "TERRAIN_URL": url}
        try:
            return subprocess.run(command, env=settings, **options)
        finally:
            server.shutdown()


if __name__ == "__main__":
    sys.exit(run_beside_servers(sys.argv[1:]).returncode if sys.argv[1:] else __doc__)
