#!/bin/sh
# Runs the built program, $PROGRAM, with no servers to call.
set -eu

"$PROGRAM" --help | grep -qF 'ROUTES'

cat > routes <<'END'
{"features": [{"properties": {"name": "Creek"},
  "geometry": {"type": "LineString", "coordinates": [[-116, 51], [-116, 51.01]]}}]}
END

code=0
BULLETIN_URL=$URL TERRAIN_URL=$URL "$PROGRAM" routes > out || code=$?
test "$code" = 1

# The route starts near the edge of its tile, so its first stretch lacks a second tile.
test "$(grep ' m: ' out)" = '  0 to 250 m: UNKNOWN
  250 to 1,113 m: UNKNOWN'
