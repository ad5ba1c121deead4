# Bulletin Along the Approach

A command for a guides' morning meeting. It fetches avalanche bulletins and terrain, walks each
approach route, and traces uphill into the slopes that drain toward it. For each stretch it prints
the highest danger rating, the problems that touch it, and what changed since yesterday. It never
calls a route safe.

## Running it
This builds it, and runs it against two demo servers whose data is made up:

    stet build
    python3 demo/servers.py tmp/main demo/routes.geojson

The report includes:

    Morning Pillar: 4 HIGH
      0 to 651 m: 4 HIGH
        Rating is from slopes above the route in Demo Front: alpine S W
        Wind slab above the route in Demo Front: alpine W; treeline W
        Since yesterday: UP from 2 MODERATE
          New: Wind slab above the route in Demo Front: alpine W; treeline W

For your own servers, set `BULLETIN_URL` and `TERRAIN_URL`, and run `tmp/main ROUTES`. It saves
nothing, and prints times in the machine's zone, or in `TZ`.

- **ROUTES** is a GeoJSON FeatureCollection. Each line is a route, and needs a `title` or a `name`.
  Each part of a MultiLineString is a route of its own, and points are skipped.
- **Stretches** are 250 m long on the map. Neighbours that read the same are printed as one.
- **UNKNOWN** means that a bulletin is expired, absent or unrated, or that terrain is missing. The
  next lines say which. In `UNKNOWN, treat as at least 4 HIGH`, the number includes expired
  bulletins, and the worst that missing ground could be.
- **`--reach KM`** is how far the trace goes north, south, east and west of a stretch: 10 by default,
  and at most 100. If ground beyond that drains toward the stretch, it counts as missing. Mountain
  routes take about a second each. If all the ground in reach drains toward a stretch, that stretch
  takes a few seconds at the default, and minutes and gigabytes at 100.
- **The exit code** is 0 if all of today is known, whatever the danger, 1 if a stretch is UNKNOWN,
  and 2 if there's no report.

## The servers
These formats are this project's own, so a real provider needs an adapter. demo/servers.py serves
both.

`GET $BULLETIN_URL/bulletins?at=TIME` gives the regions as they were at that RFC 3339 time, each with
its latest bulletin by then. It's called for now, and for 24 hours ago. The answer is a GeoJSON
FeatureCollection of Polygons and MultiPolygons, with properties like these:

```json
{
  "name": "Front Ranges",
  "treeline": {"bottom": 1900, "top": 2300},
  "bulletin": {
    "issued": "2027-01-08T23:00:00Z",
    "expires": "2027-01-09T23:00:00Z",
    "ratings": {"alpine": "high", "treeline": "considerable", "below_treeline": "low"},
    "problems": [{"kind": "Wind slab", "bands": ["alpine", "treeline"], "aspects": ["n", "ne"]}]
  }
}
```

`treeline` is in whole metres, and `bulletin` may be null. A rating is `low`, `moderate`,
`considerable`, `high` or `extreme`, and anything else leaves its band unrated.

`GET $TERRAIN_URL/tiles/14/X/Y` gives that web-map (Web Mercator) tile as `{"heights": [...]}`: 64
rows of 64 heights in metres, from the north-west corner, with null for no data. A cell is about
24 m wide in Alberta, so smaller features can't be seen.

## What's proved
These hold for any ground and bulletins, once the ground has been traced and its regions found:
- Each piece of ground gets its height band from its own height and its own region's treeline, and
  no height falls between bands. Ground with no height counts as every band.
- A stretch's rating is the highest that those regions give to those bands, and a route's is the
  highest of its stretches'. Adding ground never lowers it, and nor does a bulletin's expiry.
- A stretch is rated unknown exactly when it has no ground, or some has no height, no region, no
  bulletin in force or no rating.
- A problem is found if it names the band and direction of some ground in its region, and isn't
  found if it names only others.
- No trend is given if either day is unknown, and no problem is called gone if today is. Each
  problem that came or went is among the changes.

## What's only tested
- Reading the routes and the servers' answers, and what happens when a server fails.
- The trace, each slope's direction, and which regions it's in. On random terrain, the trace has to
  find every slope whose fall line meets the route, and a hole has to be reported or change nothing.
- That a gap in the trace is counted as missing ground, so that it can't lower a rating.
- The report's wording, including that it says UNKNOWN and never calls a route safe.

It has only been run on made-up terrain and bulletins. NOTES.md has the open questions.
