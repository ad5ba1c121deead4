# Bulletin Along the Approach

A command for a guides' morning meeting. It fetches avalanche bulletins and terrain, walks each
approach route, and traces uphill into the slopes that drain toward it. For each stretch it prints
the highest danger rating, the problems that touch it, the start zones that threaten it, and what
changed since yesterday. It never calls a route safe.

## Running it
This builds it, and runs it against two demo servers whose data is made up:

    stet build
    python3 demo/servers.py tmp/main demo/routes.geojson

The report opens with a line for each route:

    Summary
      Morning Pillar: 4 HIGH; UP from 2 MODERATE; start zones threaten 651 of 651 m
      Shaded Curtain: 2 MODERATE; same highest rating; start zones threaten 654 of 654 m

The bulletins come next, and then each route's stretches:

    Morning Pillar: 4 HIGH
      0 to 250 m: 4 HIGH
        Rating is from slopes above the route in Demo Front: alpine S SW W NW
        Wind slab above the route in Demo Front: alpine W NW; treeline W
        Start zones: 4 HIGH
          Overhead: W slope at 2,762 m, 1,978 m away and 32° above (51.1915, -115.5420)
        Since yesterday: UP from 2 MODERATE
          Alpine above the route: UP from 2 MODERATE to 4 HIGH
          Treeline above the route: UP from 2 MODERATE to 3 CONSIDERABLE
          New: Wind slab above the route in Demo Front: alpine W NW; treeline W

For your own servers, set `BULLETIN_URL` and `TERRAIN_URL`, and run `tmp/main ROUTES`. It saves
nothing, and prints times in the machine's zone, or in `TZ`.

- **ROUTES** is a GeoJSON FeatureCollection. Each line is a route, and needs a `title` or a `name`.
  Each part of a MultiLineString is a route of its own. Points, polygons and features with no
  geometry are skipped. If a route is longer than 100,000 m, as a stray GPS point can make it, the
  file is refused.
- **The summary** has the routes in the report's order, and each line has three parts.
  - The route's name and label, as in its heading.
  - Its highest rating today against its highest yesterday, which may have been on another stretch:
    `UP from`, `down from` or `same highest rating`. So a stretch's rating or problems may have
    changed even if this hasn't. If a stretch is unknown on either day, it says `can't tell`, unless
    yesterday is known and today's "treat as at least" is higher, which is `UP from`.
  - The metres that start zones threaten, out of the route's length. A stretch with a threat, on the
    route or overhead, counts whole. With no threat, it says `no start zone found, which doesn't
    rule out a slide`, or `start zones UNKNOWN` if the route is UNKNOWN. Missing terrain can hide
    threats, so an UNKNOWN route may have more threatened metres than it shows.
- **Stretches** are 250 m long on the map. Neighbours that read the same are printed as one.
- **UNKNOWN** means that a bulletin is expired, absent, unrated or can't be read in full, or that
  terrain is missing. The next lines say which. In `UNKNOWN, treat as at least 4 HIGH`, the number
  includes expired and damaged bulletins, and the worst that missing ground within the reach could
  be.
- **A start zone** is a cell that's inclined 30° or more, and isn't at or beside a missing height.
  They're looked for by a wider trace, which goes uphill from every cell within four cells of the
  stretch, for 5 km or to the reach if that's less. One that it finds is a **threat** if the stretch
  crosses it, or if it's 20° or more above any of the stretch's cells. Both angles are rounded to
  whole degrees first. A threat counts toward the stretch's rating and problems, as the slopes that
  drain toward it do. **30°, 20°, four cells and 5 km are rules of thumb.** Slides can start on
  gentler ground, and run wider and further.
- **Start zones** gives today's highest rating among the threats, or says that none was found, which
  doesn't rule out a slide. On an UNKNOWN stretch, it repeats the stretch's label instead. It and
  the two lines under it aren't compared with yesterday's.
  - **On the route** gives the greatest incline of the start zones that the stretch crosses.
  - **Overhead** describes the threat off the route that's rated highest today, even by an expired
    or damaged bulletin. Ties go to the greatest angle, then the greatest height, the northmost and
    the westmost. It gives the direction that the cell faces, its height, its distance on the map
    from the stretch's nearest cell, its angle, and its latitude and longitude.
- **Since yesterday** compares the stretch's rating. If both days are known, it then has a line for
  each height band whose highest rating changed, on the route and above it. Each day goes by its own
  regions and treelines, and a band that the place has on only one day is left out.
- **A closed hollow of more than 2,000 cells, about 1 square km, hides the slopes behind it,** even
  if it's only a lake that lies just below its outlet. Every report ends with that warning. Any
  other hollow overflows, whatever its depth.
- **`--reach KM`** is how far the trace goes north, south, east and west of a stretch: 10 by default,
  and at most 100. If ground beyond that drains toward the stretch, it counts as missing. Below
  5 km, so does ground beyond it that the wider trace would take in. Mountain routes take about a
  second each, and 5 km along a river bank takes a few. If all the ground in reach drains toward a
  stretch, that stretch takes a few seconds at the default, and minutes and gigabytes at 100.
- **The exit code** is 0 if all of today is known, whatever the danger, 1 if a stretch is UNKNOWN,
  and 2 if there's no report.

## The servers
These formats are this project's own, so a real provider needs an adapter. demo/servers.py serves
both.

`GET $BULLETIN_URL/bulletins?at=TIME` gives the regions as they were at that RFC 3339 time, each with
its latest bulletin by then. It's called for now, and for 24 hours ago. The answer is a GeoJSON
FeatureCollection of Polygons and MultiPolygons, with properties like these:

```json
{
  "name": "Front Ranges",
  "treeline": {"bottom": 1900, "top": 2300},
  "bulletin": {
    "issued": "2027-01-08T23:00:00Z",
    "expires": "2027-01-09T23:00:00Z",
    "ratings": {"alpine": "high", "treeline": "considerable", "below_treeline": "low"},
    "problems": [{"kind": "Wind slab", "bands": ["alpine", "treeline"], "aspects": ["n", "ne"]}]
  }
}
```

`treeline` is in whole metres, and `bulletin` may be null. A rating is `low`, `moderate`,
`considerable`, `high` or `extreme`, and anything else leaves its band unrated. If a bulletin's
times, its list of problems or one problem can't be read, its ratings and its other problems still
count, as an expired bulletin's do.

`GET $TERRAIN_URL/tiles/14/X/Y` gives that web-map (Web Mercator) tile as `{"heights": [...]}`: 64
rows of 64 heights in metres, from the north-west corner, with null for no data. A height that's 0
to the nearest centimetre is a hole too, so the program doesn't suit a coast. A cell is about 24 m
wide in Alberta, so smaller features can't be seen.

## What's proved
These hold for any routes, heights and bulletins. Apart from the first group, they begin once those
have been read and the routes cut into stretches. They're about runs that finish: it isn't proved
that the program can't hang or crash.

**Reading**
- No route that's accepted is longer than 100,000 m. That shorter ones are accepted is only tested.
- A route's stretches follow on from each other, from 0 m. That its length isn't negative is checked
  on every call.
- No tile is read as having a height of 0.
- A bulletin that's an object keeps each rating that can be read. If its times or any of its
  problems can't be read, it's never in force, so a stretch that depends on it says UNKNOWN. That it
  keeps its other problems, and that a sound bulletin comes into force, is only tested.

**The trace**
- It starts from all of a stretch's cells. Either it reports a gap, or it has seen the ground all
  around each cell that it found, and has found each neighbour that sheds toward one, in whichever
  tile. Slopes that only get there by overflowing a hollow aren't covered.
- Each cell that it finds is judged by its own height, direction and regions, and is "on the route"
  just when the stretch crosses it. Nothing else is counted, apart from threats and what a gap could
  hide.

**Start zones**
- The wider trace starts from just the cells within four columns and rows of the stretch's. Either
  it reports missing terrain, or it has found each neighbour that sheds toward a cell that it found,
  up to the edge of its search. Hollows aren't covered here either. That its first cells are within
  that edge is checked on every call.
- Given each cell's incline and angle, the threats are just the cells in that trace that are
  inclined 30° or more, and are on the route or 20° or more above it.
- Each threat counts toward the stretch's rating and problems on both days, by its own height,
  direction and regions. Nothing else from the wider trace does, apart from its gaps.
- Missing terrain in the wider trace is always a gap. Being cut off is one just if the reach is under
  5 km.
- On the same terrain, adding what the wider trace found never lowers a rating or drops a problem.
- The `Start zones` line says that none was found exactly when the stretch has no threat and isn't
  UNKNOWN. If it's UNKNOWN, that line repeats its label.

**Ratings and problems**
- Each piece of ground gets its height band from its own region's treeline, and no height falls
  between bands. Ground with no height counts as every band and direction.
- A stretch's rating is the highest that those regions give to those bands, and a route's is the
  highest of its stretches'. Adding ground never lowers it, and nor does a bulletin's expiry.
- A trace with a gap is rated at least as high as it would be with any other heights, at the same
  `--reach`. That says nothing of a region beyond the reach, which a longer one could bring in.
- A stretch is rated unknown exactly when its survey has no ground, or some that's unseen, in no
  region, or has no bulletin in force or no rating. A gap in the trace always makes it so, and so
  does a cell that's in no region.
- A problem is found on some ground in its region exactly when it isn't ruled out, by naming only
  other bands or only other directions.
- A stretch has no trend if either day is unknown, and no problem is called gone if today is.
- A stretch never reads "same rating and problems" if a place has a band on both days, with a
  different highest rating. Given each day's highest ratings, just those bands are among the
  changes, if both days are known.
- Each traced cell that has a height is classed by both days' regions. Given those classes, a problem
  is among the changes exactly when only one day lists it in those words, unless its ground was seen
  and the other day has that kind of problem on all of it.

**The report**
- A label begins with UNKNOWN exactly when its rating is unknown, and ends with the rating, except
  that an unknown LOW is just UNKNOWN. No label has the word "safe".
- Each stretch's label and its lines about problems and start zones are in the printed text, and two
  stretches are only printed as one if they read the same.
- Once a report is made, the exit code is 0 only if it was all printed and no stretch is unknown.

**The summary**
- Every route has exactly one line, in order, which begins with the route's heading. Each of those
  lines is in the printed text.
- If a stretch is unknown on either day, its route's line never says `down from` or `same highest
  rating`.
- It says that no start zone was found exactly when no stretch is UNKNOWN or has a threat.
- The threatened metres are the sum of the threatened stretches' lengths, and never more than the
  route's length. Putting those two numbers into the line is only tested.

## What's only tested
- The rest of reading the routes and the servers' answers, and what happens when a server fails.
- That each day gets its own bulletins and its own classes of ground, and that expiry is judged by
  the time of printing.
- Measuring a route, and which cells each of its stretches crosses.
- That hollows of up to 2,000 cells overflow, and that the trace doesn't take in ground that drains
  elsewhere or report a gap for no reason. On random terrain it's compared with a plain model, no
  small pit may hide anything, and a hole has to be reported or change nothing.
- That steps between cells follow the real fall line. That's tested on planes that face every way.
- The geometry that the proofs take as given: which way a slope faces, its incline, its angle above
  a stretch, where an outline crosses a row of cells, and how many cells the reach and 5 km are.
- The rating that `Start zones` gives on a known stretch, which threat `Overhead` names, and the
  numbers in the lines under it. They're compared with a plain model, on random ground and regions.
- The order of the report's lines, and the words of all but the labels. That includes naming each
  problem's bands and directions, the changes since yesterday, and never saying "safe" outside a
  label. The whole report is compared with a plain model, on random bulletins for both days.
- The rest of the summary's wording, including yesterday's label. It's compared with what the rest of
  the report adds up to, on random routes and bulletins.

It has only been run on made-up terrain and bulletins. NOTES.md has the open questions.
