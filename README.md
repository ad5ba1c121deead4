# Bulletin Along the Approach

A command for a guides' morning meeting. It fetches avalanche bulletins and terrain, walks each
approach route, and traces uphill into the slopes that drain toward it. For each stretch it prints
the highest danger rating, the problems that touch it, the start zones that threaten it, and what
changed since yesterday. It never calls a route safe.

## Running it
This builds it, and runs it against two demo servers whose data is made up:

    stet build
    python3 demo/servers.py tmp/main demo/routes.geojson

The report opens with a line for each route:

    Summary
      Morning Pillar: 4 HIGH; UP from 2 MODERATE; start zones threaten 651 of 651 m
      Shaded Curtain: 2 MODERATE; same highest rating; start zones threaten 654 of 654 m

The bulletins come next, and then each route's stretches:

    Morning Pillar: 4 HIGH
      0 to 250 m: 4 HIGH
        Rating is from slopes above the route in Demo Front: alpine S SW W NW
        Wind slab above the route in Demo Front: alpine W NW; treeline W
        Start zones: 4 HIGH
          Overhead: W slope at 2,762 m, 1,978 m away and 32° above (51.1915, -115.5420)
        Since yesterday: UP from 2 MODERATE
          Alpine above the route: UP from 2 MODERATE to 4 HIGH
          Treeline above the route: UP from 2 MODERATE to 3 CONSIDERABLE
          New: Wind slab above the route in Demo Front: alpine W NW; treeline W

For your own servers, set `BULLETIN_URL` and `TERRAIN_URL`, and run `tmp/main ROUTES`. It saves
nothing, and prints times in the machine's zone, or in `TZ`.

- **ROUTES** is a GeoJSON FeatureCollection. Each line is a route, and needs a `title` or a `name`.
  Each part of a MultiLineString is a route of its own. Points and features with no geometry are
  skipped. So are polygons, but a `Warning` line names them. The file is refused if a feature has a
  `type` other than `Feature`, or if a route is longer than 100,000 m, as a stray GPS point can make
  it.
- **The summary** has the routes in the report's order, and each line has three parts.
  - The route's name and label, as in its heading.
  - Its highest rating today against its highest yesterday, which may have been on another stretch:
    `UP from`, `down from` or `same highest rating`. If a stretch is unknown on either day, it says
    `can't tell`, unless yesterday is known and today's "treat as at least" is higher, which is
    `UP from`. Any but `UP from` ends with `, but UP on N m` if some stretches say UP, for their
    rating or for a band. N is their total length. Changes in the problems aren't in the summary.
  - The metres that start zones threaten, out of the route's length. A stretch with a threat, on the
    route or overhead, counts whole. With no threat, it says `no start zone found, which doesn't
    rule out a slide`, or `start zones UNKNOWN` if the route is UNKNOWN. It says `at least N of M m`
    if a stretch with no threat has missing terrain, or ground beyond the reach that wasn't traced.
- **Stretches** are 250 m long on the map. Neighbours that read the same are printed as one.
- **UNKNOWN** means that a bulletin is expired, absent, unrated or can't be read in full, that a
  region can't be read, or that terrain is missing. The next lines say which. In `UNKNOWN, treat as
  at least 4 HIGH`, the number includes expired and damaged bulletins, and the worst that missing
  ground within the reach could be. It leaves out a region that can't be read.
- **A bulletin expires 72 hours after its issue,** if it hasn't by then, and `valid until` gives the
  earlier of the two times. Yesterday's bulletins are judged as of yesterday.
- **A start zone** is a cell that's inclined 30° or more, and isn't at or beside a missing height.
  They're looked for by a wider trace, which goes uphill from every cell within four cells of the
  stretch, for 5 km or to the reach if that's less. One that it finds is a **threat** if the stretch
  crosses it, or if it's 20° or more above any of the stretch's cells. Both angles are rounded to
  whole degrees first. A threat counts toward the stretch's rating and problems, as the slopes that
  drain toward it do. **30°, 20°, four cells and 5 km are rules of thumb.** Slides can start on
  gentler ground, and run wider and further.
- **Start zones** gives today's highest rating among the threats, or says that none was found, which
  doesn't rule out a slide. On an UNKNOWN stretch, it repeats the stretch's label instead. It and
  the two lines under it aren't compared with yesterday's.
  - **On the route** gives the greatest incline of the start zones that the stretch crosses.
  - **Overhead** describes the threat off the route that's rated highest today, even by an expired
    or damaged bulletin. Ties go to the greatest angle, then the greatest height, the northmost and
    the westmost. It gives the direction that the cell faces, its height, its distance on the map
    from the stretch's nearest cell, its angle, and its latitude and longitude.
- **Since yesterday** compares the stretch's rating. If both days are known, it then has a line for
  each height band whose highest rating changed, on the route and above it. Each day goes by its own
  regions and treelines, and a band that the place has on only one day is left out.
- **A closed hollow of more than 2,000 cells, about 1 square km, hides the slopes behind it,** even
  if it's only a lake that lies just below its outlet. Every report ends with that warning. Any
  other hollow overflows, whatever its depth.
- **`--reach KM`** is how far the trace goes north, south, east and west of a stretch: 10 by default,
  and at most 100. If ground beyond that drains toward the stretch, it counts as missing. Below
  5 km, so does ground beyond it that the wider trace would take in. Mountain routes take about a
  second each, and 5 km along a river bank takes a few. If all the ground in reach drains toward a
  stretch, that stretch takes a few seconds at the default, and minutes and gigabytes at 100.
- **The exit code** is 0 if all of today is known, whatever the danger, 1 if a stretch is UNKNOWN,
  and 2 if there's no report.

## The servers
These formats are this project's own, so a real provider needs an adapter. demo/servers.py serves
both.

`GET $BULLETIN_URL/bulletins?at=TIME` gives the regions as they were at that RFC 3339 time, each with
its latest bulletin by then. It's called for now, and for 24 hours ago. The answer is a GeoJSON
FeatureCollection of Polygons and MultiPolygons, with properties like these:

```json
{
  "name": "Front Ranges",
  "treeline": {"bottom": 1900, "top": 2300},
  "bulletin": {
    "issued": "2027-01-08T23:00:00Z",
    "expires": "2027-01-09T23:00:00Z",
    "ratings": {"alpine": "high", "treeline": "considerable", "below_treeline": "low"},
    "problems": [{"kind": "Wind slab", "bands": ["alpine", "treeline"], "aspects": ["n", "ne"]}]
  }
}
```

`treeline` is in whole metres, such as `1900` or `1900.0`, and `bulletin` may be null. A rating is
`low`, `moderate`, `considerable`, `high` or `extreme`, and anything else leaves its band unrated. If
a bulletin's times, its list of problems or one problem can't be read, its ratings and its other
problems still count, as an expired bulletin's do.

A region whose name, outline or treeline can't be read is left out with its bulletin, and the others
count as usual. It might be anywhere, so every stretch is unknown on that day. A `Warning` line gives
the first such region's reason.

An answer is refused whole if it's over 16 MiB, or if any object in it has the same key twice. That
loses all of that day's bulletins, and a `Warning` line says so.

`GET $TERRAIN_URL/tiles/14/X/Y` gives that web-map (Web Mercator) tile as `{"heights": [...]}`.
The heights are one flat list of 4,096, in metres, with null for no data. They run from the
north-west corner, in rows of 64. A height that's 0 to the nearest centimetre is a hole too, so the
program doesn't suit a coast. A cell is about 24 m wide in Alberta, so smaller features can't be
seen.

## What's proved
These hold for any routes, heights and bulletins, with three limits that they all share:
- **They take the measurements as given.** It's only tested that the program finds the right cells
  for a stretch, the right regions for a cell, and the right distances, directions and angles.
- **Most are about what the program works out, and not what it prints.** What's proved of the
  printed words is under "The report" and "The summary".
- **They're about runs that finish.** It isn't proved that the program can't hang or crash.

Below, a **gap** is terrain that a trace needed, but that was missing or beyond the reach.

**Reading**
- A route of more than 100,000 m is never accepted.
- A route's stretches follow on from each other, from 0 m. That its length isn't negative is checked
  on every call.
- A height of 0 is never taken for real ground.
- A bulletin expires at the time that it gives, or 72 hours after its issue if that's earlier.
  Reading those times and printing them are only tested.
- A bulletin with unreadable times or problems keeps its ratings, but a stretch that depends on it
  says UNKNOWN. Reading each rating and problem correctly is only tested.
- A list of regions is never refused for one that can't be read, and none is left out without that
  being noted. That each sound region is kept, and that the warning is printed, are only tested.

**The trace**
- Unless it reports a gap, it finds every slope that drains to the stretch from cell to cell, in
  whichever tile. Finding the slopes behind a hollow is only tested.
- Each cell that it finds is judged by its own height, direction and regions. It's "on the route"
  just when the stretch crosses it.
- Only those cells, the threats, and whatever a gap could hide count toward a stretch.

**Start zones**
- The wider trace starts from the cells within four columns and rows of the stretch. Unless it
  reports missing terrain, it finds every slope that drains to them from cell to cell without
  leaving its search area. That this area reaches 5 km is only tested, and that it holds the
  starting cells is checked on every call.
- The threats are just the cells in that trace that are inclined 30° or more, and are on the route
  or 20° or more above it.
- Every threat counts toward the stretch's rating and problems, on both days.
- Missing terrain in the wider trace is always a gap. Ground beyond its search area is a gap just
  when it drains into that trace and `--reach` is under 5 km.
- On the same terrain, looking for start zones never lowers a rating or drops a problem.

**Ratings and problems**
- Ground gets its height band from its own region's treeline, and no height falls between bands.
  Ground with no height counts as every band and direction.
- A stretch has the highest rating of any ground that counts toward it, and a route has the highest
  of its stretches'. More ground never lowers a rating, and nor does a bulletin's expiry.
- A gap never lowers a rating, whatever the missing heights were. But a longer `--reach` could bring
  in a region that's rated higher.
- A stretch is unknown just when it has a gap, or one of that day's regions was left out, or some of
  its ground is in no region, has no bulletin in force, or is unrated.
- A problem is found on all the ground that counts in its region, except where it names only other
  bands or only other directions.

**Changes since yesterday**
- If either day is unknown, a stretch's rating isn't compared. If today is, no problem counts as
  gone.
- If both days are known, the bands that count as changed are just those whose highest rating
  changed, on the route or above it. A band that's there on only one day is left out.
- A problem counts as a change just when the two days don't list it in the same words. The exception
  is seen ground that has that kind of problem all over it on both days, as when a region is only
  renamed.

**The report**
- A label begins with UNKNOWN just when its rating is unknown. It ends with the rating, except that
  an unknown LOW is only UNKNOWN. No label has the word "safe".
- Every stretch's label and `Start zones` line are printed, and two stretches are only printed as
  one if they read the same. **That every problem that was found gets a line is only tested.**
- `Start zones` says that none was found just when the stretch has no threat and isn't UNKNOWN. On
  an UNKNOWN stretch, it repeats the label.
- A stretch never reads "same rating and problems" if a band's highest rating changed.
- Once a report is made, the exit code is 0 only if it was all printed, and no stretch is UNKNOWN.

**The summary**
- Every route has exactly one line, in order, which begins with the route's heading.
- If a stretch is unknown on either day, its route's line never says `down from` or `same highest
  rating`. **That the line otherwise picks rightly among up, down and the same is only tested.**
- If a stretch's `Since yesterday` line or a band's line says UP, its route's line says `UP from` or
  `but UP on`. The metres after that, and that it's never said without a rise, are only tested.
- It says that no start zone was found just when no stretch is UNKNOWN or has a threat.
- The threatened metres are the sum of the threatened stretches' lengths, and never more than the
  route's length. Printing those two numbers is only tested.
- If a stretch has a gap and no threat, the line says `at least` or `start zones UNKNOWN`. That
  `at least` isn't said otherwise is only tested.

## What's only tested
Besides what's named above:
- The rest of reading the routes and the servers' answers, including that sound ones are accepted,
  and what happens when a server fails.
- That every line and polygon in the routes file is reported or warned of, or the file is refused.
  That's tested on random files.
- That each day is judged by its own bulletins and regions, and expiry by the time of printing.
- That hollows of up to 2,000 cells overflow, and that the trace doesn't take in ground that drains
  elsewhere or report a gap for no reason. On random terrain it's compared with a plain model, no
  small pit may hide anything, and a hole has to be reported or change nothing.
- That steps between cells follow the real fall line. That's tested on planes that face every way.
- The rating that `Start zones` gives on a known stretch, which threat `Overhead` names, and the
  numbers in the lines under it. They're compared with a plain model, on random ground and regions.
- The rest of what's printed: that each line is under the right route and stretch, each stretch's
  metres, each problem's bands and directions, the changes since yesterday, and never saying "safe"
  outside a label. The whole report is compared with a plain model, on random bulletins for both
  days.
- The rest of the summary's wording, including yesterday's label. It's compared with what the rest of
  the report adds up to, on random routes and bulletins.

It has only been run on made-up terrain and bulletins. REVIEWS.md has cases that could mislead a guide.
