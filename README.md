# Bulletin Along the Approach

This is a command for ice climbing guides who are preparing for their morning meeting. An avalanche
bulletin describes its problems by region, height band and the direction that a slope faces, and
the command maps those onto the day's approach routes.

It fetches bulletins and terrain from two servers, walks each route, and traces uphill into the
slopes that drain toward it. For each stretch it prints the highest danger rating, the problems that
touch it, the start zones that threaten it, and what has changed since yesterday. It never calls a
route safe.

## Where it can mislead you
In each of these cases the report can look better than the ground is, and doesn't say UNKNOWN.

- **A route near a big face can read LOW.** If it's more than four cells (about 100 m) from the foot
  of the face, and even slightly above it, as on the far bank of a creek, the face doesn't count.
  The report then says that no start zone was found.
- **A closed hollow of more than 2,000 cells, about 1 square km, hides the slopes behind it.** That
  includes a lake that lies just below its outlet. Every report ends with this warning, but it
  doesn't say which routes it applies to.
- **An overlapping region that drops out of today's answer reads as an improvement.** If another
  region still covers its ground, its rating is simply gone, and its problems are `No longer listed`.
- **A redrawn treeline isn't reported,** even if it puts a route in a band with another rating.
- **A tile that's filled with a number such as −1, −99 or 255 passes for ground,** so the slopes
  that are really there are missed.
- **Start zones are found by rules of thumb,** on cells that are about 24 m wide in Alberta. Slides
  can start on gentler or smaller slopes, and can run wider and further.

When a stretch does say `UNKNOWN, treat as at least 4 HIGH`, that number may still be too low. It
leaves out any region that can't be read or is beyond `--reach`, and yesterday's ratings don't stand
in for a bulletin that's absent.

The program has only ever been run on made-up terrain and bulletins.

## Running it
From this folder, these commands build it and run it against two demo servers:

    stet build
    python3 demo/servers.py tmp/main demo/routes.geojson

After the date, the report has a line for each route:

    Summary
      Morning Pillar: 4 HIGH; UP from 2 MODERATE; start zones threaten 651 of 651 m
      Shaded Curtain: 2 MODERATE; same highest rating; start zones threaten 654 of 654 m

The bulletins come next, and then each route's stretches, beginning with this one:

    Morning Pillar: 4 HIGH
      0 to 250 m: 4 HIGH
        Rating is from slopes above the route in Demo Front: alpine S SW W NW
        Wind slab above the route in Demo Front: alpine W NW; treeline W
        Start zones: 4 HIGH
          Overhead: W slope at 2,762 m, 1,978 m away and 32° above (51.1915, -115.5420)
        Since yesterday: UP from 2 MODERATE
          Alpine above the route: UP from 2 MODERATE to 4 HIGH
          Treeline above the route: UP from 2 MODERATE to 3 CONSIDERABLE
          New: Wind slab above the route in Demo Front: alpine W NW; treeline W

To use your own servers, set `BULLETIN_URL` and `TERRAIN_URL`, and run `tmp/main ROUTES`. ROUTES is
a GeoJSON FeatureCollection in which each line is a route, with a `title` or a `name`. Points are
skipped. So are polygons, but a `Warning` line names them. The file is refused if a route is longer
than 100,000 m, as a stray GPS point can make it.

`--reach KM` sets how far the trace goes north, south, east and west of a stretch. It's 10 by
default, and at most 100. A mountain route takes about a second, and 5 km along a river bank takes a
few. If all the ground in reach drains toward a stretch, that stretch takes a few seconds at the
default, but minutes and gigabytes at 100.

The exit code is 0 if all of today is known, whatever the danger. It's 1 if a stretch is UNKNOWN,
and 2 if there's no report. The program saves nothing, and prints times in the machine's zone, or in
`TZ`.

## Reading the report
**A stretch** is 250 m long on the map, and neighbours that read the same are printed as one. It's
rated by the ground that it crosses, the slopes that drain toward it, and its threats.

**A start zone** is a cell that's inclined 30° or more. A wider trace looks for them, going uphill
for up to 5 km from every cell within four cells of the stretch. One that it finds is a **threat**
if the stretch crosses it, or if it's 20° or more above any of the stretch's cells.

**The `Start zones` line** gives today's highest rating among the threats. Under it, `On the route`
gives the greatest incline of those that the stretch crosses. `Overhead` describes the worst of the
others, with the direction that it faces, its height, its distance, its angle, and its latitude and
longitude.

**UNKNOWN** means that a bulletin is expired, absent, unrated or can't be read in full, that a region
can't be read, that terrain is missing, or that ground beyond the reach drains toward the stretch.
The next lines say which. The number after `treat as at least` includes expired and damaged
bulletins, and the worst that missing ground within the reach could be.

**Since yesterday** compares the stretch's rating. If both days are known, it has a line for each
height band whose highest rating changed, on the route or above it. Then it lists the problems that
came or went.

**The summary** gives each route's highest rating, and compares it with yesterday's highest, which
may have been on another stretch. If it isn't `UP from` that, but some stretches have risen, it adds
`but UP on N m`. Changes in the problems aren't in the summary. The line ends with the length of the
stretches that have a threat, and says `at least` if missing or untraced ground could hide more.

NOTES.md has the finer rules.

## The servers
These formats are this project's own, so a real provider needs an adapter. demo/servers.py serves
both.

### Bulletins
`GET $BULLETIN_URL/bulletins?at=TIME` gives the regions as they were at that RFC 3339 time, each with
its latest bulletin by then. It's called for now, and for 24 hours ago. The answer is a GeoJSON
FeatureCollection of Polygons and MultiPolygons, with properties like these:

```json
{
  "name": "Front Ranges",
  "treeline": {"bottom": 1900, "top": 2300},
  "bulletin": {
    "issued": "2027-01-08T23:00:00Z",
    "expires": "2027-01-09T23:00:00Z",
    "ratings": {"alpine": "high", "treeline": "considerable", "below_treeline": "low"},
    "problems": [{"kind": "Wind slab", "bands": ["alpine", "treeline"], "aspects": ["n", "ne"]}]
  }
}
```

`treeline` is in whole metres, such as `1900` or `1900.0`, and `bulletin` may be null. A rating is
`low`, `moderate`, `considerable`, `high` or `extreme`, and anything else leaves its band unrated. A
bulletin expires 72 hours after its issue, if it hasn't by then.

What's lost to a fault depends on where it is:
- If a bulletin's times, its list of problems or one problem can't be read, its ratings and its
  other problems still count, as an expired bulletin's do.
- If a region's name, outline or treeline can't be read, it's left out with its bulletin, and the
  others count as usual. It might be anywhere, so every stretch is unknown on that day. A `Warning`
  line gives the first such region's reason.
- If any JSON object has the same key twice, or the answer is over 16 MiB, the answer is refused
  whole. That loses all of that day's bulletins, and a `Warning` line says so.

### Terrain
`GET $TERRAIN_URL/tiles/14/X/Y` gives that web-map (Web Mercator) tile as `{"heights": [...]}`. The
heights are one flat list of 4,096, in metres. They run from the north-west corner, in rows of 64.
A null is a hole in the data. So is a height that's 0 to the nearest centimetre, so the program
doesn't suit a coast.

## What's proved, and what's only tested
The proofs hold for any routes, heights and bulletins, but they share three limits. They take the
measurements as given, so it's only tested that the program finds the right cells for a stretch, the
right regions for a cell, and the right distances, directions and angles. Most are about what the
program works out, and not about the words that it prints. And they're about runs that finish, so it
isn't proved that the program can't hang or crash.

Below, a **gap** is terrain that a trace needed, but that was missing or beyond the reach.

### Reading the input
It's proved that no route of more than 100,000 m is accepted, and that a route's stretches follow on
from 0 m. (That its length isn't negative is checked on every call.) A height of 0 is never taken
for ground. A bulletin expires when it says, or after 72 hours if that's earlier. One with unreadable
times or problems keeps its ratings, and a stretch that depends on it says UNKNOWN. A list of regions
is never refused for one that can't be read, and none is left out without that being noted.

The rest of the reading is only tested. That includes reading each time, rating and problem
correctly, keeping each sound region, accounting for every line and polygon in the routes file, and
coping with a server that fails.

### Finding the slopes
It's proved that unless the trace reports a gap, it finds every slope that drains to the stretch from
cell to cell, in whichever tile. Unless the wider trace reports missing terrain, it does the same for
the cells within four columns and rows of the stretch, inside its search area. The threats are just
those of its cells that meet the rules of 30° and 20°. Missing terrain in the wider trace is always
a gap, and ground beyond its area is one just when it drains into that trace and `--reach` is under
5 km. (That the area holds the starting cells is checked on every call.)

It's only tested that the area reaches 5 km, that the slopes behind a small hollow are found, that
steps between cells follow the real fall line, and that the trace doesn't take in ground that drains
elsewhere or report a gap for no reason.

### Ratings and problems
These are proved:
- The traced cells, every threat and whatever a gap could hide count toward a stretch on both days,
  and nothing else does.
- Each cell is judged by its own height, direction and regions, and is "on the route" just when the
  stretch crosses it. No height falls between bands, and ground with no height counts as every band
  and direction.
- A stretch has the highest rating of any ground that counts, and a route has the highest of its
  stretches'.
- A problem is found on all the ground that counts in its region, except where it names only other
  bands or only other directions.
- More ground never lowers a rating, and nor does a bulletin's expiry. Nor does a gap, whatever the
  missing heights were, though a longer `--reach` could bring in a region that's rated higher. On the
  same terrain, looking for start zones never lowers a rating or drops a problem.
- A stretch is unknown just when it has a gap, or one of that day's regions was left out, or some of
  its ground is in no region, has no bulletin in force, or is unrated.

It's only tested that each day is judged by its own bulletins and regions, and that today's expiry is
judged by the time of printing.

### Changes since yesterday
It's proved that a stretch's rating isn't compared if either day is unknown, and that no problem
counts as gone if today is. If both days are known, the bands that count as changed are just those
that a place has on both days with different highest ratings. A problem counts as a change just when
the two days don't list it in the same words, except on seen ground that has that kind of problem all
over it on both days, as when a region is only renamed.

### What's printed
These are proved:
- A label begins with UNKNOWN just when its rating is unknown. It ends with the rating, except that
  an unknown LOW is only UNKNOWN. No label has the word "safe".
- Every stretch's label and `Start zones` line are printed, and two stretches are only printed as one
  if they read the same.
- `Start zones` says that none was found just when the stretch has no threat and isn't UNKNOWN. On an
  UNKNOWN stretch, it repeats the label.
- A stretch never reads "same rating and problems" if a band's highest rating changed.
- Every route has exactly one line in the summary, in order, which begins with the route's heading.
- That line never says `down from` or `same highest rating` if a stretch is unknown on either day.
  It says `UP from` or `but UP on` if a stretch's `Since yesterday` line or a band's line says UP.
- It says that no start zone was found just when no stretch is UNKNOWN or has a threat. It says
  `at least` or `start zones UNKNOWN` if a stretch has a gap and no threat.
- The threatened metres that it's given are the sum of the threatened stretches' lengths, and never
  more than the route's length.
- Once a report is made, the exit code is 0 only if it was all printed, and no stretch is UNKNOWN.

Everything else that's printed is only tested, mostly against plain models on random input. That
includes **that every problem that was found gets a line,** and **that the summary otherwise picks
rightly among up, down and the same.** It also includes the warnings, the `Unknown` lines, all of the
printed times and metres, the rating and details of the start zones, that each line is under the
right stretch, and that "safe" isn't said outside a label.

## Working on it
A change has to pass `stet prove --thorough` and `stet test --thorough --scripts`. NOTES.md lists
the rules that must always hold.

Start reading at src/main.stet. routes.stet cuts the routes into stretches. findings.stet then has
days.stet fetch the bulletins and tracing.stet trace each stretch, and surveys the ground that they
find. rating.stet, changes.stet and assessment.stet work out what that comes to, wording.stet puts it
into words, and report.stet lays it out.

Each module's tests are beside it. The tests in src/main.tests and src/scenes/ run the whole command
against fake servers, with a file for each subject, and src/scenes/stages.tests explains how. The
scripts in test/ run the built program, on the demo and on the largest inputs.
