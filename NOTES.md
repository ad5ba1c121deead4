# Notes

## Rules that must always hold
1. The report never calls a route safe.
2. What isn't known is shown as unknown. A stretch says UNKNOWN if it depends on missing terrain, on
   a bulletin that has expired or can't be read in full, or on a region that can't be read. Missing
   terrain and expiry never lower a rating, and a damaged bulletin or region lowers none that can
   still be read. None of these ever reads as an improvement since yesterday.
3. A slope above the route is judged by its own region and height, not by the route's.
4. Each stretch shows the highest rating that applies, and every problem that touches it. A start
   zone that threatens it always counts toward both, and looking for start zones never lowers the
   rating or drops a problem.
5. No slope that drains toward the route is left out silently, whichever tile it's in. One behind a
   closed hollow of more than 2,000 cells isn't traced, and every report says so.
6. A change isn't hidden. A stretch never says "same rating and problems" if a band's highest rating
   changed, on the route or above it. If a stretch says UP, so does its route's line in the summary.
7. Not knowing never passes for having no start zones. An UNKNOWN stretch never says that none was
   found, and missing terrain never lowers the threatened metres without the summary saying so.
8. Every route has exactly one line in the summary, with the same label as its heading. Its
   threatened metres are never more than its length.

## Other rules

### Routes
- Each part of a MultiLineString is a route of its own. A feature with no geometry is skipped.
- A routes file is refused if it has a GeometryCollection, or a feature that isn't an object or whose
  `type` isn't `Feature`. A `type` that's absent or null is taken as `Feature`.
- A route goes by its title, or by its name if the title is absent or blank. So does a polygon, which
  is `(no name)` wherever a route would be refused for its name, as for a title that's a number.
- Control characters in names are printed as U+FFFD.

### Bulletins and regions
- A bulletin is in force from its issue time until, but not at, its expiry or its 72nd hour, and
  `valid until` gives the earlier of those. Today's is judged when the report is printed. One that's
  dated in the future is treated as expired.
- A problem with an empty list of bands, or of directions, applies to all of them. If either list is
  absent, the problem can't be read, and one that can't be read is left out whole.
- A bulletin that isn't an object counts as absent. An item in the list of regions that isn't an
  object is a region that can't be read.
- A cell is in a region if its centre is. Where regions overlap, all of them apply.
- A height exactly on the boundary between two bands is in both.

### Terrain and the trace
- A height below -500 m or above 9,000 m is a hole in the tile.
- Level ground, and ground at or beside a missing height, faces every direction.
- Every slope that drains toward a route counts, however gentle or distant. So a route in a creek
  bed is rated by the whole basin upstream.
- A cell drains toward each neighbour that's more than 0.707 (cos 45°) times as steep as its
  steepest one, so the trace covers both sides of the fall line. Level ground drains toward all of
  its level neighbours.
- A hollow of up to 2,000 cells overflows, whatever its depth. A level neighbour counts as a way out
  of one, so a route inside it may also be rated by its floor, and by the slopes on its far side.
- Lower ground is fetched until it's clear whether it's a small hollow. So a missing tile below a
  route, or beyond a ridge, can make a stretch UNKNOWN.
- A call to either server is tried up to three times. Once eight tiles in a row get no answer, or
  take 5 s or more to fail with anything but a 404, the rest are taken as missing without being asked
  for.

### Start zones
- A cell that's at or beside a missing height isn't a start zone.
- Inclines and angles are rounded to whole degrees before they're compared. An angle is taken in a
  straight line, even if higher ground hides the start zone from the route.
- The wider trace stops at `--reach`, if that's under 5 km. A gap that only it meets counts every
  region within `--reach`, even beyond 5 km.
- `Overhead` names the threat off the route that's rated highest today, even by an expired or damaged
  bulletin. A threat in two bands or two regions has the highest of their ratings. Ties go to the
  greatest angle, then the greatest height to the centimetre, the northmost and the westmost.
- `Overhead` measures its distance on the map from the stretch's nearest cell, even one with no
  height. That needn't be the cell that gives its angle.

### Changes and the summary
- Yesterday is 24 hours before the run. It's judged as of then, by its own regions and treelines, on
  today's terrain. `Start zones` and the two lines under it aren't compared.
- A problem has changed if it came to some ground or left it, unless both days list it in the same
  words. So moving a border or renaming a region isn't a change. On unseen ground, only the words
  are compared.
- A route's line says `can't tell` if a stretch is unknown on either day, unless yesterday is known
  and today's "treat as at least" is higher, which is `UP from`.
- The metres after `but UP on` are the total length of the stretches that say UP, for their rating or
  for a band.
- A route with no threat says `start zones UNKNOWN` if the route is UNKNOWN.
