# Reviews

## 2027-01-09, at 1a390fc: no bug found

### What was tried
All of it ran the built program against made-up servers.
- **A separate model** of the trace, hollows, start zones, ratings, problems and summary agreed with
  it on 800 one-stretch routes, over 200 random landscapes with two regions redrawn overnight. With
  holes punched in the terrain and the routes reversed, each summary line was either unchanged, or
  UNKNOWN and no lower.
- **Routes files:** cut short, doubled, nested, with a byte order mark, in Latin-1, through a link and
  a pipe, with hostile names, with 200,000 points, of 0 m and 100 km, and at the map's edges.
- **Bulletins:** dated in years 1 and 9999, expiring during the run, absent and damaged. Regions that
  are listed twice, lie inside another, or have 300,000 corners.
- **Servers** that hang, fail slowly, fail and recover, redirect, compress or cut an answer short.
  Nothing took over 40 s, and each failure that lasted was shown as UNKNOWN.

### For the owner to decide
These follow README.md or NOTES.md, so they aren't bugs, but each could mislead a guide. The cells,
the heights F, Front, Foot, North, South and Traverse are those of the summary ticket's cases.

1. **A lake 10 cm below its outlet turns HIGH into LOW.** Take F, but 1,519.9 m for 21 ≤ x ≤ 40 and
   |y| ≤ 60. Foot reads `1 LOW; same highest rating; no start zone found…`, and the exit code is 0.
   With the lake at 1,520 m, it's `4 HIGH`, and threatened all the way. The only warning is the
   report's last line, which is always there, and is far from the summary. Should a stretch that
   has such a hollow behind it say so?
2. **The summary can hide a large rise.** If North goes from low to high, and South from extreme to
   low, Traverse reads `4 HIGH; down from 5 EXTREME`, though its last 437 m are `UP from 1 LOW`. If
   Front goes from high, low, low with no problems to all high with a wind slab, Foot reads `same
   highest rating`. The ticket asks for both. Should the line add that some of the route is up?
3. **One unknown stretch yesterday hides a known rise.** Yesterday both regions were low, and South's
   bulletin had expired. Today North is extreme. Traverse reads `5 EXTREME; can't tell (yesterday:
   UNKNOWN)`, though its last 437 m are `UP from 1 LOW`. Missing terrain makes both days unknown, so
   a route with any never says UP in the summary. This bears on the open question in NOTES.md.
4. **Missing terrain shrinks the threatened metres,** as that question says. A route from (10, 10) to
   (10, 250) has `start zones threaten 5,752 of 5,752 m`. If tiles 14/2932/5472 to 5474 give 404,
   it has `1,500 of 5,752 m`, so it looks mostly clear. Its label is UNKNOWN, but the number isn't
   marked. Should it say "at least"?
5. **A route can be left out without a word.** Beside Foot, put a loop that's drawn as a Polygon, a
   bare LineString, or a whole FeatureCollection of routes. Only Foot is reported, and the exit code
   is 0. Should the report say how many features it skipped?
6. **One bad region blanks the day.** If a region that no route touches has a null geometry, every
   route is plain `UNKNOWN`, with no "treat as at least", though Front's HIGH could be read. A
   treeline written as `1900.0` does the same. There is a warning.

Two more gaps behave as the owner has already settled. A treeline that's redrawn past a route can
read `same rating and problems`, and a HIGH region beyond `--reach` leaves a plain `UNKNOWN`.
