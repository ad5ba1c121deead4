# Reviews

Cases 2 to 6, and 10, have since been mended. README.md says what the program does in them now.

## 2027-01-09, at 1a390fc: no bug found

### What was tried
All of it ran the built program against made-up servers.
- **A separate model** of the trace, hollows, start zones, ratings, problems and summary agreed with
  it on 800 one-stretch routes, over 200 random landscapes with two regions redrawn overnight. With
  holes punched in the terrain and the routes reversed, each summary line was either unchanged, or
  UNKNOWN and no lower.
- **Routes files:** cut short, doubled, nested, with a byte order mark, in Latin-1, through a link and
  a pipe, with hostile names, with 200,000 points, of 0 m and 100 km, and at the map's edges.
- **Bulletins:** dated in years 1 and 9999, expiring during the run, absent and damaged. Regions that
  are listed twice, lie inside another, or have 300,000 corners.
- **Servers** that hang, fail slowly, fail and recover, redirect, compress or cut an answer short.
  Nothing took over 40 s, and each failure that lasted was shown as UNKNOWN.

### For the owner to decide
These follow README.md or NOTES.md, so they aren't bugs, but each could mislead a guide. The cells,
the heights F, Front, Foot, North, South and Traverse are those of the summary ticket's cases.

1. **A lake 10 cm below its outlet turns HIGH into LOW.** Take F, but 1,519.9 m for 21 ≤ x ≤ 40 and
   |y| ≤ 60. Foot reads `1 LOW; same highest rating; no start zone found…`, and the exit code is 0.
   With the lake at 1,520 m, it's `4 HIGH`, and threatened all the way. The only warning is the
   report's last line, which is always there, and is far from the summary. Should a stretch that
   has such a hollow behind it say so?
2. **The summary can hide a large rise.** If North goes from low to high, and South from extreme to
   low, Traverse reads `4 HIGH; down from 5 EXTREME`, though its last 437 m are `UP from 1 LOW`. If
   Front goes from high, low, low with no problems to all high with a wind slab, Foot reads `same
   highest rating`. The ticket asks for both. Should the line add that some of the route is up?
3. **One unknown stretch yesterday hides a known rise.** Yesterday both regions were low, and South's
   bulletin had expired. Today North is extreme. Traverse reads `5 EXTREME; can't tell (yesterday:
   UNKNOWN)`, though its last 437 m are `UP from 1 LOW`. Missing terrain makes both days unknown, so
   a route with any never says UP in the summary. This bears on the open question in NOTES.md.
4. **Missing terrain shrinks the threatened metres,** as that question says. A route from (10, 10) to
   (10, 250) has `start zones threaten 5,752 of 5,752 m`. If tiles 14/2932/5472 to 5474 give 404,
   it has `1,500 of 5,752 m`, so it looks mostly clear. Its label is UNKNOWN, but the number isn't
   marked. Should it say "at least"?
5. **A route can be left out without a word.** Beside Foot, put a loop that's drawn as a Polygon, a
   bare LineString, or a whole FeatureCollection of routes. Only Foot is reported, and the exit code
   is 0. Should the report say how many features it skipped?
6. **One bad region blanks the day.** If a region that no route touches has a null geometry, every
   route is plain `UNKNOWN`, with no "treat as at least", though Front's HIGH could be read. A
   treeline written as `1900.0` does the same. There is a warning.

Two more gaps behave as the owner has already settled. A treeline that's redrawn past a route can
read `same rating and problems`, and a HIGH region beyond `--reach` leaves a plain `UNKNOWN`.

## 2027-01-09, a second review, at b7d2921: no bug found

### What was tried
It looked where the first didn't, again with the built program and made-up servers.
- **Long routes, several to a file.** On eroded mountains with noise and holes, and three regions
  redrawn overnight, 360 routes each read the same alone, together, in the opposite order, moved
  across tile edges, and mirrored east to west. One that was known at two reaches read the same at
  both.
- **Which stretch crosses which cell,** and each route's length, agreed with separate geometry on
  150 winding routes, with 734 stretches.
- **Slow ground:** 5 km up a creek bed or along a lake, a river that's all holes, moraines and rough
  plains. Nothing took over 11 s.
- **Working servers of other kinds:** HTTPS, HTTP/1.0 with no length, chunked, one call at a time,
  dropping kept connections, and rate-limited. Addresses with a path or a key, which isn't printed.
- **Other input:** 16 values of `TZ`, 15 ways to write an expiry, odd numbers in tiles, control
  characters in regions' and problems' names, wrong arguments, and a full disk.

### For the owner to decide
These go on from the list above, with the same cells, F, Front and Foot. In 7 to 10, the exit code
is 0, and nothing marks the answer as doubtful.

7. **A route 120 m from the foot of a 1,000 m HIGH face can read LOW.** Take F, but
   1540 + min(40 − x, x) / 100 for x < 40, so the flats rise 1 cm a cell away from the face. From
   (35, 15) to (35, 10), Foot is 5 cm above the foot of the face, and reads `1 LOW; same highest
   rating; no start zone found…`. On plain F, it's `4 HIGH`, with a start zone 35° overhead. This is
   the rule of four cells, and it would apply to any trail on the far bank of a creek. Should a start
   zone that's so steeply overhead count, even if the last of the way is slightly uphill?
8. **A region that drops out of the answer reads as an improvement.** Front is low in every band on
   both days. Yesterday, Back also covered x ≥ 60, with high, considerable and low, and a Wind slab.
   If today's answer leaves Back out, Foot reads `1 LOW; down from 4 HIGH`, and the slab is `No
   longer listed`. If Back is there with a null bulletin, Foot is UNKNOWN. It takes overlapping
   regions, and the program can't tell it from a redrawing. Should the report name a region that's
   gone?
9. **A tile that's filled with −1, −99 or 255 passes for ground.** With 14/2933/5471 filled so, Foot
   goes from `4 HIGH` and threatened all the way to `3 CONSIDERABLE; same highest rating; no start
   zone found…`. That's the harm that was mended for zeros. Should any height that's too low for the
   school's mountains be a hole?
10. **A mistyped expiry keeps an old bulletin in force.** One that's low in every band, issued on
    2026-12-01 and expiring on 2027-12-02, still gave `1 LOW; same highest rating` 39 days later.
    Only its `Issued` line shows its age. Should one that's more than a few days old get a warning?
11. **Two more things blank the day, as in 6, and neither document names them.** One is a key that's
    written twice, even `"kind": "Wind slab"` inside one problem. The other is an answer of over
    16 MiB, such as one with 420,000 corners. Foot is then plain `UNKNOWN`, with a warning, and
    without Front's HIGH. The first is close to breaking rule 7 in NOTES.md. It isn't counted as a
    bug, since it's fair to refuse JSON that could be read in two ways.
12. **README.md's "64 rows of 64 heights" means one flat list of 4,096.** An adapter that sends 64
    lists has every tile refused, with `"heights[0]": must be a number`.
