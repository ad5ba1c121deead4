Approach report, Mon 1 Mar 2027 02:00 MST

Summary
  Wall Creek: 4 HIGH; UP from 3 CONSIDERABLE; no start zone found, which doesn't rule out a slide

Bulletin for Summit: alpine 4 HIGH, treeline 1 LOW, below treeline 1 LOW
  Issued Sun 28 Feb 2027 16:00 MST, valid until Mon 1 Mar 2027 16:00 MST

Bulletin for Valley: alpine 2 MODERATE, treeline 1 LOW, below treeline 1 LOW
  Issued Sun 28 Feb 2027 16:00 MST, valid until Mon 1 Mar 2027 16:00 MST

Wall Creek: 4 HIGH
  0 to 500 m: 2 MODERATE
    Rating is from slopes above the route in Valley: alpine W
    No listed problem matches this ground, which doesn't rule one out
    Start zones: none found, which doesn't rule out a slide
    Since yesterday: same rating and problems
  500 to 719 m: 4 HIGH
    Rating is from slopes above the route in Summit: alpine W
    Wind slab above the route in Summit: alpine W
    Start zones: none found, which doesn't rule out a slide
    Since yesterday: UP from 3 CONSIDERABLE
      Alpine above the route: UP from 3 CONSIDERABLE to 4 HIGH
      New: Wind slab above the route in Summit: alpine W
      No longer listed: Persistent slab above the route in Summit: alpine W

This report clears no route. It maps a regional forecast onto a coarse grid, and avalanches
can happen at any rating. Read the full bulletins, and judge the conditions in the field.
Slopes behind a closed hollow of more than about 1 square km aren't traced.
