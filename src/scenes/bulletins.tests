// Bulletins that are out of date, unrated, absent or damaged.
import random
import server/scenarios { Peers, run_command, set_peer, wait }
import ./geojson { bulletin, problem, region, scale, wind_slab, with_member }
import ./reading { headlines, sections, stretch_lines, summary }
import ./servers { Servers, publish }
import ./stages { front, summit, valley, wall_today, wall_yesterday, with_front, with_wall }

with scenarios, Peers = Servers()

// ## Expiry

test "an expired bulletin is unknown, and lowers nothing" {
  with_wall(() => {
    publish(wall_today(summit_lasts: 1h), wall_yesterday())
    run = run_command("routes")
    expect run.exit_code == 1
      and headlines(run) == [
        "Wall Creek: UNKNOWN, treat as at least 4 HIGH",
        "0 to 500 m: 2 MODERATE",
        "500 to 719 m: UNKNOWN, treat as at least 4 HIGH",
      ]
    expect run.stdout.contains("Bulletin for Summit: UNKNOWN\n")
    expect run.stdout.contains("Unknown: the bulletin for Summit has expired")
    expect run.stdout.contains("Since yesterday: can't tell (yesterday: 3 CONSIDERABLE)\n")
    expect run.stdout.contains("Perhaps still there: Persistent slab")
  })
}

test "a bulletin that expires while the tiles are fetched is unknown" {
  with_wall(() => {
    wait(14h - 5s)
    set_peer("terrain", :slow(4s))
    run = run_command("routes")
    expect run.exit_code == 1
      and run.stdout.contains("Unknown: the bulletin for Valley has expired")
  })
}

const mistyped_period = 24h * 366  // The expiry is a year late.

test "a bulletin with a mistyped expiry is in force after 71 hours, but not after 73" {
  with_front(() => {
    publish(
      [region("Front", bulletin(Clock.now(), age: 73h, lasts: mistyped_period))],
      [front(Clock.now() - 24h)],
    )
    late = run_command("routes")
    expect late.exit_code == 1
      and stretch_lines(late)[..2] == [
        "0 to 120 m: UNKNOWN, treat as at least 4 HIGH",
        "  Unknown: the bulletin for Front has expired, so what's shown from it is old",
      ]
    expect late.stdout.contains("\nBulletin for Front: UNKNOWN\n")
    expect late.stdout.contains(", valid until Mon 1 Mar 2027 01:00 MST\n")

    publish(
      [region("Front", bulletin(Clock.now(), age: 71h, lasts: mistyped_period))],
      [front(Clock.now() - 24h)],
    )
    early = run_command("routes")
    expect early.exit_code == 0 and early.stdout.contains("\nFoot: 4 HIGH\n")
    expect early.stdout.contains(", valid until Mon 1 Mar 2027 03:00 MST\n")
  })
}

test "yesterday's bulletin is judged by its age yesterday" {
  with_front(() => {
    (age, change) = each(
      (71h, "same highest rating"),
      (73h, "can't tell (yesterday: UNKNOWN, treat as at least 4 HIGH)"),
    )
    publish(
      [front(Clock.now())],
      [region("Front", bulletin(Clock.now() - 24h, age: age, lasts: mistyped_period))],
    )
    run = run_command("routes")
    expect run.exit_code == 0 and summary(run)[0].starts_with("Foot: 4 HIGH; {change}; ")
  })
}

test "a bulletin that's dated in the future is unknown, and lowers nothing" {
  with_front(() => {
    publish([region("Front", bulletin(Clock.now(), age: -3h))], [front(Clock.now() - 24h)])
    run = run_command("routes")
    expect run.exit_code == 1
      and stretch_lines(run)[..2] == [
        "0 to 120 m: UNKNOWN, treat as at least 4 HIGH",
        "  Unknown: the bulletin for Front is dated in the future",
      ]
    expect sections(run, "Bulletin for").flat_map(section => section.lines()) == [
      "Bulletin for Front: UNKNOWN",
      "  Issued Mon 1 Mar 2027 05:00 MST, valid until Tue 2 Mar 2027 05:00 MST",
    ]
  })
}

// ## Bulletins that leave something out, or are damaged

test "an unrated band is unknown, and so is a region with no bulletin" {
  with_wall(() => {
    issue = bulletin(Clock.now(), ["early_season", "low", "low"], [])
    regions = [valley(issue), summit("null")]
    publish(regions, regions)
    run = run_command("routes")
    expect run.exit_code == 1 and run.stderr == ""
    expect headlines(run).all(line => line.ends_with(": UNKNOWN"))
    expect run.stdout.contains(
      "Bulletin for Valley: alpine UNKNOWN, treeline 1 LOW, below treeline 1 LOW\n"
    )
    expect run.stdout.contains("Bulletin for Summit: UNKNOWN\n")
  })
}

test "a damaged bulletin is unknown, and leaves the other region's alone" {
  with_wall(() => {
    regions = wall_today().map(one => one.replace(`["e"]`, `["east"]`))
    publish(regions, regions)
    run = run_command("routes")
    expect run.exit_code == 1
      and headlines(run) == [
        "Wall Creek: UNKNOWN, treat as at least 4 HIGH",
        "0 to 500 m: UNKNOWN, treat as at least 2 MODERATE",
        "500 to 719 m: UNKNOWN, treat as at least 4 HIGH",
      ]
    expect run.stdout.contains("Bulletin for Valley: UNKNOWN\n")
    expect run.stderr.contains("can't read the bulletin for Valley")
  })
}

test "an unreadable problem or time doesn't throw away a HIGH rating" {
  with_front(:ridge, () => {
    now = Clock.now()
    issue = each(
      bulletin(now, problems: [problem("Glide slab", ["alpine"], ["lee"]), wind_slab]),
      with_member(bulletin(now), "expires", `"tomorrow"`),
    )
    publish([region("Front", issue)], [front(now - 24h)])
    run = run_command("routes")
    expect stretch_lines(run) == [
      "0 to 120 m: UNKNOWN, treat as at least 4 HIGH",
      "  Unknown: the bulletin for Front can't be read in full",
      "  Rating is from slopes above the route in Front: alpine W (no clear aspect)",
      "  Wind slab above the route in Front: alpine W (no clear aspect)",
      "  Start zones: UNKNOWN, treat as at least 4 HIGH",
      "  Since yesterday: can't tell (yesterday: 4 HIGH)",
    ]
    expect run.exit_code == 1 and run.stdout.contains("\nBulletin for Front: UNKNOWN\n\n")
  })
}

test "a key that's written twice loses all of that day's bulletins" {
  with_front(() => {
    kind = `"kind":"Wind slab",`
    publish([front(Clock.now()).replace(kind, kind + kind)], [front(Clock.now() - 24h)])
    run = run_command("routes")
    expect run.stdout.lines()[1..5] == [
      "Warning: today's bulletins couldn't be fetched (unreadable: has a duplicate key in an object)",
      "",
      "Summary",
      "  Foot: UNKNOWN; can't tell (yesterday: 4 HIGH); start zones threaten 120 of 120 m",
    ]
    expect run.exit_code == 1 and not run.stdout.contains("Bulletin for")
  })
}

// Spoils a time, the list of problems, or a problem that it adds to the list. Returns the bulletin,
// and the problems that can still be read.
fn drawn_damage(
  edit rng: random.Rng,
  at: Moment,
  ratings: [Str; 3],
  problems: [Text],
) -> (Text, List<Text>) {
  junk: [Str?] = [none, "null", "7", `""`, "true", `{"n": 1}`]
  value = junk[rng.below(junk.size)]
  part = ["issued", "expires", "problems", "kind", "bands", "aspects", "item"][rng.below(7)]
  if ["issued", "expires", "problems"].has(part) {
    issue = with_member(bulletin(at, ratings, problems), part, value)
    return (issue, if part == "problems" { [] } else { copy problems })
  }

  var listed = copy problems
  spoiled = if part == "item" {
    "{value else "[]"}"
  } else {
    with_member(problem("Glide slab", ["treeline"], ["w"]), part, value)
  }

  listed.insert(rng.below(listed.size + 1), spoiled)
  (bulletin(at, ratings, listed), copy problems)
}

test "what can be read of a damaged bulletin counts as an expired one does, on either day" (
  seed: u64,
) {
  var rng = random.new(seed)
  ratings = [scale[rng.below(6)], scale[rng.below(6)], scale[rng.below(6)]]
  problems =
    [wind_slab, problem("Wet loose", ["below_treeline"], ["w"])].filter(_ => rng.below(4) > 0)
  is_today = each(true, false)
  with_front(:ridge, () => {
    (now, then) = (Clock.now(), Clock.now() - 24h)
    at = if is_today { now } else { then }

    // It may have expired too, which is then no reason for a second doubt.
    (damaged, readable) = drawn_damage(edit rng, at - 24h * rng.below(2), ratings, problems)
    runs = [damaged, bulletin(at - 24h, ratings, readable)].map(issue => {
      if is_today {
        publish([region("Front", issue)], [front(then)])
      } else {
        publish([front(now)], [region("Front", issue)])
      }

      run_command("routes")
    })

    expect runs[0].exit_code == if is_today { 1 } else { 0 }
    expect runs[0].stdout.contains("\nBulletin for Front: UNKNOWN\n\n") == is_today
    expect stretch_lines(runs[0]) == stretch_lines(runs[1]).map(line => {
      line.replace("has expired, so what's shown from it is old", "can't be read in full")
    })
  })
}
