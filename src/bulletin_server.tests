const sample = """
  \{"type": "FeatureCollection", "features": [\{
    "type": "Feature",
    "geometry": \{"type": "Polygon", "coordinates": [[[-116, 51], [-115, 51], [-115, 52], [-116, 51]]]\},
    "properties": \{
      "name": "Front Ranges",
      "treeline": \{"bottom": 1900, "top": 2300\},
      "bulletin": \{
        "issued": "1970-01-01T16:00:00-07:00",
        "expires": "1970-01-02T23:00:00Z",
        "ratings": \{"alpine": "high", "treeline": "moderate", "below_treeline": "early_season"\},
        "problems": [\{"kind": "Wind slab", "bands": ["alpine"], "aspects": ["n", "ne"]\}]
      \}
    \}
  \}]\}
  """

fn fetched(take replies: List<web.SendResult>) -> Atlas {
  with Http = web.FakeHttp { replies } {
    BulletinServer.new("https://bulletins.example").atlas_at(Moment.epoch())
  }
}

test "a region is read with its bulletin" {
  areas = fetched([web.reply(503), web.reply(503), web.reply(200, sample)]).areas
  expect areas.size == 1 and areas[0].outline[0][0].size == 4
  expect areas[0].region == Region {
    name: "Front Ranges",
    treeline: Treeline { bottom: 1900, top: 2300 },
    bulletin: Bulletin {
      period: Period(Moment.epoch() + 23h, Moment.epoch() + 47h),
      ratings: Ratings { alpine: :high, treeline: :moderate, below_treeline: none },
      problems: [Problem { kind: "Wind slab", bands: [:alpine], aspects: [:n, :ne] }],
    },
  }
}

test "a bulletin that's only partly understood keeps its ratings, and is never in force" {
  word = each(`"ne"`, `"expires"`, `"problems"`, `"aspects"`)
  areas = fetched([web.reply(200, sample.replace(word, `"other"`))]).areas
  slab = Problem { kind: "Wind slab", bands: [:alpine], aspects: [:n, :ne] }
  expect areas.size == 1
    and areas[0].region.bulletin == Bulletin {
      period: none,
      ratings: Ratings { alpine: :high, treeline: :moderate, below_treeline: none },
      problems: if word == `"expires"` { [slab] } else { [] },
    }
}

test "a bulletin that's absent, or isn't an object, isn't used" {
  member = each("", `"bulletin": ` + each("null", "[]", `"high"`, "4") + ",")
  areas = fetched([web.reply(200, sample.replace(`"bulletin"`, member + `"other"`))]).areas
  expect areas.size == 1 and areas[0].region.bulletin is none
}

test "an answer that isn't a list of regions is unavailable" {
  body = each("<html>", "[]", `{}`, `{"features": null}`, `{"features": {}}`)
  expect fetched([web.reply(200, body)]) fails Unavailable { .. }
}

test "a region that can't be placed is left out, with its reason" {
  (body, part) = each(
    (sample.replace("Polygon", "Point"), "features[0].geometry.type"),
    (sample.replace("2300", "1899"), "features[0].properties.treeline.top"),
  )
  answer = fetched([web.reply(200, body)])
  expect answer.areas.is_empty()
    and answer.unreadable_region is some(reason)
    and reason.contains(part)
}

test "an error is unavailable" {
  expect fetched([web.reply(404, sample)]) fails Unavailable { reason: "status 404" }
}

test "a region can be in several pieces" {
  pieces = sample
    .replace("Polygon", "MultiPolygon")
    .replace("[[[", "[[[[0, 0], [1, 0], [1, 1], [0, 0]]], [[[")
    .replace("[-116, 51]]]", "[-116, 51]]]]")
  expect fetched([web.reply(200, pieces)]).areas[0].outline.map(polygon => polygon[0][0].latitude)
    == [0.0, 51.0]
}
