import ./bulletin { Band, Danger }

fn slab(band: Band, region: Size = 0) -> Touch {
  Touch { kind: "Wind slab", slope: Slope { place: :above, region, band, aspect: :n } }
}

fn outlook(highest: Danger, take touches: List<Touch>, is_unknown: Bool = false) -> Outlook {
  rated = Rating { highest, is_unknown }
  Outlook { day: :today, rated, bands: Map(), touches, region_names: ["East", "West"] }
}

fn compared(before: Outlook, today: Outlook, patches: [Patch] = []) -> Change {
  compare(Outlook { ..before, day: :yesterday }, today, patches)
}

test "a problem that spreads to another band is new there" {
  narrow = outlook(:moderate, [slab(:alpine)])
  wide = outlook(:high, [slab(:alpine), slab(:treeline)])
  expect compared(narrow, wide) == Change { trend: :up, new: [slab(:treeline)] }
  expect compared(wide, narrow) == Change { trend: :down, gone: [slab(:treeline)] }
}

test "redrawing the regions changes nothing, even if the ground is now in another band" {
  (was, now) = (slab(:alpine), slab(each(:alpine, :treeline), 1))
  bowl = Patch { yesterday: [was.slope], today: [now.slope] }
  expect compared(outlook(:high, [was]), outlook(:high, [now]), [bowl]) == Change { trend: :same }
}

test "nothing has come, gone or improved on a day that's unknown" {
  known = outlook(:high, [slab(:alpine)])
  unknown = outlook(:low, [], is_unknown: true)
  expect compared(known, unknown) == Change { trend: :unknown, perhaps_still: [slab(:alpine)] }
  expect compared(unknown, known) == Change { trend: :unknown, perhaps_new: [slab(:alpine)] }
}
