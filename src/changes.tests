import ./bulletin { Band, Danger }

fn slab(band: Band, region: Size = 0) -> Touch {
  Touch { kind: "Wind slab", slope: Slope { place: :above, region, band, aspect: :n } }
}

fn outlook(highest: Danger, take touches: List<Touch>, is_unknown: Bool = false) -> Outlook {
  Outlook { rated: Rating { highest, is_unknown }, touches }
}

test "a problem that spreads to another band is new there" {
  narrow = outlook(:moderate, [slab(:alpine)])
  wide = outlook(:high, [slab(:alpine), slab(:treeline)])
  expect compare(narrow, wide) == Change { trend: :up, new: [slab(:treeline)] }
  expect compare(wide, narrow) == Change { trend: :down, gone: [slab(:treeline)] }
}

test "redrawing the regions changes nothing" {
  expect compare(outlook(:high, [slab(:alpine)]), outlook(:high, [slab(:alpine, 3)]))
    == Change { trend: :same }
}

test "nothing has come, gone or improved on a day that's unknown" {
  known = outlook(:high, [slab(:alpine)])
  unknown = outlook(:low, [], is_unknown: true)
  expect compare(known, unknown) == Change { trend: :unknown, perhaps_still: [slab(:alpine)] }
  expect compare(unknown, known) == Change { trend: :unknown, perhaps_new: [slab(:alpine)] }
}
