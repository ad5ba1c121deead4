// Compares a stretch with the same ground under yesterday's bulletins.
import ./bulletin { Band, Danger }
import ./rating { BandRatings, Rating, Touch, level }
import ./survey { Day, Patch, Place, Slope }

pub type Trend = up | same | down | unknown

pub fn trend(yesterday: Rating, today: Rating) -> Trend {
  // **Not knowing is never an improvement,** and never passes for no change.
  claim (result is :unknown) == (yesterday.is_unknown or today.is_unknown)
  claim if result is :down { level(today.highest) < level(yesterday.highest) }
  claim if result is :same { today.highest == yesterday.highest }
  claim if result is :up { level(today.highest) > level(yesterday.highest) }

  if yesterday.is_unknown or today.is_unknown { return :unknown }
  if today.highest == yesterday.highest { return :same }
  if level(today.highest) > level(yesterday.highest) { :up } else { :down }
}

// As for a stretch, but one unknown stretch doesn't hide a rise on the rest of a route.
pub fn route_trend(yesterday: Rating, today: Rating) -> Trend {
  spec was = level(yesterday.highest)
  spec now = level(today.highest)
  claim (result is :up) == (not yesterday.is_unknown and now > was)
  claim (result is :same) == (not yesterday.is_unknown and not today.is_unknown and now == was)
  claim (result is :down) == (not yesterday.is_unknown and not today.is_unknown and now < was)

  if not yesterday.is_unknown and level(today.highest) > level(yesterday.highest) { return :up }
  trend(yesterday, today)
}

// What one day's bulletins say of a stretch.
pub data Outlook {
  day: Day,
  rated: Rating,
  bands: BandRatings,
  touches: List<Touch>,
  region_names: List<Text>,
}

pub data BandChange { place: Place, band: Band, was: Danger, now: Danger }

pub fn BandChange.is_rise(self) -> Bool { @now.level > @was.level }

pub data Change {
  trend: Trend,
  bands: List<BandChange> = [],
  new: List<Touch> = [],
  perhaps_new: List<Touch> = [],  // listed today, and unknown yesterday
  gone: List<Touch> = [],
  perhaps_still: List<Touch> = [],  // listed yesterday, and unknown today
}

pub fn Change.has_rise(self) -> Bool { @trend is :up or @bands.any(band => band.is_rise()) }

// Whether `other` lists this touch of `own`'s in the same words.
spec fn is_repeated(touch: Touch, own: Outlook, other: Outlook) -> Bool {
  any twin in other.touches {
    twin == Touch { ..touch, slope: Slope { ..touch.slope, region: twin.slope.region } }
      and other.region_names.get(twin.slope.region) == own.region_names.get(touch.slope.region)
  }
}

// Whether this touch's ground was seen, and `other` has that kind of problem on all of it.
spec fn is_redrawn(touch: Touch, own: Outlook, other: Outlook, patches: [Patch]) -> Bool {
  (any patch in patches { patch.is_in(touch.slope, own.day) }) and every patch in patches {
    if patch.is_in(touch.slope, own.day) {
      any twin in other.touches {
        twin.kind == touch.kind and patch.is_in(twin.slope, other.day)
      }
    }
  }
}

spec fn is_only_in(touch: Touch, own: Outlook, other: Outlook, patches: [Patch]) -> Bool {
  own.touches.has(touch)
    and not is_repeated(touch, own, other)
    and not is_redrawn(touch, own, other, patches)
}

// Regions are redrawn and renamed from day to day, so a problem is followed by the ground it's on.
fn only_in(own: Outlook, other: Outlook, patches: [Patch]) -> List<Touch> {
  claim every touch: Touch { result.has(touch) == is_only_in(touch, own, other, patches) }

  own.touches.filter(touch => {
    alike = other.touches.filter(twin => twin.kind == touch.kind)
    is_listed = alike.any(twin => {
      twin.slope == Slope { ..touch.slope, region: twin.slope.region }
        and other.region_names[twin.slope.region] == own.region_names[touch.slope.region]
    })

    ground = patches.filter(patch => patch.is_in(touch.slope, own.day))
    is_covered = ground.all(patch => alike.any(twin => patch.is_in(twin.slope, other.day)))
    not is_listed and (ground.is_empty() or not is_covered)
  })
}

spec fn is_band_change(change: BandChange, yesterday: BandRatings, today: BandRatings) -> Bool {
  yesterday.get((change.place, change.band)) == change.was
    and today.get((change.place, change.band)) == change.now
    and change.was != change.now
}

// A band that a place has on only one day is left out.
fn band_changes(yesterday: BandRatings, today: BandRatings) -> List<BandChange> {
  claim every change: BandChange {
    result.has(change) == is_band_change(change, yesterday, today)
  }

  Place.all.flat_map(place => Band.all.filter_map(band => {
    (was, now) = (try yesterday.get((place, band)), try today.get((place, band)))
    if was == now { none } else { BandChange { place, band, was, now } }
  }))
}

pub fn compare(yesterday: Outlook, today: Outlook, patches: [Patch]) -> Change {
  claim result.trend == trend(yesterday.rated, today.rated)

  // **Each band whose highest rating changed is among the changes,** if both days are known.
  claim every band: BandChange {
    result.bands.has(band)
      == (result.trend != :unknown and is_band_change(band, yesterday.bands, today.bands))
  }

  // **Each problem that came or went is among the changes,** and nothing else is. It's only called
  // gone if today is fully known, and only called new if yesterday is.
  claim every touch: Touch {
    result.gone.has(touch)
        == (is_only_in(touch, yesterday, today, patches) and not today.rated.is_unknown)
      and result.perhaps_still.has(touch)
        == (is_only_in(touch, yesterday, today, patches) and today.rated.is_unknown)
  }

  claim every touch: Touch {
    result.new.has(touch)
        == (is_only_in(touch, today, yesterday, patches) and not yesterday.rated.is_unknown)
      and result.perhaps_new.has(touch)
        == (is_only_in(touch, today, yesterday, patches) and yesterday.rated.is_unknown)
  }

  var change = Change { trend: trend(yesterday.rated, today.rated) }
  if change.trend != :unknown { change.bands = band_changes(yesterday.bands, today.bands) }
  added = only_in(today, yesterday, patches)
  if yesterday.rated.is_unknown { change.perhaps_new = added } else { change.new = added }
  dropped = only_in(yesterday, today, patches)
  if today.rated.is_unknown { change.perhaps_still = dropped } else { change.gone = dropped }
  change
}
