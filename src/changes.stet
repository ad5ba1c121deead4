// Compares a stretch with the same ground under yesterday's bulletins.
import ./rating { Rating, Touch, level }
import ./survey { Slope }

pub type Trend = up | same | down | unknown

pub fn trend(yesterday: Rating, today: Rating) -> Trend {
  // **Not knowing is never an improvement,** and never passes for no change.
  claim (result is :unknown) == (yesterday.is_unknown or today.is_unknown)
  claim if result is :down { level(today.highest) < level(yesterday.highest) }
  claim if result is :same { today.highest == yesterday.highest }
  claim if result is :up { level(today.highest) > level(yesterday.highest) }

  if yesterday.is_unknown or today.is_unknown { return :unknown }
  if today.highest == yesterday.highest { return :same }
  if level(today.highest) > level(yesterday.highest) { :up } else { :down }
}

// Regions are redrawn from day to day, so a problem that has only changed region is the same one.
fn is_alike(a: Touch, b: Touch) -> Bool {
  a.kind == b.kind
    and a.slope.place == b.slope.place
    and a.slope.band == b.slope.band
    and a.slope.aspect == b.slope.aspect
}

fn only_in(these: [Touch], others: [Touch]) -> List<Touch> {
  these.filter(touch => not others.any(other => is_alike(touch, other)))
}

// What one day's bulletins say of a stretch.
pub data Outlook { rated: Rating, touches: List<Touch> }

pub data Change {
  trend: Trend,
  new: List<Touch> = [],
  perhaps_new: List<Touch> = [],  // listed today, and unknown yesterday
  gone: List<Touch> = [],
  perhaps_still: List<Touch> = [],  // listed yesterday, and unknown today
}

spec fn lists(day: Outlook, touch: Touch) -> Bool {
  any other in day.touches {
    other == Touch { ..touch, slope: Slope { ..touch.slope, region: other.slope.region } }
  }
}

pub fn compare(yesterday: Outlook, today: Outlook) -> Change {
  claim result.trend == trend(yesterday.rated, today.rated)

  // **A problem is only called gone if today is fully known,** and doesn't have it.
  claim every touch in result.gone { not today.rated.is_unknown and not lists(today, touch) }

  // No problem comes or goes without a mention.
  claim every touch in yesterday.touches {
    lists(today, touch) or result.gone.has(touch) or result.perhaps_still.has(touch)
  }

  claim every touch in today.touches {
    lists(yesterday, touch) or result.new.has(touch) or result.perhaps_new.has(touch)
  }

  var change = Change { trend: trend(yesterday.rated, today.rated) }
  added = only_in(today.touches, yesterday.touches)
  if yesterday.rated.is_unknown { change.perhaps_new = added } else { change.new = added }
  dropped = only_in(yesterday.touches, today.touches)
  if today.rated.is_unknown { change.perhaps_still = dropped } else { change.gone = dropped }
  change
}
