// What an avalanche bulletin says about one region.

// The North American danger scale.
pub table Danger | level: Int | title: Str {
  low            | 1          | "LOW"
  moderate       | 2          | "MODERATE"
  considerable   | 3          | "CONSIDERABLE"
  high           | 4          | "HIGH"
  extreme        | 5          | "EXTREME"
}

pub table Band   | title: Str       | heading: Str {
  alpine         | "alpine"         | "Alpine"
  treeline       | "treeline"       | "Treeline"
  below_treeline | "below treeline" | "Below treeline"
}

// The direction that a slope faces, clockwise from north.
pub type Aspect = n | ne | e | se | s | sw | w | nw

// The heights, in metres, between which a region's treeline band lies.
pub data Treeline { bottom: Int, top: Int } where bottom <= top, "its bottom is above its top"

// A height that's exactly on a boundary is in both bands, so the higher rating applies to it.
pub fn Treeline.has_in_band(self, height_cm: Int, band: Band) -> Bool {
  match band {
    :alpine => height_cm.floor_div(100) >= @top
    :treeline => height_cm.floor_div(100) >= @bottom and height_cm.ceil_div(100) <= @top
    :below_treeline => height_cm.ceil_div(100) <= @bottom
  }
}

pub proof fn bands_follow_the_treeline(treeline: Treeline, height_cm: Int) {
  claim treeline.has_in_band(height_cm, :alpine) == (height_cm >= treeline.top * 100)
  claim treeline.has_in_band(height_cm, :treeline)
    == (treeline.bottom * 100 <= height_cm <= treeline.top * 100)
  claim treeline.has_in_band(height_cm, :below_treeline) == (height_cm <= treeline.bottom * 100)

  // No height escapes the bulletin by falling between two bands.
  claim Band.all.any(band => treeline.has_in_band(height_cm, band))
}

pub data Problem { kind: Text, bands: List<Band>, aspects: List<Aspect> }

// A problem is only ruled out by naming other bands, or other aspects. So one that names none isn't
// limited to any, and nor is it ruled out by an aspect of none, for ground that's level or unseen.
pub spec fn is_ruled_out(problem: Problem, band: Band, aspect: Aspect?) -> Bool {
  (problem.bands.size > 0 and not problem.bands.has(band))
    or (problem.aspects.size > 0 and aspect is some(facing) and not problem.aspects.has(facing))
}

pub fn Problem.touches(self, band: Band, aspect: Aspect?) -> Bool {
  claim result == not is_ruled_out(self, band, aspect)

  is_in_band = @bands.is_empty() or @bands.has(band)
  facing = aspect else return is_in_band
  is_in_band and (@aspects.is_empty() or @aspects.has(facing))
}

// Forecasters may leave a band unrated, as they do early in the season.
pub data Ratings { alpine: Danger?, treeline: Danger?, below_treeline: Danger? }

pub fn Ratings.of(self, band: Band) -> Danger? {
  match band {
    :alpine => @alpine
    :treeline => @treeline
    :below_treeline => @below_treeline
  }
}

// A mistyped expiry would otherwise keep an old bulletin in force.
const longest_period = 72h

pub type Period { pub readonly issued: Moment, pub readonly expires: Moment }
  // **No bulletin lasts for more than 72 hours,** whatever it says.
  claim @expires - @issued <= 72h

pub fn Period.new(issued: Moment, expires: Moment) -> Period {
  // It ends when it says, unless that's too late.
  claim result.issued == issued and result.expires <= expires
  claim result.expires == expires or result.expires - issued == 72h

  Period { issued, expires: min(expires, issued + longest_period) }
}

// A bulletin that couldn't be read in full has no period, so it's never in force. It keeps the
// ratings and problems that could be read.
pub data Bulletin { period: Period?, ratings: Ratings, problems: List<Problem> }

pub fn Period.has(self, now: Moment) -> Bool { @issued <= now < @expires }

pub data Region { name: Text, treeline: Treeline, bulletin: Bulletin? }
