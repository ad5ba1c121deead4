// Sorts the ground that bears on a stretch into the classes that bulletins speak of.
import ./bulletin { Aspect, Band, Region, Treeline }

pub table Place | title: Str {
  on_route      | "on the route"
  above         | "above the route"
  unseen        | "perhaps on unseen ground"
}

// One cell that counts toward a stretch: the stretch crosses it, it drains toward the stretch, or
// it's a threat. If it has no height, it couldn't be seen, and counts in case it's one of those.
pub data Ground { is_on_route: Bool, height_cm: Int?, aspect: Aspect? }

pub fn Ground.place(self) -> Place {
  claim (result is :unseen) == (@height_cm is none)

  if @height_cm is none { :unseen } else if @is_on_route { :on_route } else { :above }
}

// A class of ground. `region` is a position in its survey's regions.
pub data Slope { place: Place, region: Size, band: Band, aspect: Aspect? }

// The classes that ground belongs to in one region.
pub fn Ground.classes(self, region: Size, treeline: Treeline) -> List<Slope> {
  claim every slope: Slope {
    result.has(slope) == (slope.region == region and is_of_class(self, treeline, slope))
  }

  var found = List<Slope>()
  for band in Band.all {
    if @height_cm is some(height) and not treeline.has_in_band(height, band) { continue }
    found.push(Slope { place: @place(), region, band, aspect: @aspect })
  }

  found
}

// Unseen ground belongs to every band, so that losing terrain can't lower a rating.
pub spec fn is_of_class(ground: Ground, treeline: Treeline, slope: Slope) -> Bool {
  slope.place == ground.place() and slope.aspect == ground.aspect and match ground.height_cm {
    some(height) => treeline.has_in_band(height, slope.band)
    none => true
  }
}

// Whether this ground, which lies in the regions at `covering`, belongs to this class.
spec fn belongs(ground: Ground, covering: [Size], regions: [Region], slope: Slope) -> Bool {
  covering.has(slope.region)
    and regions.get(slope.region) is some(region)
    and is_of_class(ground, region.treeline, slope)
}

pub type Day = yesterday | today

// Some ground that was seen, and its classes by each day's regions, which may have been redrawn.
pub data Patch { yesterday: List<Slope>, today: List<Slope> }

pub fn Patch.is_in(self, slope: Slope, day: Day) -> Bool {
  claim result == (if day is :today { @today.has(slope) } else { @yesterday.has(slope) })

  match day {
    :yesterday => @yesterday.has(slope)
    :today => @today.has(slope)
  }
}

// The ground that bears on one stretch, by one day's regions.
pub type Survey {
  pub readonly regions: List<Region>,
  pub readonly unreadable_region: Text?,  // Why one was left out, which may cover this ground.
  pub readonly slopes: Set<Slope> = Set(),
  pub readonly is_partly_uncovered: Bool = false,
}
  claim every slope in @slopes { slope.region < @regions.size }

pub fn Survey.new(take regions: List<Region>, take unreadable_region: Text?) -> Survey {
  Survey { regions, unreadable_region }
}

// Whether some of the ground couldn't be seen, or is in no region.
pub spec fn Survey.has_blind_spot(self) -> Bool {
  @is_partly_uncovered or any slope in @slopes { slope.place == :unseen }
}

pub fn Survey.add(edit self, ground: Ground, covering: [Size]) {
  // **Its own region and height.** The ground adds just the classes that it belongs to, whatever
  // else is in the survey, and takes none away.
  claim every slope: Slope {
    @slopes.has(slope) == ((old @slopes).has(slope) or belongs(ground, covering, @regions, slope))
  }

  claim @is_partly_uncovered == (old @is_partly_uncovered or covering.is_empty())
  claim @regions == old @regions
  claim if ground.height_cm is none { @has_blind_spot() } by {
    prove if covering.first() is some(region) {
      @slopes.has(Slope { place: :unseen, region, band: :alpine, aspect: ground.aspect })
    }
  }

  if covering.is_empty() { @is_partly_uncovered = true }
  for region in covering {
    @slopes.extend(ground.classes(region, @regions[region].treeline))
  }
}
