// Fetches the regions of the two days that the report compares.
import ./atlas { Atlas }
import ./bulletin_server { BulletinServer }
import ./survey { Day }
import ./warning { Warning }

pub data Atlases { today: Atlas, yesterday: Atlas }

// Adds a warning for each day that it couldn't get in full.
pub fn fetch(
  bulletins: BulletinServer,
  now: Moment,
  day_before: Moment,
  edit warnings: List<Warning>,
) -> Atlases {
  Atlases {
    today: fetch_day(bulletins, :today, now, edit warnings),
    yesterday: fetch_day(bulletins, :yesterday, day_before, edit warnings),
  }
}

// If the server fails, the atlas has no regions, so all ground is unknown by it.
fn fetch_day(
  bulletins: BulletinServer,
  day: Day,
  at: Moment,
  edit warnings: List<Warning>,
) -> Atlas {
  // **A region that can't be read is noted, and takes none of the others with it.**
  claim every BulletinServer.atlas_at(_, _) returned given {
    identical(result.areas, given.areas) and result.unreadable_region == given.unreadable_region
  }

  fetched = bulletins.atlas_at(at) catch e {
    warnings.push(:no_bulletins(day, e.reason))
    return Atlas.new([], unreadable_region: none)
  }

  if fetched.unreadable_region is some(reason) { warnings.push(:unreadable_region(day, reason)) }
  fetched
}
