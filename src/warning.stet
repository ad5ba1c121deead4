// What's left out of the report as a whole, and why.
import ./survey { Day }

pub type Warning =
  | no_bulletins(Day, reason: Text)
  | unreadable_region(Day, reason: Text)
  | skipped_polygons(names: List<Text>)
