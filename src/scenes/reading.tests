// Reads the parts of a printed report.
import server/scenarios { CommandResult }

// The report's sections that begin with these words. Blank lines set the sections apart.
pub fn sections(run: CommandResult, start: Str = "") -> List<Text> {
  run.stdout.split_text("\n\n").filter(part => part.starts_with(start)).map(part => "{part}")
}

// The lines under a section's heading, less their first indent.
fn body(section: Str) -> List<Text> {
  section.lines()[1..].map(line => "{line.strip_prefix("  ") else panic("it's indented")}")
}

// ## The summary

pub const no_start_zone = "no start zone found, which doesn't rule out a slide"

// The lines under `Summary`, which has to be the second section.
pub fn summary(run: CommandResult) -> List<Text> {
  section = sections(run)[1]
  expect section.starts_with("Summary\n")
  body(section)
}

// The last part of the first route's line.
pub fn summary_threats(run: CommandResult) -> Text {
  "{summary(run)[0].split_text("; ").last() else panic("it has three parts")}"
}

// ## The routes

// The lines that rate Wall Creek and its stretches.
pub fn headlines(run: CommandResult) -> List<Text> {
  run.stdout.lines()
    .filter(line => line.starts_with("Wall Creek") or line.contains(" m: "))
    .map(line => "{line.trim()}")
}

// The lines about Foot's one stretch.
pub fn stretch_lines(run: CommandResult) -> List<Text> { body(sections(run, "Foot: ")[0]) }

fn line_with(words: Str, lines: [Text]) -> Size {
  lines.find_where(line => line.contains(words)) else panic("it's always there")
}

// Foot's lines from `Start zones` up to `Since yesterday`.
pub fn zone_lines(run: CommandResult) -> List<Text> {
  lines = stretch_lines(run)
  copy lines[line_with("Start zones", lines)..line_with("Since yesterday", lines)]
}

// Foot's lines from `Since yesterday` on.
pub fn change_lines(run: CommandResult) -> List<Text> {
  lines = stretch_lines(run)
  copy lines[line_with("Since yesterday", lines)..]
}
