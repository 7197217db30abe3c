// Makes reports, and reads them back.
import ./replay { Replay }
import ./report

// Returns the rows of one section of a report, each as its words.
pub fn section_of(printed: Str, title: Str) -> List<List<Text>> {
  lines = printed.lines()
  if lines.has("{title}: none") { return [] }
  start = (lines.find("{title}:") else panic("the report has every section")) + 2
  size = lines[start..].find("") else lines.size - start
  lines[start..start + size].map(line => line.words().map(word => "{word}"))
}

// The same, with each row's words joined by single spaces.
pub fn rows_of(printed: Str, title: Str) -> List<Text> {
  section_of(printed, title).map(row => row.join(" "))
}

// This section is left out if it has no rows.
pub fn set_aside_in(printed: Str) -> List<Text> {
  if printed.contains("Shots set aside") { rows_of(printed, "Shots set aside") } else { [] }
}

pub fn report_on(log: [Text]) -> Text {
  var replay = Replay()
  for line in log { replay.read(line) }
  report.text(replay.entries(), replay.session())
}

// Each chosen image, by its page's label.
pub fn chosen_in(printed: Str) -> Map<Text, Text> {
  var chosen = Map<Text, Text>()
  for row in section_of(printed, "New reading order") {
    [sheet, front, back] = row else continue
    expect not chosen.has("{sheet}r") and not chosen.has("{sheet}v")
    if front != "-" { chosen["{sheet}r"] = front }
    if back != "-" { chosen["{sheet}v"] = back }
  }

  chosen
}

pub fn leaf_in(label: Str) -> Int {
  label[..label.size - 1].to_int() else panic("a run is of leaves")
}

pub const needed_title = "Pages that need another photograph"

// The pages that are asked for by name.
pub fn needed_in(printed: Str) -> List<Text> {
  var needed = List<Text>()
  for row in section_of(printed, needed_title) {
    match row {
      [_, label] => needed.push(label)
      [_, first, "to", last] => for leaf in leaf_in(first)..=leaf_in(last) {
        needed.push("{leaf}{first.last_bytes(1)}")
      }
      else => expect row is [_, _, _, "between", ..]
    }
  }

  needed
}
