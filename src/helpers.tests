// Makes reports, and reads them back.
import ./events { Mistake, Refusal }
import ./replay { Replay }
import ./report

pub table Section | title: Str {
  old_order       | "Old reading order"
  new_order       | "New reading order"
  renamed         | "Images with different names"
  replaced        | "Replaced shots"
  set_aside       | "Shots set aside"
  unlabeled       | "Shots with no label"
  disagreeing     | "Counts that disagree"
  needed          | "Pages that need another photograph"
}

// Returns the rows of one section of a report, each as its words.
pub fn section_of(printed: Str, section: Section) -> List<List<Text>> {
  lines = printed.lines()
  if lines.has("{section.title}: none") { return [] }
  start = (lines.find("{section.title}:") else panic("the report has every section")) + 2
  size = lines[start..].find("") else lines.size - start
  lines[start..start + size].map(line => line.words().map(word => "{word}"))
}

// The same, with each row's words joined by single spaces.
pub fn rows_of(printed: Str, section: Section) -> List<Text> {
  section_of(printed, section).map(row => row.join(" "))
}

// This section is left out if it has no rows.
pub fn set_aside_in(printed: Str) -> List<Text> {
  if printed.contains(Section.set_aside.title) { rows_of(printed, :set_aside) } else { [] }
}

pub fn report_on(log: [Text]) -> Text {
  var replay = Replay()
  for line in log { replay.read(line) }
  report.text(replay.entries(), replay.session())
}

pub type Answer = printed(Text) | refused(line_number: Int?, message: Text)

pub fn answer_to(log: [Text]) -> Answer {
  printed = report_on(log) catch e {
    return match e {
      Refusal(refusal) => :refused(refusal.line_number, refusal.mistake.message)
      Mistake(mistake) => :refused(none, mistake.message)
    }
  }

  :printed(printed)
}

// Each chosen image, by its page's label.
pub fn chosen_in(printed: Str) -> Map<Text, Text> {
  var chosen = Map<Text, Text>()
  for row in section_of(printed, :new_order) {
    [sheet, front, back] = row else continue
    expect not chosen.has("{sheet}r") and not chosen.has("{sheet}v")
    if front != "-" { chosen["{sheet}r"] = front }
    if back != "-" { chosen["{sheet}v"] = back }
  }

  chosen
}

pub fn leaf_in(label: Str) -> Int {
  label[..label.size - 1].to_int() else panic("a run is of leaves")
}

// The pages that are asked for by name.
pub fn needed_in(printed: Str) -> List<Text> {
  var needed = List<Text>()
  for row in section_of(printed, :needed) {
    match row {
      [_, label] => needed.push(label)
      [_, first, "to", last] => for leaf in leaf_in(first)..=leaf_in(last) {
        needed.push("{leaf}{first.last_bytes(1)}")
      }
      else => expect row is [_, _, _, "between", ..]
    }
  }

  needed
}
