// Lays out what the command prints.
import unicode
import ./capture { Entry, Shot }
import ./labels
import ./order { Row }
import ./pages { Page, Side }
import ./placement { Disagreement, Placement }
import ./session { Session }
import ./volume { Volume }

type Cells = List<Text>

pub fn text(entries: [Entry], session: Session) -> Text {
  placement = Placement(session.layout)
  outcomes = labels.outcomes(session.subjects, placement)
  rows = order.rows(outcomes, placement.volume)
  [
    section("Old reading order", ["leaf", "front", "back"], old_order(entries)),
    section("New reading order", ["leaf", "front", "back"], new_order(rows, entries)),
    section("Counts that disagree", ["where", "counted", "expected"], disagreements(placement)),
    section("Pages that need another photograph", ["side", "pages"], needed(rows)),
  ].join("\n")
}

fn section(title: Str, headings: Cells, rows: [Cells]) -> Text {
  if rows.is_empty() { return "{title}: none\n" }
  var text = "{title}:\n"
  for line in unicode.format_table([headings] + rows, []).lines() { text.add("  {line}\n") }
  text
}

// The old module can give two images the same label, so a cell may have several.
fn old_order(entries: [Entry]) -> List<Cells> {
  var rows = List<Cells>()
  kept = entries.filter(entry => not entry.is_replaced).sorted_by(entry => entry.leaf)
  for leaf in kept.chunks_by(entry => entry.leaf) {
    rows.push(["{leaf[0].leaf}", old_cell(leaf, is_back: false), old_cell(leaf, is_back: true)])
  }

  rows
}

fn old_cell(leaf: [Entry], is_back: Bool) -> Text {
  images = leaf.filter(entry => entry.is_back == is_back).map(entry => entry.image)
  if images.is_empty() { "-" } else { images.join(", ") }
}

fn new_order(rows: [Row], entries: [Entry]) -> List<Cells> {
  rows.map(row => match row {
    :sheet(sheet, pair) => [
      sheet.name(),
      new_cell(pair.front, entries),
      new_cell(pair.back, entries),
    ]
    :missing(leaf) => ["{leaf}", "(missing)"]
    :unshot(first, last) => [span("{first}", "{last}"), "-", "-"]
  })
}

fn new_cell(chosen: Shot?, entries: [Entry]) -> Text {
  if chosen is some(shot) { entries[shot].image } else { "-" }
}

fn disagreements(placement: Placement) -> List<Cells> {
  Side.all.flat_map(side => placement.disagreements(side)).map(found => {
    [where_is(found, placement.volume), "{found.counted}", "{found.expected}"]
  })
}

fn where_is(found: Disagreement, volume: Volume) -> Text {
  place = match found.place {
    :between(from, to) => "between {landmark(from, volume)} and {landmark(to, volume)}"
    :group(group) => match group.kind {
      :panel => "of the foldout on leaf {group.leaf}"
      :slip => "of the slips after {landmark(group.leaf, volume)}"
    }
  }

  "{found.side.plural} {place}"
}

fn landmark(leaf: Size, volume: Volume) -> Text {
  if leaf == 0 {
    "the front cover"
  } else if leaf > volume.last_leaf {
    "the back cover"
  } else {
    "leaf {leaf}"
  }
}

fn needed(rows: [Row]) -> List<Cells> {
  var cells = List<Cells>()
  for side in Side.all {
    for run in order.lacking(rows, side) {
      first = Page { sheet: run.first, side }
      last = Page { sheet: run.last, side }
      cells.push([side.name, span(first.label(), last.label())])
    }
  }

  cells
}

fn span(first: Str, last: Str) -> Text {
  if first == last { first } else { "{first} to {last}" }
}
