// Lays out what the command prints.
import unicode
import ./capture { Entry, Shot }
import ./disagreements { Disagreement }
import ./findings { Findings }
import ./inserts { Unnamed }
import ./labels { Outcome }
import ./order { Row, Run }
import ./pages { Page, Side }
import ./placement { Placement }
import ./session { Session, Subject }
import ./volume { Volume }

type Cells = List<Text>

pub fn text(entries: [Entry], session: Session) -> Text {
  require entries.size == session.subjects.size  // The register has neither lost nor gained a shot.

  found = Findings(session)
  outcomes = found.outcomes
  [
    section("Old reading order", ["leaf", "front", "back"], old_order(entries)),
    section("New reading order", ["leaf", "front", "back"], new_order(found.rows, entries)),
    section("Images with different names", ["image", "old", "new"], renamed(outcomes, entries)),
    section("Replaced shots", ["image", "page", "replaced by"], replaced(outcomes, entries)),
    set_aside_section(set_aside(outcomes, entries, session)),
    section(
      "Shots with no label",
      ["image", "shows"],
      unplaced(outcomes, entries, session.subjects),
    ),
    section("Counts that disagree", ["where", "counted", "expected"], disagreeing(found.placement)),
    section("Pages that need another photograph", ["side", "pages"], needed(found)),
  ]
    .filter_map(printed => printed)
    .join("\n")
}

fn section(title: Str, headings: Cells, rows: [Cells]) -> Text {
  if rows.is_empty() { return "{title}: none\n" }
  var text = "{title}:\n"
  for line in unicode.format_table([headings] + rows, []).lines() { text.add("  {line}\n") }
  text
}

// Unlike the others, this section is left out if it has no rows.
fn set_aside_section(rows: [Cells]) -> Text? {
  if rows.is_empty() { none } else { section("Shots set aside", ["image", "page", "why"], rows) }
}

// The old module can give two images the same label, so a cell may have several.
fn old_order(entries: [Entry]) -> List<Cells> {
  var rows = List<Cells>()
  current = entries.filter(entry => not entry.is_replaced).sorted_by(entry => entry.leaf)
  for leaf in current.chunks_by(entry => entry.leaf) {
    rows.push(["{leaf[0].leaf}", old_cell(leaf, is_back: false), old_cell(leaf, is_back: true)])
  }

  rows
}

fn old_cell(leaf: [Entry], is_back: Bool) -> Text {
  images = leaf.filter(entry => entry.is_back == is_back).map(entry => entry.image)
  if images.is_empty() { "-" } else { images.join(", ") }
}

fn new_order(rows: [Row], entries: [Entry]) -> List<Cells> {
  // Each row is printed once, and an image is only printed beside its sheet, under its own side.
  claim result.size == rows.size
  claim every i, row in rows {
    match row {
      :sheet(sheet, pair) => result[i] is [name, front, back]
        and name == sheet.name()
        and shows(front, pair.front, entries)
        and shows(back, pair.back, entries)
      :missing(leaf) => result[i] is [name, "(missing)"] and name == "{leaf}"
      :unshot(first, last) => result[i] is [name, "-", "-"] and name == span("{first}", "{last}")
    }
  }

  rows.map(row => match row {
    :sheet(sheet, pair) => [
      sheet.name(),
      new_cell(pair.front, entries),
      new_cell(pair.back, entries),
    ]
    :missing(leaf) => ["{leaf}", "(missing)"]
    :unshot(first, last) => [span("{first}", "{last}"), "-", "-"]
  })
}

spec fn shows(cell: Str, chosen: Shot?, entries: [Entry]) -> Bool {
  if chosen is some(shot) {
    shot < entries.size and cell == entries[shot].image
  } else {
    cell == "-"
  }
}

fn new_cell(chosen: Shot?, entries: [Entry]) -> Text {
  if chosen is some(shot) { entries[shot].image } else { "-" }
}

fn new_label(outcome: Outcome) -> Text { outcome.page?.label() else "-" }

fn renamed(outcomes: [Outcome], entries: [Entry]) -> List<Cells> {
  var cells = List<Cells>()
  for shot, entry in entries {
    label = new_label(outcomes[shot])
    if label != entry.label() { cells.push([entry.image, entry.label(), label]) }
  }

  cells
}

fn replaced(outcomes: [Outcome], entries: [Entry]) -> List<Cells> {
  // Each replaced shot is listed with the one that replaced it, and no other shot is.
  claim result.size == outcomes.count(outcome => outcome.fate is :replaced(_))
  claim every shot, outcome in outcomes {
    if outcome.fate is :replaced(later) {
      any row in result {
        row is [image, _, by] and shows(image, shot, entries) and shows(by, later, entries)
      }
    }
  }

  var cells = List<Cells>()
  for shot, outcome in outcomes {
    :replaced(latest) = outcome.fate else continue
    cells.push([entries[shot].image, new_label(outcome), entries[latest].image])
  }

  cells
}

fn set_aside(outcomes: [Outcome], entries: [Entry], session: Session) -> List<Cells> {
  // Each shot that's set aside is listed, and no other shot is.
  claim result.size == outcomes.count(outcome => outcome.fate is :set_aside)
  claim every shot, outcome in outcomes {
    if outcome.fate is :set_aside {
      any row in result { row is [image, _, _] and shows(image, shot, entries) }
    }
  }

  var cells = List<Cells>()
  for shot, outcome in outcomes {
    if outcome.fate is :set_aside {
      cells.push([entries[shot].image, new_label(outcome), why_set_aside(shot, session)])
    }
  }

  cells
}

fn why_set_aside(shot: Shot, session: Session) -> Text {
  if session.subjects[shot] is :extra { "extra" } else { "rejected: {session.rejections[shot]}" }
}

fn unplaced(outcomes: [Outcome], entries: [Entry], subjects: [Subject]) -> List<Cells> {
  // Each shot that isn't chosen, replaced or set aside is listed, and no other shot is.
  claim result.size
    == outcomes.count(outcome => not outcome.is_chosen() and outcome.fate is :current)
  claim every shot, outcome in outcomes {
    if not outcome.is_chosen() and outcome.fate is :current {
      any row in result { row is [image, _] and shows(image, shot, entries) }
    }
  }

  var cells = List<Cells>()
  for shot, outcome in outcomes {
    if outcome.page is none and outcome.fate is :current {
      cells.push([entries[shot].image, describe(subjects[shot])])
    }
  }

  cells
}

fn describe(subject: Subject) -> Text {
  match subject {
    :leaf(side, _) => "{side.name} of a leaf"
    :insert(side, _, kind, _) => "{side.name} of a {kind.name}"
    :named(page) => page.label()
    :extra => "an extra"
  }
}

fn disagreeing(placement: Placement) -> List<Cells> {
  Side.all.flat_map(side => disagreements.of_pass(placement, side)).map(found => {
    [where_is(found, placement.volume), "{found.counted}", "{found.expected}"]
  })
}

fn where_is(found: Disagreement, volume: Volume) -> Text {
  place = match found.place {
    :between(from, to) => between(from, to, volume)
    :group(group) => match group.kind {
      :panel => "of the foldout on leaf {group.leaf}"
      :slip => "of the slips after {landmark(group.leaf, volume)}"
    }
    :inserts_between(kind, from, to) => "of the {kind.name}s {between(from, to, volume)}"
  }

  "{found.side.plural} {place}"
}

fn between(from: Size, to: Size, volume: Volume) -> Text {
  "between {landmark(from, volume)} and {landmark(to, volume)}"
}

fn landmark(leaf: Size, volume: Volume) -> Text {
  if leaf == 0 {
    "the front cover"
  } else if leaf > volume.last_leaf {
    "the back cover"
  } else {
    "leaf {leaf}"
  }
}

fn needed(found: Findings) -> List<Cells> {
  // All that's needed is listed, and nothing else is.
  claim result.size
    == found.needed(:front).size
      + found.needed_unnamed(:front).size
      + found.needed(:back).size
      + found.needed_unnamed(:back).size
  claim every side: Side {
    every run in found.needed(side) { result.has(needed_row(run, side)) }
  }

  claim every side: Side {
    every unnamed in found.needed_unnamed(side) {
      result.has(unnamed_row(unnamed, side, found.placement.volume))
    }
  }

  needed_on(:front, found) + needed_on(:back, found)
}

fn needed_on(side: Side, found: Findings) -> List<Cells> {
  named = found.needed(side).map(run => needed_row(run, side))
  named
    + found.needed_unnamed(side).map(unnamed => unnamed_row(unnamed, side, found.placement.volume))
}

fn needed_row(run: Run, side: Side) -> Cells {
  first = Page { sheet: run.first, side }
  last = Page { sheet: run.last, side }
  [side.name, span(first.label(), last.label())]
}

fn unnamed_row(unnamed: Unnamed, side: Side, volume: Volume) -> Cells {
  noun = if unnamed.count == 1 { unnamed.kind.name } else { "{unnamed.kind.name}s" }
  [side.name, "{unnamed.count} {noun} {between(unnamed.from, unnamed.to, volume)}"]
}

fn span(first: Str, last: Str) -> Text {
  if first == last { first } else { "{first} to {last}" }
}
