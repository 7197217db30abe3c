// Puts the chosen images in reading order, with each front beside its back.
import ./capture { Shot }
import ./labels { Outcome }
import ./pages { Sheet, Side }
import ./volume { Volume }

pub data Pair { front: Shot? = none, back: Shot? = none }

fn Pair.on(self, side: Side) -> Shot? {
  if side == :front { @front } else { @back }
}

pub type Row =
  | sheet(Sheet, Pair)
  | missing(leaf: Size)
  // Leaves with no image at all share a row, so that a mistyped count can't flood the report.
  | unshot(first: Size, last: Size)

// Every leaf of the volume is in exactly one row.
pub fn rows(outcomes: [Outcome], volume: Volume) -> List<Row> {
  var known = List<(Sheet, Row)>()
  for sheet, pair in pairs(outcomes) { known.push((sheet, :sheet(sheet, pair))) }
  for leaf in volume.missing { known.push((Sheet { leaf }, :missing(leaf))) }
  known.sort_by(((sheet, _)) => sheet.reading_key())

  var in_order = List<Row>(), listed: Size = 0
  for (sheet, row) in take known {
    leaf_before = if sheet.part is :leaf { sheet.leaf - 1 } else { sheet.leaf }
    if listed < leaf_before { in_order.push(:unshot(listed + 1, leaf_before)) }
    in_order.push(row)
    listed = sheet.leaf
  }

  if listed < volume.last_leaf { in_order.push(:unshot(listed + 1, volume.last_leaf)) }
  in_order
}

// One sheet, or a run of leaves with consecutive numbers.
pub data Run { first: Sheet, last: Sheet }

// The sheets that have no chosen image on this side, and so need another photograph.
pub fn lacking(rows: [Row], side: Side) -> List<Run> {
  var runs = List<Run>()
  for row in rows {
    run = row.lacking(side) else continue
    if edit runs.last() is some(previous) and previous.last.is_leaf_before(run.first) {
      previous.last = run.last
    } else {
      runs.push(run)
    }
  }

  runs
}

fn Row.lacking(self, side: Side) -> Run? {
  match self {
    :sheet(sheet, pair) => if pair.on(side) is none {
      Run { first: sheet, last: sheet }
    } else {
      none
    }
    :missing(_) => none
    :unshot(first, last) => Run { first: Sheet { leaf: first }, last: Sheet { leaf: last } }
  }
}

fn pairs(outcomes: [Outcome]) -> Map<Sheet, Pair> {
  var by_sheet = Map<Sheet, Pair>()
  for shot, outcome in outcomes {
    if outcome.is_chosen() and outcome.page is some(page) {
      edit pair = by_sheet.get_or_insert(page.sheet, Pair {})
      match page.side {
        :front => pair.front = shot
        :back => pair.back = shot
      }
    }
  }

  by_sheet
}
