// Puts the chosen images in reading order, with each front beside its back.
import ./capture { Shot }
import ./counting
import ./labels { Outcome }
import ./pages { Insert, Page, Sheet, Side }
import ./volume { Volume }

pub data Pair { front: Shot? = none, back: Shot? = none }

pub fn Pair.on(self, side: Side) -> Shot? {
  if side == :front { @front } else { @back }
}

pub type Row =
  | sheet(Sheet, Pair)
  | missing(leaf: Size)
  // Leaves with no image at all share a row, so that a mistyped count can't flood the report.
  | unshot(first: Size, last: Size)

pub spec fn Row.has(self, sheet: Sheet) -> Bool {
  match self {
    :sheet(own, _) => own == sheet
    :missing(leaf) => sheet == Sheet { leaf }
    :unshot(first, last) => sheet.part is :leaf and first <= sheet.leaf <= last
  }
}

pub spec fn Row.image(self, side: Side) -> Shot? {
  if self is :sheet(_, pair) { pair.on(side) } else { none }
}

spec fn Row.first(self) -> Sheet {
  match self {
    :sheet(sheet, _) => sheet
    :missing(leaf) | :unshot(leaf, _) => Sheet { leaf }
  }
}

spec fn Row.last(self) -> Sheet {
  if self is :unshot(_, leaf) { Sheet { leaf } } else { @first() }
}

// A leaf comes first, then its panels, and then the slips after it.
spec fn is_read_before(one: Sheet, other: Sheet) -> Bool {
  if one.leaf != other.leaf { return one.leaf < other.leaf }
  match (one.part, other.part) {
    (_, :leaf) => false
    (:leaf, _) => true
    (:insert(kind, number), :insert(other_kind, other_number)) => if kind == other_kind {
      number < other_number
    } else {
      kind == :panel
    }
  }
}

pub spec fn is_in_order(rows: [Row]) -> Bool {
  every later in 0..rows.size {
    every earlier in 0..later { is_read_before(rows[earlier].last(), rows[later].first()) }
  }
}

spec fn is_chosen_for(outcomes: [Outcome], shot: Int, page: Page) -> Bool {
  0 <= shot < outcomes.size and outcomes[shot].page == page and outcomes[shot].fate is :current
}

pub spec fn has_one_choice_per_page(outcomes: [Outcome]) -> Bool {
  every shot in 0..outcomes.size {
    every later in shot + 1..outcomes.size {
      if outcomes[shot].is_chosen() and outcomes[later].is_chosen() {
        outcomes[later].page != outcomes[shot].page
      }
    }
  }
}

// Whether this is a slip or a panel that a shot is labeled as, even one that's set aside.
pub spec fn is_labeled_insert(outcomes: [Outcome], sheet: Sheet) -> Bool {
  sheet.part is :insert(..) and any outcome in outcomes { outcome.page?.sheet == sheet }
}

// Whether a pair has only the images that were chosen for this sheet. A leaf's has at least one.
spec fn is_pair_of(pair: Pair, sheet: Sheet, outcomes: [Outcome]) -> Bool {
  (pair.front is not none or pair.back is not none or is_labeled_insert(outcomes, sheet))
    and (if pair.front is some(shot) {
      is_chosen_for(outcomes, shot, Page { sheet, side: :front })
    })
    and (if pair.back is some(shot) { is_chosen_for(outcomes, shot, Page { sheet, side: :back }) })
}

// Whether all that a row shows is so. That it leaves nothing out is claimed of the whole order.
pub spec fn Row.is_true(self, outcomes: [Outcome], volume: Volume) -> Bool {
  match self {
    :sheet(sheet, pair) => is_pair_of(pair, sheet, outcomes) and volume.fits(sheet)
    :missing(leaf) => volume.is_missing(leaf)
    :unshot(first, last) => 1 <= first <= last <= volume.last_leaf
  }
}

pub spec fn has_every_choice(rows: [Row], outcomes: [Outcome]) -> Bool {
  every shot, outcome in outcomes {
    if outcome.fate is :current and outcome.page is some(page) {
      any row in rows { row.has(page.sheet) and row.image(page.side) == shot }
    }
  }
}

pub spec fn has_every_insert(rows: [Row], outcomes: [Outcome]) -> Bool {
  every outcome in outcomes {
    if outcome.page is some(page) and page.sheet.part is :insert(..) {
      any row in rows { row.has(page.sheet) }
    }
  }
}

pub spec fn has_leaves(rows: [Row], last: Int) -> Bool {
  every leaf: Size {
    if 1 <= leaf <= last {
      any row in rows { row.has(Sheet { leaf }) }
    }
  }
}

pub fn rows(outcomes: [Outcome], volume: Volume) -> List<Row> {
  proved require has_one_choice_per_page(outcomes)
  proved require every outcome in outcomes {
    if outcome.page is some(page) { volume.fits(page.sheet) }
  }

  // The rows are in reading order, so no sheet is in two. Each leaf, each labeled slip or panel
  // and each chosen image is in one.
  claim is_in_order(result)
  claim every row in result { row.is_true(outcomes, volume) }
  claim has_every_choice(result, outcomes) and has_leaves(result, volume.last_leaf)
  claim has_every_insert(result, outcomes)
  claim every leaf in volume.missing { result.has(:missing(leaf)) }

  with_unshot(known_rows(outcomes, volume), volume.last_leaf)
}

// The rows for the leaves that have an image, the slips and panels, and the missing leaves.
fn known_rows(outcomes: [Outcome], volume: Volume) -> List<(Sheet, Row)> {
  proved require has_one_choice_per_page(outcomes)
  proved require every outcome in outcomes {
    if outcome.page is some(page) { volume.fits(page.sheet) }
  }

  claim every later in 0..result.size {
    every earlier in 0..later { is_read_before(result[earlier].0, result[later].0) }
  }

  claim every (sheet, row) in result {
    row is not :unshot(..) and row.first() == sheet and row.is_true(outcomes, volume)
  }

  claim every shot, outcome in outcomes {
    if outcome.fate is :current and outcome.page is some(page) {
      any (sheet, row) in result { sheet == page.sheet and row.image(page.side) == shot }
    }
  }

  claim every outcome in outcomes {
    if outcome.page is some(page) and page.sheet.part is :insert(..) {
      any (sheet, _) in result { sheet == page.sheet }
    }
  }

  claim every leaf in volume.missing {
    any (_, row) in result { row == :missing(leaf) }
  }

  by_sheet = pairs(outcomes)
  var known: List<(Sheet, Row)> = by_sheet.map((sheet, pair) => (sheet, Row.sheet(sheet, pair)))
  known.append(volume.missing.map(leaf => (Sheet { leaf }, Row.missing(leaf))))

  // No sheet is there twice, since a missing leaf has no image.
  prove every later in 0..known.size {
    every earlier in 0..later { known[earlier].0 != known[later].0 }
  }

  known.sort_by(((sheet, _)) => sheet.reading_key())
  known
}

// Fills the gaps between those.
fn with_unshot(known: [(Sheet, Row)], last_leaf: Size) -> List<Row> {
  proved require every later in 0..known.size {
    every earlier in 0..later { is_read_before(known[earlier].0, known[later].0) }
  }

  proved require every (sheet, row) in known {
    row is not :unshot(..) and row.first() == sheet and sheet.leaf <= last_leaf
  }

  claim is_in_order(result) and has_leaves(result, last_leaf)
  claim every (_, row) in known { result.has(row) }
  claim every row in result {
    if row is :unshot(first, last) {
      1 <= first <= last <= last_leaf
    } else {
      any (_, its) in known { its == row }
    }
  }

  var in_order = List<Row>(), listed: Size = 0
  for done, (sheet, row) in known {
    invariant listed == if done == 0 { 0 } else { known[done - 1].0.leaf }
    invariant is_in_order(in_order) and has_leaves(in_order, listed)
    invariant every added in in_order {
      done > 0 and not is_read_before(known[done - 1].0, added.last())
    }

    leaf_before = if sheet.part is :leaf { sheet.leaf - 1 } else { sheet.leaf }
    if listed < leaf_before { in_order.push(:unshot(listed + 1, leaf_before)) }
    in_order.push(row)
    listed = sheet.leaf
  }

  if listed < last_leaf { in_order.push(:unshot(listed + 1, last_leaf)) }
  in_order
}

// One sheet, or a run of leaves with consecutive numbers.
pub data Run { first: Sheet, last: Sheet }

pub spec fn Run.has(self, sheet: Sheet) -> Bool {
  if @first.part is :leaf and @last.part is :leaf {
    sheet.part is :leaf and @first.leaf <= sheet.leaf <= @last.leaf
  } else {
    sheet == @first
  }
}

pub spec fn Run.is_valid(self) -> Bool {
  @first == @last or (@first.part is :leaf and @last.part is :leaf and @first.leaf < @last.leaf)
}

pub spec fn Row.lacks(self, page: Page) -> Bool {
  self is not :missing(_) and @has(page.sheet) and @image(page.side) is none
}

// The sheets that have no chosen image on this side, and so need another photograph.
pub fn lacking(rows: [Row], side: Side) -> List<Run> {
  proved require every row in rows {
    if row is :unshot(first, last) { first <= last }
  }

  claim every run in result { run.is_valid() }
  claim every sheet: Sheet {
    (any run in result { run.has(sheet) }) == any row in rows { row.lacks(Page { sheet, side }) }
  }

  var runs = List<Run>()
  for row in rows {
    run = row.lacking(side) else continue
    if edit runs.last() is some(previous) and previous.last.is_leaf_before(run.first) {
      previous.last = run.last
    } else {
      runs.push(run)
    }
  }

  runs
}

fn Row.lacking(self, side: Side) -> Run? {
  match self {
    :sheet(sheet, pair) => if pair.on(side) is none {
      Run { first: sheet, last: sheet }
    } else {
      none
    }
    :missing(_) => none
    :unshot(first, last) => Run { first: Sheet { leaf: first }, last: Sheet { leaf: last } }
  }
}

// How many slips or panels the order has between two leaves, with both of those leaves' own panels.
pub fn inserts_between(rows: [Row], kind: Insert, low: Size, high: Size) -> Size {
  proved require is_in_order(rows) and every row in rows {
    if row is :unshot(first, last) { first <= last }
  }

  claim result == count_between(rows, kind, low, high)

  // A log can have as many stretches as rows, so each only looks at its own.
  start = rows.partition_point(row => row.first_leaf() < low)
  end = rows.partition_point(row => row.first_leaf() < kind.range_end(high))
  rows[start..end].count(row => row.insert_kind() == kind)
}

pub spec fn count_between(rows: [Row], kind: Insert, low: Int, high: Int) -> Int {
  rows.count(row => row.is_between(kind, low, high))
}

spec fn Row.is_between(self, kind: Insert, low: Int, high: Int) -> Bool {
  self is :sheet(sheet, _)
    and sheet.part is :insert(its_kind, _)
    and its_kind == kind
    and low <= sheet.leaf < counting.inserts_end(high, kind)
}

fn Row.first_leaf(self) -> Size {
  match self {
    :sheet(sheet, _) => sheet.leaf
    :missing(leaf) | :unshot(leaf, _) => leaf
  }
}

fn Row.insert_kind(self) -> Insert? {
  if self is :sheet(sheet, _) and sheet.part is :insert(kind, _) { kind } else { none }
}

fn pairs(outcomes: [Outcome]) -> Map<Sheet, Pair> {
  proved require has_one_choice_per_page(outcomes)
  claim every sheet, pair in result { is_pair_of(pair, sheet, outcomes) }
  claim every shot, outcome in outcomes {
    if outcome.fate is :current and outcome.page is some(page) {
      result.get(page.sheet) is some(pair) and pair.on(page.side) == shot
    }
  }

  claim every outcome in outcomes {
    if outcome.page is some(page) and page.sheet.part is :insert(..) { result.has(page.sheet) }
  }

  var by_sheet = Map<Sheet, Pair>()
  for shot, outcome in outcomes {
    page = outcome.page else continue
    if outcome.is_chosen() {
      edit pair = by_sheet.get_or_insert(page.sheet, Pair {})
      match page.side {
        :front => pair.front = shot
        :back => pair.back = shot
      }
    } else if page.sheet.part is :insert(..) and not by_sheet.has(page.sheet) {
      // Only its row says that a slip or a panel exists, so it keeps one with no image left.
      by_sheet[page.sheet] = Pair {}
    }
  }

  by_sheet
}
