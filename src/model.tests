// A slow, plain version of the new labeling, written from README.md. model_logs.tests makes its
// logs, and model_checks.tests compares the report with it.

// Something that a pass counted. Its mark is an index in the pass's route.
pub data Item { kind: Kind, mark: Int? = none }
pub type Kind = leaf | slip | fold

// A route lists the leaves that are there, between the two covers, in shooting order.
pub data Walk { letter: Text, route: List<Int>, items: List<Item> = [] }

pub type Shows = item(walk: Size, index: Size) | label(Text) | extra

// A log, and what its passes counted and its shots show.
pub data Model {
  log: List<Text>,
  walks: List<Walk>,
  shots: List<Shows> = [],
  reasons: Map<Int, Text> = Map(),
}

// The leaf that an item is, folds out of or lies after, if the count around it is right.
fn Walk.leaf_of(self, index: Int) -> Int? {
  start = (@items[..=index].find_last_where(item => item.mark is not none) else -1) + 1
  end = start + (@items[start..].find_where(item => item.mark is not none) else @items.size - start)
  from = @items.get(start - 1)?.mark else 0
  to = @items.get(end)?.mark else @route.size - 1
  at = from + @items[start..index + 1].count(item => item.kind == :leaf)
  kind = @items[index].kind
  if at == from and kind != :slip { return @route[at] }
  if @items[start..end].count(item => item.kind == :leaf) != to - from - 1 { return none }
  if kind == :slip { min(@route[at], @route[at + 1]) } else { @route[at] }
}

fn Walk.all_of(self, kind: Kind, leaf: Int) -> List<Int> {
  var found = List<Int>()
  for i, item in @items {
    if item.kind == kind and @leaf_of(i) == leaf { found.push(i) }
  }

  if @letter == "v" { found.reverse() }
  found
}

// Each place where a panel or a slip would have been named for a leaf, had the pass shot one.
fn Walk.places(self) -> List<(Kind, Int)> {
  var found = List<(Kind, Int)>()
  for at in 0..=@items.size {
    for kind in [Kind.fold, Kind.slip] {
      var supposed = copy self
      supposed.items.insert(at, Item { kind })
      if supposed.leaf_of(at) is some(leaf) { _ = found.push_unique((kind, leaf)) }
    }
  }

  found
}

fn Model.label(self, shows: Shows) -> Text? {
  match shows {
    :label(label) => label
    :extra => none
    :item(walk, index) => {
      leaf = try @walks[walk].leaf_of(index)
      kind = @walks[walk].items[index].kind
      letter = @walks[walk].letter
      if kind == :leaf { return "{leaf}{letter}" }
      group = @walks[walk].all_of(kind, leaf)
      if group.size < @walks[1 - walk].all_of(kind, leaf).size { return none }
      if @shortages(walk).any(short => short.kind == kind and short.leaves.has(leaf)) {
        return none
      }

      "{leaf}.{kind.name}{(try group.find(index)) + 1}{letter}"
    }
  }
}

// `leaves` are those that the slips or panels would have been named for.
data Shortage { kind: Kind, leaves: List<Int>, row: Text }

// Where this pass kept count, but shot fewer slips or panels than the other, which didn't.
fn Model.shortages(self, walk: Size) -> List<Shortage> {
  (own, other) = (@walks[walk], @walks[1 - walk])
  var found = List<Shortage>()
  for stretch in reverse other.miscounted_stretches() {
    // Two stretches overlap if a slip could be in both.
    gaps = other.leaves_in(stretch, :slip)
    if own.miscounted_stretches()
        .any(its => own.leaves_in(its, :slip).any(leaf => gaps.has(leaf))) {
      continue
    }

    place = between(stretch.to, stretch.from, other.route)
    for (kind, noun) in [(Kind.fold, "panels"), (Kind.slip, "slips")] {
      leaves = other.leaves_in(stretch, kind)
      (counted, expected) = (own.placed_on(leaves, kind), other.seen_in(stretch, kind))
      row = "of the {noun} {place} {counted} {expected}"
      if counted < expected { found.push(Shortage { kind, leaves, row }) }
    }
  }

  found
}

fn Model.why_set_aside(self, shot: Int) -> Text? {
  if @shots[shot] == :extra { "extra" } else { "rejected: {try @reasons.get(shot)}" }
}

// The last line that keeps a shot, or else the one that photographs it.
fn Model.line_of(self, shot: Int) -> Int {
  kept = @log.find_last_where(line => line == "keep i{shot}")
  kept else @log.find_where(line => line.contains(" i{shot} ")) else panic("it was photographed")
}

fn Model.describe(self, shows: Shows) -> Text {
  :item(walk, index) = shows else panic("a pickup always has a label")
  kind = @walks[walk].items[index].kind
  "{["front", "back"][walk]} of a {if kind == :fold { "panel" } else { kind.name }}"
}

// The rows of "Counts that disagree" for one pass: its stretches, and then its slips and panels.
pub fn Model.disagreements(self, walk: Size) -> List<Text> {
  side = ["fronts", "backs"][walk]
  route = @walks[walk].route
  var rows = @walks[walk].miscounted_stretches().map(stretch => {
    "{side} {between(stretch.from, stretch.to, route)} {stretch.counted} {stretch.expected()}"
  })

  for (kind, leaf) in @walks[walk].places() {
    own = @walks[walk].all_of(kind, leaf).size
    other = @walks[1 - walk].all_of(kind, leaf).size
    group = if kind == :fold { "foldout on" } else { "slips after" }
    if own < other {
      rows.push("{side} of the {group} {landmark(leaf, route)} {own} {other}")
    }
  }

  rows + @shortages(walk).map(short => "{side} {short.row}")
}

// A stretch, by the indexes of its ends in the route and in the items, and its count of leaves.
data Stretch { from: Int, to: Int, start: Int, end: Int, counted: Int }

fn Stretch.expected(self) -> Int { @to - @from - 1 }

fn Walk.miscounted_stretches(self) -> List<Stretch> {
  var found = List<Stretch>(), from = 0, start = 0, counted = 0
  for end, item in @items + [Item { kind: :leaf, mark: @route.size - 1 }] {
    if item.mark is some(to) {
      stretch = Stretch { from, to, start, end, counted }
      if counted != stretch.expected() { found.push(stretch) }
      (from, start, counted) = (to, end, 0)
    } else if item.kind == :leaf {
      counted += 1
    }
  }

  found
}

// The leaves that a stretch's slips or panels could be named for.
fn Walk.leaves_in(self, stretch: Stretch, kind: Kind) -> List<Int> {
  leaves = @route[stretch.from..=stretch.to].sorted()
  if kind == :slip { leaves[..leaves.size - 1] } else { leaves }
}

// A stretch's slips or panels with no place and, if it has any, those that do have one there.
fn Walk.seen_in(self, stretch: Stretch, kind: Kind) -> Int {
  var unplaced = 0
  for i in stretch.start..stretch.end {
    if @items[i].kind == kind and @leaf_of(i) is none { unplaced += 1 }
  }

  if unplaced == 0 { 0 } else { unplaced + @placed_on(@leaves_in(stretch, kind), kind) }
}

fn Walk.placed_on(self, leaves: [Int], kind: Kind) -> Int {
  leaves.sum(leaf => @all_of(kind, leaf).size)
}

// The rows that ask for this pass's slips and panels by number, given the reading order's sheets.
pub fn Walk.unnamed_rows(self, side: Str, sheets: Set<Text>) -> List<Text> {
  var rows = List<Text>()
  for stretch in @miscounted_stretches() {
    place = between(stretch.from, stretch.to, @route)
    for (kind, noun) in [(Kind.fold, "panel"), (Kind.slip, "slip")] {
      lacking = @seen_in(stretch, kind) - sheets_on(@leaves_in(stretch, kind), kind, sheets)
      if lacking > 0 { rows.push("{side} {lacking.with_noun(noun)} {place}") }
    }
  }

  rows
}

fn sheets_on(leaves: [Int], kind: Kind, sheets: Set<Text>) -> Int {
  sheets.count(sheet => leaves.any(leaf => sheet.starts_with("{leaf}.{kind.name}")))
}

fn between(from: Int, to: Int, route: [Int]) -> Text {
  "between {landmark(route[from], route)} and {landmark(route[to], route)}"
}

fn landmark(leaf: Int, route: [Int]) -> Text {
  if leaf == route.min() { return "the front cover" }
  if leaf == route.max() { "the back cover" } else { "leaf {leaf}" }
}

pub fn Model.labels(self) -> List<Text?> { @shots.map(shows => @label(shows)) }

// The leaves that are there, and each slip or panel that a shot is labeled as.
pub fn Model.sheets(self, labels: [Text?]) -> Set<Text> {
  route = @walks[0].route
  var sheets = Set.of(route[1..route.size - 1].map(leaf => "{leaf}"))
  for label in labels {
    if label is some(page) { _ = sheets.add(page[..page.size - 1]) }
  }

  sheets
}

// Each shot belongs in exactly one of these.
pub data Record {
  chosen: Map<Text, Text> = Map(),
  replaced: List<List<Text>> = [],
  set_aside: List<Text> = [],
  unlabeled: List<Text> = [],
}

pub fn Model.record(self, labels: [Text?]) -> Record {
  var record = Record {}
  lines = List.filled_by(labels.size, shot => @line_of(shot))
  for shot, label in labels {
    if @why_set_aside(shot) is some(why) {
      record.set_aside.push("i{shot} {label else "-"} {why}")
      continue
    }

    best = @best_take(shot, labels, lines)
    if best != shot {
      record.replaced.push(["i{shot}", label else "-", "i{best}"])
    } else if label is some(page) {
      record.chosen[page] = "i{shot}"
    } else {
      record.unlabeled.push("i{shot} {@describe(@shots[shot])}")
    }
  }

  record
}

// Of the usable shots that are like this one, the one whose line comes last.
fn Model.best_take(self, shot: Int, labels: [Text?], lines: [Int]) -> Int {
  var best = shot
  for other in 0..labels.size {
    is_alike = if labels[shot] is none {
      @shots[other] == @shots[shot]
    } else {
      labels[other] == labels[shot]
    }

    if is_alike and @why_set_aside(other) is none and lines[other] > lines[best] { best = other }
  }

  best
}
