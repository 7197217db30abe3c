// A slow, plain version of the new labeling, written from README.md. Unlike a real photographer,
// its sessions may have any number of shots, slips and panels anywhere.
import ./helpers { answer_to, chosen_in, needed_in, report_on, rows_of, section_of, set_aside_in }
import ./old_model

type Few = Int where 0 <= it <= 2
type Slack = Int where -1 <= it <= 1

type Step =
  | shot
  | skip
  | slip
  | panel
  | marked(leaves_passed: Few)
  | late_mark(u8, off_by: Slack, first_read_as: u8?)
  | retake(u8)
  | retake_latest
  | pickup(u8, of: Kind, number: Few)
  | recount(u8)
  | reject(u8, reason: Few)
  | extra
  | keep(u8)

// Something that a pass counted. Its mark is an index in the pass's route.
data Item { kind: Kind, mark: Int? = none }
type Kind = leaf | slip | fold

// A route lists the leaves that are there, between the two covers, in shooting order.
data Walk { letter: Text, route: List<Int>, items: List<Item> = [] }

type Shows = item(walk: Size, index: Size) | label(Text) | extra

type Model {
  log: List<Text>,
  walks: List<Walk>,
  shots: List<Shows> = [],
  reasons: Map<Int, Text> = Map(),
}

fn Model.photograph(edit self, command: Str, operands: Str, shows: Shows) {
  @log.push("{command} i{@shots.size} {operands}")
  @shots.push(shows)
}

fn Model.count(edit self, walk: Size, command: Str, item: Item) {
  @photograph(command, "", :item(walk, @walks[walk].items.size))
  @walks[walk].items.push(item)
}

// Leaves out a step that the log would be refused for. cases/ has those that aren't tried here.
fn Model.take_step(edit self, walk: Size, step: Step) {
  if step is :slip | :panel and @has_left_the_pass() {
    line = if step == :slip { "slip extra" } else { "foldout extra" }
    expect answer_to(@log + [line]) is :refused(some(_), message)
      and message.ends_with("above the pickup")
    return
  }

  Walk { letter, route, items } = copy @walks[walk]
  match step {
    :shot => @count(walk, "shot", Item { kind: :leaf })
    :slip => @count(walk, "slip", Item { kind: :slip })
    :panel => if items.last() is some(last) and last.kind != :slip {
      @count(walk, "foldout", Item { kind: :fold })
    }
    :skip => {
      @log.push("skip")
      @walks[walk].items.push(Item { kind: :leaf })
    }
    :marked(leaves_passed) => {
      mark = (items.filter_map(item => item.mark).last() else 0) + 1 + leaves_passed
      if mark >= route.size - 1 { return }
      @count(walk, "shot", Item { kind: :leaf, mark })
      @log.push("mark i{@shots.size - 1} {route[mark]}")
    }
    :late_mark(pick, off_by, first_read_as) => if @shots.size > 0 {
      @mark(@shots.size - 1 - Int(pick) % @shots.size, off_by, first_read_as)
    }
    :retake(pick) => if @shots.size > 0 {
      earlier = Int(pick) % @shots.size
      @photograph("retake", "of i{earlier}", @shots[earlier])
    }
    :retake_latest => if @has_shot_on_stand() { @photograph("retake", "", @shots[@shots.size - 1]) }
    :pickup(pick, kind, number) => if route.size > 2 {
      part = if kind == :leaf { "" } else { ".{kind.name}{number + 1}" }
      label = "{route[1 + Int(pick) % (route.size - 2)]}{part}{letter}"
      @photograph("pickup", label, :label(label))
    }
    :recount(count) => @log.push("leaves {count % 8}")
    :reject(pick, reason) => if @shots.size > 0 {
      shot = @shots.size - 1 - Int(pick) % @shots.size
      @reasons[shot] = ["dark", "out of focus", "extra"][reason]
      @log.push("reject i{shot} {@reasons[shot]}")
    }
    :extra => {
      @photograph("slip", "", :extra)
      @log.push("amend i{@shots.size - 1} extra")
    }
    :keep(pick) => if @shots.size > 0 {
      @log.push("keep i{@shots.size - 1 - Int(pick) % @shots.size}")
    }
  }
}

fn Model.has_left_the_pass(self) -> Bool {
  latest = @log.last_where(line => line.words().first() is "shot" | "skip" | "turn" | "pickup")
  latest is some(line) and line.starts_with("pickup")
}

fn Model.has_shot_on_stand(self) -> Bool {
  latest = @log.last_where(
    line => line.words().first() is not "leaves" | "missing" | "mark" | "reject" | "amend" | "keep"
  )
  latest is some(line) and line is not "skip" | "turn"
}

// Marks a shot of either pass, or a retake, whether or not its leaf has a mark already. The leaf
// may be misread at first, as any number at all, and is then corrected by way of its first shot.
fn Model.mark(edit self, shot: Size, off_by: Slack, first_read_as: u8?) {
  :item(walk, index) = copy @shots[shot] else return
  Walk { route, items, .. } = copy @walks[walk]
  if items[index].kind != :leaf { return }
  start = (items[..index].find_last_where(item => item.mark is not none) else -1) + 1
  from = items.get(start - 1)?.mark else 0
  to = items[index + 1..].filter_map(item => item.mark).first() else route.size - 1
  mark = from + items[start..=index].count(item => item.kind == :leaf) + off_by
  if not (from < mark < to) { return }

  @walks[walk].items[index].mark = mark
  if first_read_as is some(leaf) {
    first_shot = @shots.find(@shots[shot]) else panic("a shot matches itself")
    @log.extend(["mark i{shot} {leaf}", "mark i{first_shot} {route[mark]}"])
  } else {
    @log.push("mark i{shot} {route[mark]}")
  }
}

// The leaf that an item is, folds out of or lies after, if the count around it is right.
fn Walk.leaf_of(self, index: Int) -> Int? {
  start = (@items[..=index].find_last_where(item => item.mark is not none) else -1) + 1
  end = start + (@items[start..].find_where(item => item.mark is not none) else @items.size - start)
  from = @items.get(start - 1)?.mark else 0
  to = @items.get(end)?.mark else @route.size - 1
  at = from + @items[start..index + 1].count(item => item.kind == :leaf)
  kind = @items[index].kind
  if at == from and kind != :slip { return @route[at] }
  if @items[start..end].count(item => item.kind == :leaf) != to - from - 1 { return none }
  if kind == :slip { min(@route[at], @route[at + 1]) } else { @route[at] }
}

fn Walk.all_of(self, kind: Kind, leaf: Int) -> List<Int> {
  var found = List<Int>()
  for i, item in @items {
    if item.kind == kind and @leaf_of(i) == leaf { found.push(i) }
  }

  if @letter == "v" { found.reverse() }
  found
}

// Each place where a panel or a slip would have been named for a leaf, had the pass shot one.
fn Walk.places(self) -> List<(Kind, Int)> {
  var found = List<(Kind, Int)>()
  for at in 0..=@items.size {
    for kind in [Kind.fold, Kind.slip] {
      var supposed = copy self
      supposed.items.insert(at, Item { kind })
      if supposed.leaf_of(at) is some(leaf) { _ = found.push_unique((kind, leaf)) }
    }
  }

  found
}

fn Model.label(self, shows: Shows) -> Text? {
  match shows {
    :label(label) => label
    :extra => none
    :item(walk, index) => {
      leaf = try @walks[walk].leaf_of(index)
      kind = @walks[walk].items[index].kind
      letter = @walks[walk].letter
      if kind == :leaf { return "{leaf}{letter}" }
      group = @walks[walk].all_of(kind, leaf)
      if group.size < @walks[1 - walk].all_of(kind, leaf).size { return none }
      if @shortages(walk).any(short => short.kind == kind and short.leaves.has(leaf)) {
        return none
      }

      "{leaf}.{kind.name}{(try group.find(index)) + 1}{letter}"
    }
  }
}

// `leaves` are those that the slips or panels would have been named for.
data Shortage { kind: Kind, leaves: List<Int>, row: Text }

// Where this pass kept count, but shot fewer slips or panels than the other, which didn't.
fn Model.shortages(self, walk: Size) -> List<Shortage> {
  (own, other) = (@walks[walk], @walks[1 - walk])
  var found = List<Shortage>()
  for stretch in reverse other.miscounted_stretches() {
    // Two stretches overlap if a slip could be in both.
    gaps = other.leaves_in(stretch, :slip)
    if own.miscounted_stretches()
        .any(its => own.leaves_in(its, :slip).any(leaf => gaps.has(leaf))) {
      continue
    }

    place = between(stretch.to, stretch.from, other.route)
    for (kind, noun) in [(Kind.fold, "panels"), (Kind.slip, "slips")] {
      leaves = other.leaves_in(stretch, kind)
      (counted, expected) = (own.placed_on(leaves, kind), other.seen_in(stretch, kind))
      row = "of the {noun} {place} {counted} {expected}"
      if counted < expected { found.push(Shortage { kind, leaves, row }) }
    }
  }

  found
}

fn Model.why_set_aside(self, shot: Int) -> Text? {
  if @shots[shot] == :extra { "extra" } else { "rejected: {try @reasons.get(shot)}" }
}

// The last line that keeps a shot, or else the one that photographs it.
fn Model.line_of(self, shot: Int) -> Int {
  kept = @log.find_last_where(line => line == "keep i{shot}")
  kept else @log.find_where(line => line.contains(" i{shot} ")) else panic("it was photographed")
}

fn Model.describe(self, shows: Shows) -> Text {
  :item(walk, index) = shows else panic("a pickup always has a label")
  kind = @walks[walk].items[index].kind
  "{["front", "back"][walk]} of a {if kind == :fold { "panel" } else { kind.name }}"
}

// The rows of :disagreeing for one pass: its stretches, and then its slips and panels.
fn Model.disagreements(self, walk: Size) -> List<Text> {
  side = ["fronts", "backs"][walk]
  route = @walks[walk].route
  var rows = @walks[walk].miscounted_stretches().map(stretch => {
    "{side} {between(stretch.from, stretch.to, route)} {stretch.counted} {stretch.expected()}"
  })

  for (kind, leaf) in @walks[walk].places() {
    own = @walks[walk].all_of(kind, leaf).size
    other = @walks[1 - walk].all_of(kind, leaf).size
    group = if kind == :fold { "foldout on" } else { "slips after" }
    if own < other {
      rows.push("{side} of the {group} {landmark(leaf, route)} {own} {other}")
    }
  }

  rows + @shortages(walk).map(short => "{side} {short.row}")
}

// A stretch, by the indexes of its ends in the route and in the items, and the leaves counted in
// it.
data Stretch { from: Int, to: Int, start: Int, end: Int, counted: Int }

fn Stretch.expected(self) -> Int { @to - @from - 1 }

fn Walk.miscounted_stretches(self) -> List<Stretch> {
  var found = List<Stretch>(), from = 0, start = 0, counted = 0
  for end, item in @items + [Item { kind: :leaf, mark: @route.size - 1 }] {
    if item.mark is some(to) {
      stretch = Stretch { from, to, start, end, counted }
      if counted != stretch.expected() { found.push(stretch) }
      (from, start, counted) = (to, end, 0)
    } else if item.kind == :leaf {
      counted += 1
    }
  }

  found
}

// The leaves that a stretch's slips or panels could be named for.
fn Walk.leaves_in(self, stretch: Stretch, kind: Kind) -> List<Int> {
  leaves = @route[stretch.from..=stretch.to].sorted()
  if kind == :slip { leaves[..leaves.size - 1] } else { leaves }
}

// A stretch's slips or panels with no place and, if it has any, those that do have one there.
fn Walk.seen_in(self, stretch: Stretch, kind: Kind) -> Int {
  var unplaced = 0
  for i in stretch.start..stretch.end {
    if @items[i].kind == kind and @leaf_of(i) is none { unplaced += 1 }
  }

  if unplaced == 0 { 0 } else { unplaced + @placed_on(@leaves_in(stretch, kind), kind) }
}

fn Walk.placed_on(self, leaves: [Int], kind: Kind) -> Int {
  leaves.sum(leaf => @all_of(kind, leaf).size)
}

// The rows that ask for this pass's slips and panels by number, given the reading order's sheets.
fn Walk.unnamed_rows(self, side: Str, sheets: Set<Text>) -> List<Text> {
  var rows = List<Text>()
  for stretch in @miscounted_stretches() {
    place = between(stretch.from, stretch.to, @route)
    for (kind, noun) in [(Kind.fold, "panel"), (Kind.slip, "slip")] {
      lacking = @seen_in(stretch, kind) - sheets_on(@leaves_in(stretch, kind), kind, sheets)
      if lacking > 0 { rows.push("{side} {lacking.with_noun(noun)} {place}") }
    }
  }

  rows
}

fn sheets_on(leaves: [Int], kind: Kind, sheets: Set<Text>) -> Int {
  sheets.count(sheet => leaves.any(leaf => sheet.starts_with("{leaf}.{kind.name}")))
}

fn between(from: Int, to: Int, route: [Int]) -> Text {
  "between {landmark(route[from], route)} and {landmark(route[to], route)}"
}

fn landmark(leaf: Int, route: [Int]) -> Text {
  if leaf == route.min() { return "the front cover" }
  if leaf == route.max() { "the back cover" } else { "leaf {leaf}" }
}

// Makes the log of a volume with these leaves missing, whose passes take these steps.
fn model_of(is_missing: [Bool], fronts: [Step], backs: [Step]) -> Model {
  var log: List<Text> = ["leaves {is_missing.size}"], present = List<Int>()
  for i, is_gone in is_missing {
    if is_gone { log.push("missing {i + 1}") } else { present.push(i + 1) }
  }

  route: List<Int> = [0] + present + [is_missing.size + 1]
  var model = Model {
    log,
    walks: [Walk { letter: "r", route }, Walk { letter: "v", route: route.reversed() }],
  }

  for step in fronts { model.take_step(0, step) }
  model.log.push("turn")
  for step in backs { model.take_step(1, step) }
  model.log.push("leaves {is_missing.size}")  // This corrects any recount.
  model
}

fn Model.labels(self) -> List<Text?> { @shots.map(shows => @label(shows)) }

// The leaves that are there, and each slip or panel that a shot is labeled as.
fn Model.sheets(self, labels: [Text?]) -> Set<Text> {
  route = @walks[0].route
  var sheets = Set.of(route[1..route.size - 1].map(leaf => "{leaf}"))
  for label in labels {
    if label is some(page) { _ = sheets.add(page[..page.size - 1]) }
  }

  sheets
}

// Each shot belongs in exactly one of these.
data Record {
  chosen: Map<Text, Text> = Map(),
  replaced: List<List<Text>> = [],
  set_aside: List<Text> = [],
  unlabeled: List<Text> = [],
}

fn Model.record(self, labels: [Text?]) -> Record {
  var record = Record {}
  lines = List.filled_by(labels.size, shot => @line_of(shot))
  for shot, label in labels {
    if @why_set_aside(shot) is some(why) {
      record.set_aside.push("i{shot} {label else "-"} {why}")
      continue
    }

    best = @best_take(shot, labels, lines)
    if best != shot {
      record.replaced.push(["i{shot}", label else "-", "i{best}"])
    } else if label is some(page) {
      record.chosen[page] = "i{shot}"
    } else {
      record.unlabeled.push("i{shot} {@describe(@shots[shot])}")
    }
  }

  record
}

// Of the usable shots that are like this one, the one whose line comes last.
fn Model.best_take(self, shot: Int, labels: [Text?], lines: [Int]) -> Int {
  var best = shot
  for other in 0..labels.size {
    is_alike = if labels[shot] is none {
      @shots[other] == @shots[shot]
    } else {
      labels[other] == labels[shot]
    }

    if is_alike and @why_set_aside(other) is none and lines[other] > lines[best] { best = other }
  }

  best
}

// Compares every section of the report on the model's log.
fn check_report(model: Model) {
  report = report_on(model.log)
  labels = model.labels()
  record = model.record(labels)
  check_record(report, record)
  check_needed(report, model, model.sheets(labels), record.chosen)
  expect rows_of(report, :disagreeing) == model.disagreements(0) + model.disagreements(1)
  check_old_names(report, model.log, labels)
}

fn check_record(report: Str, record: Record) {
  expect chosen_in(report) == record.chosen
  expect section_of(report, :replaced) == record.replaced
  expect set_aside_in(report) == record.set_aside
  expect rows_of(report, :unlabeled) == record.unlabeled
}

fn check_needed(report: Str, model: Model, sheets: Set<Text>, chosen: Map<Text, Text>) {
  pages = sheets.map(sheet => "{sheet}r") + sheets.map(sheet => "{sheet}v")
  expect needed_in(report).sorted() == pages.filter(page => not chosen.has(page)).sorted()

  // Each side's named pages are followed by the slips and panels that it asks for by number.
  var needed = List<Text>()
  named = rows_of(report, :needed).filter(row => not row.contains("between"))
  for walk, side in ["front", "back"] {
    needed += named.filter(row => row.starts_with(side))
    needed += model.walks[walk].unnamed_rows(side, sheets)
  }

  expect rows_of(report, :needed) == needed
}

fn check_old_names(report: Str, log: [Text], labels: [Text?]) {
  old_shots = old_model.old_shots(log)
  var renamed = List<Text>()
  for shot, was in old_shots {
    if labels[shot] != was.label() {
      renamed.push("i{shot} {was.label()} {labels[shot] else "-"}")
    }
  }

  expect rows_of(report, :old_order) == old_model.old_order(old_shots)
  expect rows_of(report, :renamed) == renamed
}

test "the report matches a plain model" (
  is_missing: List<Bool>,
  fronts: List<Step>,
  backs: List<Step>,
) {
  check_report(model_of(is_missing, fronts, backs))
}

// Counts seldom agree by chance, so here both passes have the right number of leaves.
test "the report matches a plain model where the counts agree" (between: List<(Extras, Extras)>) {
  var fronts = List<Step>(), backs = List<Step>()
  for (front, back) in between {
    fronts += [:shot] + front
    backs += back + [:shot]
  }

  check_report(model_of(List.filled(between.size, false), fronts, backs))
}

type Extras = List<Step> where it.size <= 3 and it.all(step => keeps_the_count(step))

fn keeps_the_count(step: Step) -> Bool {
  match step {
    :shot | :skip | :marked(_) => false
    :late_mark(_, off_by, _) => off_by == 0
    else => true
  }
}

// A `keep` seldom has rivals by chance, so here every image is of one page, or has no label.
test "the report matches a plain model where one page has many takes" (
  is_miscounted: Bool,
  takes: List<Take>,
) {
  steps = takes.map(each => match each {
    :retake => Step.retake(0)
    :pickup => Step.pickup(0, :leaf, 0)
    :keep(back) => Step.keep(back)
    :reject(back) => Step.reject(back, 0)
  })

  check_report(model_of(List.filled(1 + Int(is_miscounted), false), [:shot] + steps, []))
}

type Take = retake | pickup | keep(u8) | reject(u8)

// The passes seldom have slips or panels at the same place by chance, so here they often do.
test "the report matches a plain model where each leaf has slips and panels" (leaves: FewLeaves) {
  var fronts = List<Step>(), backs = List<Step>()
  for (front, back) in leaves {
    fronts += front.steps()
    backs += back.steps()
  }

  // Each pass also has a slip inside the cover that it starts at.
  check_report(model_of(List.filled(leaves.size, false), [:slip] + fronts, [:slip] + backs))
}

// The model is too slow for a long volume that's this full.
type FewLeaves = List<(Inserts, Inserts)> where it.size <= 6

data Inserts { panels: Few, slips: Few }

fn Inserts.steps(self) -> List<Step> {
  [Step.shot] + List.filled(@panels, Step.panel) + List.filled(@slips, Step.slip)
}

// Here both passes seldom keep count, and their stretches are full of slips, panels and pickups.
test "the report matches a plain model where slips and panels have no place" (
  is_missing: [Bool; 6],
  fronts: Stops,
  backs: Stops,
) {
  check_report(model_of(is_missing, steps_at(fronts), steps_at(backs)))
}

type Stops = List<Stop> where it.size <= 5

data Stop { marked: Few?, inserts: Inserts, pickup: (u8, Kind, Few)?, rejected: List<Few> }

fn steps_at(stops: [Stop]) -> List<Step> {
  var steps: List<Step> = [:slip]
  for stop in stops {
    steps.push(if stop.marked is some(leaves_passed) { :marked(leaves_passed) } else { :shot })
    steps.extend(stop.inserts.steps()[1..])
    if stop.pickup is some((pick, kind, number)) { steps.push(:pickup(pick, kind, number)) }
    for pick in stop.rejected { steps.push(:reject(u8(pick), 0)) }
  }

  steps
}

// Here each pass goes through the volume leaf by leaf, and only loses count here and there. So its
// stretches that disagree are often where the other kept count, or share an end with the other's.
test "the report matches a plain model where a pass loses count in places" (leaves: Visits) {
  fronts = steps_through(leaves.map(((front, _)) => front))
  backs = steps_through(leaves.map(((_, back)) => back).reversed())
  check_report(model_of(List.filled(leaves.size, false), fronts, backs))
}

type Visits = List<(Visit, Visit)> where it.size <= 4

data Visit { handling: Handling, inserts: Inserts }
type Handling = shot | marked | twice(panels_between: Few, marks_first: Bool)

fn steps_through(visits: [Visit]) -> List<Step> {
  var steps = List<Step>(), unmarked = 0
  for Visit { handling, inserts } in visits {
    leaf = if handling == :shot or unmarked > 2 { Step.shot } else { Step.marked(unmarked) }
    unmarked = if leaf == :shot { unmarked + 1 } else { 0 }
    steps += match handling {
      :shot | :marked => [leaf]
      :twice(panels, true) => [leaf] + List.filled(panels, Step.panel) + [Step.shot]
      :twice(panels, false) => [Step.shot] + List.filled(panels, Step.panel) + [leaf]
    }

    steps.extend(inserts.steps()[1..])
  }

  steps
}
