// Checks the report against the plain models, on logs of several shapes.
import ./helpers { chosen_in, needed_in, report_on, rows_of, section_of, set_aside_in }
import ./model { Kind, Model, Record }
import ./model_logs { Few, Step, model_of }
import ./old_model

// Compares every section of the report on the model's log.
fn check_report(model: Model) {
  report = report_on(model.log)
  labels = model.labels()
  record = model.record(labels)
  check_record(report, record)
  check_needed(report, model, model.sheets(labels), record.chosen)
  expect rows_of(report, :disagreeing) == model.disagreements(0) + model.disagreements(1)
  check_old_names(report, model.log, labels)
}

fn check_record(report: Str, record: Record) {
  expect chosen_in(report) == record.chosen
  expect section_of(report, :replaced) == record.replaced
  expect set_aside_in(report) == record.set_aside
  expect rows_of(report, :unlabeled) == record.unlabeled
}

fn check_needed(report: Str, model: Model, sheets: Set<Text>, chosen: Map<Text, Text>) {
  pages = sheets.map(sheet => "{sheet}r") + sheets.map(sheet => "{sheet}v")
  expect needed_in(report).sorted() == pages.filter(page => not chosen.has(page)).sorted()

  // Each side's named pages are followed by the slips and panels that it asks for by number.
  var needed = List<Text>()
  named = rows_of(report, :needed).filter(row => not row.contains("between"))
  for walk, side in ["front", "back"] {
    needed += named.filter(row => row.starts_with(side))
    needed += model.walks[walk].unnamed_rows(side, sheets)
  }

  expect rows_of(report, :needed) == needed
}

fn check_old_names(report: Str, log: [Text], labels: [Text?]) {
  old_shots = old_model.old_shots(log)
  var renamed = List<Text>()
  for shot, was in old_shots {
    if labels[shot] != was.label() {
      renamed.push("i{shot} {was.label()} {labels[shot] else "-"}")
    }
  }

  expect rows_of(report, :old_order) == old_model.old_order(old_shots)
  expect rows_of(report, :renamed) == renamed
}

test "the report matches a plain model" (
  is_missing: List<Bool>,
  fronts: List<Step>,
  backs: List<Step>,
) {
  check_report(model_of(is_missing, fronts, backs))
}

// Counts seldom agree by chance, so here both passes have the right number of leaves.
test "the report matches a plain model where the counts agree" (between: List<(Extras, Extras)>) {
  var fronts = List<Step>(), backs = List<Step>()
  for (front, back) in between {
    fronts += [:shot] + front
    backs += back + [:shot]
  }

  check_report(model_of(List.filled(between.size, false), fronts, backs))
}

type Extras = List<Step> where it.size <= 3 and it.all(step => keeps_the_count(step))

fn keeps_the_count(step: Step) -> Bool {
  match step {
    :shot | :skip | :marked(_) => false
    :late_mark(_, off_by, _) => off_by == 0
    else => true
  }
}

// A `keep` seldom has rivals by chance, so here every image is of one page, or has no label.
test "the report matches a plain model where one page has many takes" (
  is_miscounted: Bool,
  takes: List<Take>,
) {
  steps = takes.map(each => match each {
    :retake => Step.retake(0)
    :pickup => Step.pickup(0, :leaf, 0)
    :keep(back) => Step.keep(back)
    :reject(back) => Step.reject(back, 0)
  })

  check_report(model_of(List.filled(1 + Int(is_miscounted), false), [:shot] + steps, []))
}

type Take = retake | pickup | keep(u8) | reject(u8)

// The passes seldom have slips or panels at the same place by chance, so here they often do.
test "the report matches a plain model where each leaf has slips and panels" (leaves: FewLeaves) {
  var fronts = List<Step>(), backs = List<Step>()
  for (front, back) in leaves {
    fronts += front.steps()
    backs += back.steps()
  }

  // Each pass also has a slip inside the cover that it starts at.
  check_report(model_of(List.filled(leaves.size, false), [:slip] + fronts, [:slip] + backs))
}

// The model is too slow for a long volume that's this full.
type FewLeaves = List<(Inserts, Inserts)> where it.size <= 6

data Inserts { panels: Few, slips: Few }

fn Inserts.steps(self) -> List<Step> {
  [Step.shot] + List.filled(@panels, Step.panel) + List.filled(@slips, Step.slip)
}

// Here both passes seldom keep count, and their stretches are full of slips, panels and pickups.
test "the report matches a plain model where slips and panels have no place" (
  is_missing: [Bool; 6],
  fronts: Stops,
  backs: Stops,
) {
  check_report(model_of(is_missing, steps_at(fronts), steps_at(backs)))
}

type Stops = List<Stop> where it.size <= 5

data Stop { marked: Few?, inserts: Inserts, pickup: (u8, Kind, Few)?, rejected: List<Few> }

fn steps_at(stops: [Stop]) -> List<Step> {
  var steps: List<Step> = [:slip]
  for stop in stops {
    steps.push(if stop.marked is some(leaves_passed) { :marked(leaves_passed) } else { :shot })
    steps.extend(stop.inserts.steps()[1..])
    if stop.pickup is some((pick, kind, number)) { steps.push(:pickup(pick, kind, number)) }
    for pick in stop.rejected { steps.push(:reject(u8(pick), 0)) }
  }

  steps
}

// Here each pass goes through the volume leaf by leaf, and only loses count here and there. So its
// stretches that disagree are often where the other kept count, or share an end with the other's.
test "the report matches a plain model where a pass loses count in places" (leaves: Visits) {
  fronts = steps_through(leaves.map(((front, _)) => front))
  backs = steps_through(leaves.map(((_, back)) => back).reversed())
  check_report(model_of(List.filled(leaves.size, false), fronts, backs))
}

type Visits = List<(Visit, Visit)> where it.size <= 4

data Visit { handling: Handling, inserts: Inserts }
type Handling = shot | marked | twice(panels_between: Few, marks_first: Bool)

fn steps_through(visits: [Visit]) -> List<Step> {
  var steps = List<Step>(), unmarked = 0
  for Visit { handling, inserts } in visits {
    leaf = if handling == :shot or unmarked > 2 { Step.shot } else { Step.marked(unmarked) }
    unmarked = if leaf == :shot { unmarked + 1 } else { 0 }
    steps += match handling {
      :shot | :marked => [leaf]
      :twice(panels, true) => [leaf] + List.filled(panels, Step.panel) + [Step.shot]
      :twice(panels, false) => [Step.shot] + List.filled(panels, Step.panel) + [leaf]
    }

    steps.extend(inserts.steps()[1..])
  }

  steps
}
