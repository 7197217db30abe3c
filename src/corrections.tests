// A generated log with corrections is checked against the same log, rewritten by hand as if it had
// been logged right at first. model_checks.tests checks what a log like that should get.
import ./helpers { Answer, Section, answer_to, chosen_in, rows_of, set_aside_in }
import ./old_model

// A line names an image by counting back from the latest.
type Back = Int where 0 <= it <= 5
type Kind = shot | slip | foldout | extra

type Entry =
  | shot
  | slip
  | foldout
  | skip
  | retake(of: Back?)
  | pickup(is_slip: Bool)
  | mark(Back, leaf: Back)
  | reject(Back)
  | amend(Back, Kind)
  | late_skip(Back, is_before: Bool)
  | keep(Back)

// A batch is kept if the log is accepted with all of it, so one line can rescue another.
type Batch = List<Entry> where it.size <= 4
type Batches = List<Batch> where it.size <= 8

// `first` is the image of its first take.
data Take { image: Text, first: Text, is_pickup: Bool = false }

// Each line as it's logged, and as it would be if every retake named the image that it replaces.
data Logged { lines: List<Text> = [], explicit: List<Text> = [], takes: List<Take> = [] }

fn Logged.write(edit self, line: Str) {
  @lines.push(line)
  @explicit.push(line)
}

// Leaves out a line that's wrong in itself. The tests in cases/ have those.
fn Logged.add(edit self, entry: Entry) {
  image = "i{@takes.size}"
  match entry {
    :shot | :slip | :foldout => {
      command = if entry == :shot { "shot" } else if entry == :slip { "slip" } else { "foldout" }
      @write("{command} {image}")
      @takes.push(Take { image, first: image })
    }
    :skip => @write("skip")
    :retake(of) => if @named(of else 0) is some(earlier) {
      @lines.push(
        if of is none and @has_shot_on_stand() {
          "retake {image}"
        } else {
          "retake {image} of {earlier.image}"
        }
      )

      @explicit.push("retake {image} of {earlier.image}")
      @takes.push(Take { ..earlier, image })
    }
    :pickup(is_slip) => {
      @write("pickup {image} {if is_slip { "0.slip1r" } else { "1r" }}")
      @takes.push(Take { image, first: image, is_pickup: true })
    }
    :mark(back, leaf) => if @named(back) is some(named) { @write("mark {named.image} {leaf + 1}") }
    :reject(back) => if @named(back) is some(named) { @write("reject {named.image} too dark") }
    :amend(back, kind) => if @named(back) is some(named) and not named.is_pickup {
      @write("amend {named.image} {kind.name}")
    }
    :late_skip(back, is_before) => if @named(back) is some(named) and not named.is_pickup {
      @write("skip {if is_before { "before" } else { "after" }} {named.image}")
    }
    :keep(back) => if @named(back) is some(named) { @write("keep {named.image}") }
  }
}

fn Logged.named(self, back: Back) -> Take? {
  if @takes.is_empty() { none } else { @takes[@takes.size - 1 - back % @takes.size] }
}

fn Logged.has_shot_on_stand(self) -> Bool {
  latest = @lines.last_where(line => not is_correction(line) and not line.starts_with("mark"))
  latest is some(line) and line is not "skip" | "turn"
}

fn is_correction(line: Str) -> Bool {
  line.words().list() is ["reject" | "amend" | "keep", ..] | ["skip", _, _]
}

fn Logged.first_take(self, image: Str) -> Text {
  @takes.first_where(each => each.image == image)?.first else panic("it was shot earlier")
}

// Returns the lines that should have been logged, each with its number in the real log.
fn Logged.rewritten(self) -> List<(Int, Text)> {
  var kinds = Map<Text, Text>(), skips = List<Text>()
  for line in @explicit {
    match line.words().list() {
      ["amend", image, kind] => kinds[@first_take(image)] = kind
      ["skip", neighbor, image] => skips.push("{neighbor} {@first_take(image)}")
      else => {}
    }
  }

  var right = List<(Int, Text)>(), after_leaves = List<Text>()
  for i, line in @explicit {
    match line.words().list() {
      ["amend", ..] | ["skip", _, _] => {}
      [command, image] if command is "shot" | "slip" | "foldout" => {
        kind = kinds.get(image) else "{command}"
        for _ in 0..skips.count(skip => skip == "before {image}") { right.push((i + 1, "skip")) }
        if kind != "extra" { right.push((i + 1, "{kind} {image}")) }
        for _ in 0..skips.count(skip => skip == "after {image}") {
          if kind == "shot" { after_leaves.push(image) } else { right.push((i + 1, "skip")) }
        }
      }
      [_, image, ..] if kinds.get(@first_take(image)) == "extra" => {}
      else => right.push((i + 1, line))
    }
  }

  // These go below their leaves' last panels, as all the other corrections have left them.
  for image in after_leaves {
    var last = right.find_where(((_, line)) => line == "shot {image}") else panic("it's a `shot`")
    for at in last + 1..right.size {
      command = right[at].1.words().first()
      if command is "shot" | "skip" | "turn" { break }
      if command is "foldout" { last = at }
    }

    right.insert(last + 1, (right[last].0, "skip"))
  }

  right
}

// Returns whether the log is accepted.
fn Logged.check(self) -> Bool {
  rewritten = @rewritten()
  right = rewritten.map(((_, line)) => line)

  // Counts seldom agree by chance, so this one is right for the pass that's under way.
  pass = right[(right.find("turn") else 0)..]
  count: Text = "leaves {pass.count(line => line == "skip" or line.starts_with("shot"))}"

  answer = answer_to(@lines + [count])
  check_without_keeps(@lines + [count], answer)
  match answer_to(right + [count]) {
    :refused(line_number, message) => {
      expect answer == :refused(line_number.map(number => rewritten[number - 1].0), message)
      false
    }
    :printed(expected) => {
      :printed(report) = answer else panic("a log that was put right is refused: {answer}")
      for section in same_sections {
        expect rows_of(report, section) == rows_of(expected, section)
      }

      expect set_aside_in(report).filter(row => not row.ends_with("extra"))
        == set_aside_in(expected)
      @check_record(report)

      was = old_model.old_shots(@lines.filter(line => not is_correction(line)) + [count])
      expect rows_of(report, :old_order) == old_model.old_order(was)
      true
    }
  }
}

const same_sections: List<Section> = [:new_order, :replaced, :unlabeled, :disagreeing, :needed]

// A `keep` changes no label and no count, and neither causes nor prevents a refusal.
fn check_without_keeps(log: [Text], answer: Answer) {
  if not log.any(line => line.starts_with("keep")) { return }
  without = answer_to(log.map(line => if line.starts_with("keep") { "" } else { line }))
  (:printed(report), :printed(plain)) = (answer, without) else {
    expect answer == without
    return
  }

  for section in sections_without_choices {
    expect rows_of(report, section) == rows_of(plain, section)
  }

  expect set_aside_in(report) == set_aside_in(plain)
  expect chosen_in(report).keys() == chosen_in(plain).keys()
}

const sections_without_choices: List<Section> = [:old_order, :renamed, :disagreeing, :needed]

// Every image is in exactly one section.
fn Logged.check_record(self, report: Str) {
  listed = rows_of(report, :replaced) + set_aside_in(report) + rows_of(report, :unlabeled)
  images = chosen_in(report).values() + listed.map(row => "{row.cut(' ').0}")
  expect images.sorted() == @takes.map(each => each.image).sorted()
}

test "corrections give the same report as logging it right at first" (
  fronts: Batches,
  backs: Batches,
) {
  var logged = Logged {}
  for side, batches in [fronts, backs] {
    if side == 1 { logged.write("turn") }
    for batch in batches {
      var longer = copy logged
      for entry in batch { longer.add(entry) }
      if longer.check() { logged = longer }
    }
  }
}
