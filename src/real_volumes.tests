// A generated volume is shot by a photographer who makes mistakes, and the report is checked
// against what each image really shows.
import ./helpers { chosen_in, leaf_in, needed_in, report_on, section_of }
import ./pages { Side }

type Few = Int where 0 <= it <= 2

type Handling =
  | shot
  | marked
  | mismarked(read_as: u8)
  | retaken
  | retaken_late
  | retake_marked
  | skipped
  | missed

data RealLeaf {
  is_missing: Bool,
  panels: Few,
  slips: Few,
  front: Handling,
  back: Handling,
  retaken_insert: Few,  // Which of its panels and of its slips is retaken at once, if any is.
}

// Each image is named for what it really shows, as in 3r, or 3r+ for its retake.
fn shoot_leaf(edit log: List<Text>, edit late: List<Text>, page: Str, handling: Handling) {
  leaf = leaf_in(page)
  match handling {
    :shot => log.push("shot {page}")
    :marked => log.extend(["shot {page}", "mark {page} {leaf}"])
    :mismarked(read_as) => {
      log.extend(["shot {page}", "mark {page} {read_as}"])
      late.push("mark {page} {leaf}")
    }
    :retake_marked => log.extend(["shot {page}", "retake {page}+", "mark {page}+ {leaf}"])
    :retaken => log.extend(["shot {page}", "retake {page}+"])
    :retaken_late => {
      log.push("shot {page}")
      late.push("retake {page}+ of {page}")
    }
    :skipped => log.push("skip")
    :missed => {}
  }
}

fn shoot_insert(edit log: List<Text>, command: Str, page: Str, is_retaken: Bool) {
  log.push("{command} {page}")
  if is_retaken { log.push("retake {page}+") }
}

fn session_on(volume: [RealLeaf]) -> List<Text> {
  var log: List<Text> = ["leaves 3"], late: List<Text> = ["leaves {volume.size}"]
  for i, leaf in volume {
    if leaf.is_missing {
      late.push("missing {i + 1}")
      continue
    }

    shoot_leaf(edit log, edit late, "{i + 1}r", leaf.front)
    if leaf.front != :missed {
      for n in 1..=leaf.panels {
        shoot_insert(edit log, "foldout", "{i + 1}.fold{n}r", n == leaf.retaken_insert)
      }
    }

    for n in 1..=leaf.slips {
      shoot_insert(edit log, "slip", "{i + 1}.slip{n}r", n == leaf.retaken_insert)
    }
  }

  log.push("turn")
  for i in reverse 0..volume.size {
    leaf = volume[i]
    if leaf.is_missing { continue }
    for n in reverse 1..leaf.slips + 1 {
      shoot_insert(edit log, "slip", "{i + 1}.slip{n}v", n == leaf.retaken_insert)
    }

    shoot_leaf(edit log, edit late, "{i + 1}v", leaf.back)
    if leaf.back == :missed { continue }
    for n in reverse 1..leaf.panels + 1 {
      shoot_insert(edit log, "foldout", "{i + 1}.fold{n}v", n == leaf.retaken_insert)
    }
  }

  log + late
}

test "no image gets another page's label, whichever leaves were missed" (volume: List<RealLeaf>) {
  log = session_on(volume)
  report = report_on(log)
  chosen = chosen_in(report)
  for label, image in chosen {
    was_retaken = log.any(line => line.starts_with("retake {label}+"))
    expect image == if was_retaken { "{label}+" } else { label }
  }

  needed = needed_in(report)
  for i, leaf in volume {
    for label in ["{i + 1}r", "{i + 1}v"] {
      expect needed.has(label) == (not leaf.is_missing and not chosen.has(label))
    }
  }

  // Once the pages that it names are taken, it names no more.
  finished = report_on(log + needed.map(label => "pickup {label}++ {label}"))
  expect needed_in(finished) == []
}

// Finds what a row such as "front 2 slips between leaf 2 and the back cover" asks for, among the
// volume's sheets that the reading order lacks.
fn sheets_for(row: [Text], volume: [RealLeaf], chosen: Map<Text, Text>) -> List<Text> {
  ends = row[4..].filter_map(word => match word {
    "front" => 0
    "back" => volume.size + 1
    else => word.to_int()
  })

  high = max(ends[0], ends[1])
  var sheets = List<Text>()
  for number in max(min(ends[0], ends[1]), 1)..=min(high, volume.size) {
    leaf = volume[number - 1]
    if leaf.is_missing { continue }
    if row[2].starts_with("panel") {
      for n in 1..=leaf.panels { sheets.push("{number}.fold{n}") }
    } else if number < high {
      for n in 1..=leaf.slips { sheets.push("{number}.slip{n}") }
    }
  }

  sheets.retain(sheet => not chosen.has("{sheet}r") and not chosen.has("{sheet}v"))
  count = row[1].to_int() else panic("the row begins with a number")
  expect count <= sheets.size  // Nobody is sent to look for what isn't there.
  sheets[..count]
}

// Takes the pickups that the report asks for until it needs nothing, and returns the chosen pages.
fn pages_after_pickups(session: [Text], volume: [RealLeaf]) -> List<Text> {
  var log = copy session
  loop {
    report = report_on(log)
    [row, ..] = section_of(report, :needed) else return chosen_in(report).keys()
    var labels = needed_in(report)
    if labels.is_empty() {
      letter = if row[0] == "front" { "r" } else { "v" }
      labels = sheets_for(row, volume, chosen_in(report)).map(sheet => "{sheet}{letter}")
    }

    // A page that was asked for twice would repeat a name, and get the log refused.
    log += labels.map(label => "pickup {label}++ {label}")
  }
}

test "no slip or panel is left out once nothing is needed" (volume: List<RealLeaf>) {
  // A pass sees every slip, but misses a leaf's panels along with the leaf.
  labels = pages_after_pickups(session_on(volume), volume)
  present = volume.filter(leaf => not leaf.is_missing)
  expect labels.count(label => label.contains("slip")) == 2 * present.sum(leaf => leaf.slips)
  panels = labels.count(label => label.contains("fold"))
  expect panels >= 2 * present.filter(leaf => leaf.front != :missed).sum(leaf => leaf.panels)
  expect panels >= 2 * present.filter(leaf => leaf.back != :missed).sum(leaf => leaf.panels)
}

fn with_none_missed(volume: [RealLeaf]) -> List<RealLeaf> {
  volume.map(leaf => RealLeaf {
    ..leaf,
    front: if leaf.front == :missed { :shot } else { leaf.front },
    back: if leaf.back == :missed { :shot } else { leaf.back },
  })
}

test "every shot is labeled if no leaf was missed" (volume: List<RealLeaf>) {
  report = report_on(session_on(with_none_missed(volume)))
  expect section_of(report, :unlabeled) == []
  expect section_of(report, :disagreeing) == []
}

type ShortVolume = List<RealLeaf> where it.size <= 5

// One pass shoots a leaf twice, with any number of its panels between the two shots. If the leaf
// is marked, that may be by either shot.
data Doubling { side: Side, leaf: u8, panels_between: Few, is_second_marked: Bool }

fn Doubling.session_on(self, volume: [RealLeaf]) -> List<Text> {
  log = session_on(with_none_missed(volume))
  shots = log.filter(line => line.starts_with("shot") and line.ends_with(@side.letter))
  if shots.is_empty() { return log }
  page = shots[Int(@leaf) % shots.size].trim_prefix("shot ")

  var at = (log.find("shot {page}") else panic("it's in the log")) + 1, panels = 0
  while log[at].words().first() is "mark" | "retake" | "foldout" {
    if log[at].starts_with("foldout") { panels += 1 }
    if panels > @panels_between { break }
    at += 1
  }

  doubled = log[..at] + ["shot again"] + log[at..]
  unmarked = doubled.filter(line => not line.starts_with("mark {page}"))
  if not @is_second_marked or unmarked == doubled { return doubled }
  unmarked + ["mark again {leaf_in(page)}"]
}

fn pages_of(volume: [RealLeaf]) -> List<Text> {
  var sheets = List<Text>()
  for i, leaf in volume {
    if leaf.is_missing { continue }
    sheets.push("{i + 1}")
    for n in 1..=leaf.panels { sheets.push("{i + 1}.fold{n}") }
    for n in 1..=leaf.slips { sheets.push("{i + 1}.slip{n}") }
  }

  sheets.flat_map(sheet => Side.all.map(side => "{sheet}{side.letter}"))
}

// Leaves some of one pass's slips and panels out of the log, along with their retakes.
fn overlooking(log: [Text], side: Side, picks: [u8]) -> List<Text> {
  inserts = log.filter(line => {
    line.words().first() is "slip" | "foldout" and line.ends_with(side.letter)
  })

  if inserts.is_empty() { return log }
  overlooked = picks.map(pick => inserts[Int(pick) % inserts.size].words().list()[1])
  log.filter(line => not overlooked.any(page => line.contains(" {page}")))
}

test "what's asked for completes the volume, even if a leaf was shot twice" (
  volume: ShortVolume,
  doubling: Doubling,
  overlooked: List<u8>,
) {
  log = overlooking(doubling.session_on(volume), doubling.side.other(), overlooked)
  expect pages_after_pickups(log, volume) == pages_of(volume)
}

// Each chosen image of this side is of the page that it's labeled as.
fn expect_true_labels(log: [Text], side: Side) {
  for label, image in chosen_in(report_on(log)) {
    if label.ends_with(side.letter) { expect image.trim_suffix("+") == label }
  }
}

test "overlooking a slip or a panel misnumbers none, if the other pass shot a leaf twice" (
  volume: ShortVolume,
  doubling: Doubling,
  overlooked: List<u8>,
) {
  side = doubling.side.other()
  expect_true_labels(overlooking(doubling.session_on(volume), side, overlooked), side)
}

test "overlooking a slip or a panel misnumbers none, if the other pass missed leaves" (
  volume: ShortVolume,
  side: Side,
  overlooked: List<u8>,
) {
  // A pass misses a leaf's panels along with the leaf, and no log shows what both passes missed.
  leaves = volume.map(leaf => {
    (own, other) = if side == :front { (leaf.front, leaf.back) } else { (leaf.back, leaf.front) }
    kept = if own == :missed { Handling.shot } else { own }
    (front, back) = if side == :front { (kept, other) } else { (other, kept) }
    RealLeaf { ..leaf, front, back, panels: if other == :missed { 0 } else { leaf.panels } }
  })

  expect_true_labels(overlooking(session_on(leaves), side, overlooked), side)
}

test "a missed leaf can be logged late, after the leaf or the slip that came before it" (
  volume: List<RealLeaf>,
) {
  // Here a leaf that's skipped was overlooked at the time, so it has no panels to shoot.
  leaves = with_none_missed(volume).map(leaf => {
    if leaf.front == :skipped or leaf.back == :skipped {
      RealLeaf { ..leaf, panels: 0 }
    } else {
      leaf
    }
  })

  var log = List<Text>(), late = List<Text>(), latest: Text? = none
  for line in session_on(leaves) {
    match line.words().list() {
      ["shot" | "slip", image] => latest = image
      ["turn"] => latest = none
      else => {}
    }

    if line == "skip" and latest is some(image) {
      late.push("skip after {image}")
    } else {
      log.push(line)
    }
  }

  for side in Side.all { expect_true_labels(log + late, side) }
  expect pages_after_pickups(log + late, leaves) == pages_of(leaves)
}

// A side that's shot, and then retaken before any other is. Each retake names any of the side's
// shots so far, or none.
data Sitting { retakes: List<u8?>, is_marked: Bool }

fn sit(edit log: List<Text>, page: Str, sitting: Sitting?) {
  some(Sitting { retakes, is_marked }) = sitting else {
    log.push("skip")
    return
  }

  log.push("shot {page}.0")
  if is_marked { log.push("mark {page}.0 {leaf_in(page)}") }
  for latest, pick in retakes {
    earlier = if pick is some(n) { "of {page}.{Int(n) % (latest + 1)}" } else { "" }
    log.push("retake {page}.{latest + 1} {earlier}")
  }
}

test "no name differs without a slip, a foldout, a late retake or a missed leaf" (
  volume: List<(Sitting?, Sitting?)>,
) {
  var log: List<Text> = ["leaves {volume.size}"]
  for i, (front, _) in volume { sit(edit log, "{i + 1}r", front) }
  log.push("turn")
  for i, (_, back) in reverse volume { sit(edit log, "{i + 1}v", back) }

  expect section_of(report_on(log), :renamed) == []
}
