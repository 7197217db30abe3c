// A generated volume is shot by a photographer who makes mistakes, and the report is checked
// against what each image really shows.
import ./helpers { chosen_in, leaf_in, needed_in, needed_title, report_on, section_of }

type Few = Int where 0 <= it <= 2

type Handling =
  | shot
  | marked
  | mismarked(read_as: u8)
  | retaken
  | retaken_late
  | retake_marked
  | skipped
  | missed

data RealLeaf {
  is_lost: Bool,
  panels: Few,
  slips: Few,
  front: Handling,
  back: Handling,
  retaken_insert: Few,  // Which of its panels and of its slips is retaken at once, if any is.
}

// Each image is named for what it really shows, as in 3r, or 3r+ for its retake.
fn shoot_leaf(edit log: List<Text>, edit late: List<Text>, page: Str, handling: Handling) {
  leaf = leaf_in(page)
  match handling {
    :shot => log.push("shot {page}")
    :marked => log.extend(["shot {page}", "mark {page} {leaf}"])
    :mismarked(read_as) => {
      log.extend(["shot {page}", "mark {page} {read_as}"])
      late.push("mark {page} {leaf}")
    }
    :retake_marked => log.extend(["shot {page}", "retake {page}+", "mark {page}+ {leaf}"])
    :retaken => log.extend(["shot {page}", "retake {page}+"])
    :retaken_late => {
      log.push("shot {page}")
      late.push("retake {page}+ of {page}")
    }
    :skipped => log.push("skip")
    :missed => {}
  }
}

fn shoot_insert(edit log: List<Text>, command: Str, page: Str, is_retaken: Bool) {
  log.push("{command} {page}")
  if is_retaken { log.push("retake {page}+") }
}

fn session_on(volume: [RealLeaf]) -> List<Text> {
  var log: List<Text> = ["leaves 3"], late: List<Text> = ["leaves {volume.size}"]
  for i, leaf in volume {
    if leaf.is_lost {
      late.push("missing {i + 1}")
      continue
    }

    shoot_leaf(edit log, edit late, "{i + 1}r", leaf.front)
    if leaf.front != :missed {
      for n in 1..=leaf.panels {
        shoot_insert(edit log, "foldout", "{i + 1}.fold{n}r", n == leaf.retaken_insert)
      }
    }

    for n in 1..=leaf.slips {
      shoot_insert(edit log, "slip", "{i + 1}.slip{n}r", n == leaf.retaken_insert)
    }
  }

  log.push("turn")
  for i in reverse 0..volume.size {
    leaf = volume[i]
    if leaf.is_lost { continue }
    for n in reverse 1..leaf.slips + 1 {
      shoot_insert(edit log, "slip", "{i + 1}.slip{n}v", n == leaf.retaken_insert)
    }

    shoot_leaf(edit log, edit late, "{i + 1}v", leaf.back)
    if leaf.back == :missed { continue }
    for n in reverse 1..leaf.panels + 1 {
      shoot_insert(edit log, "foldout", "{i + 1}.fold{n}v", n == leaf.retaken_insert)
    }
  }

  log + late
}

test "no image gets another page's label, whichever leaves were missed" (volume: List<RealLeaf>) {
  log = session_on(volume)
  report = report_on(log)
  chosen = chosen_in(report)
  for label, image in chosen {
    was_retaken = log.any(line => line.starts_with("retake {label}+"))
    expect image == if was_retaken { "{label}+" } else { label }
  }

  needed = needed_in(report)
  for i, leaf in volume {
    for label in ["{i + 1}r", "{i + 1}v"] {
      expect needed.has(label) == (not leaf.is_lost and not chosen.has(label))
    }
  }

  // Once the pages that it names are taken, it names no more.
  finished = report_on(log + needed.map(label => "pickup {label}++ {label}"))
  expect needed_in(finished) == []
}

// Finds what a row such as "front 2 slips between leaf 2 and the back cover" asks for, among the
// volume's sheets that the reading order lacks.
fn sheets_for(row: [Text], volume: [RealLeaf], chosen: Map<Text, Text>) -> List<Text> {
  ends = row[4..].filter_map(word => match word {
    "front" => 0
    "back" => volume.size + 1
    else => word.to_int()
  })

  low = min(ends[0], ends[1])
  var sheets = List<Text>()
  for number in max(low, 1)..max(ends[0], ends[1]) {
    leaf = volume[number - 1]
    if leaf.is_lost { continue }
    if row[2].starts_with("slip") {
      for n in 1..=leaf.slips { sheets.push("{number}.slip{n}") }
    } else if number > low {
      for n in 1..=leaf.panels { sheets.push("{number}.fold{n}") }
    }
  }

  sheets.retain(sheet => not chosen.has("{sheet}r") and not chosen.has("{sheet}v"))
  count = row[1].to_int() else panic("the row begins with a number")
  expect count <= sheets.size  // Nobody is sent to look for what isn't there.
  sheets[..count]
}

test "no slip or panel is left out once nothing is needed" (volume: List<RealLeaf>) {
  var log = session_on(volume)
  loop {
    report = report_on(log)
    [row, ..] = section_of(report, needed_title) else break
    var labels = needed_in(report)
    if labels.is_empty() {
      letter = if row[0] == "front" { "r" } else { "v" }
      labels = sheets_for(row, volume, chosen_in(report)).map(sheet => "{sheet}{letter}")
    }

    // A page that was asked for twice would repeat a name, and get the log refused.
    log += labels.map(label => "pickup {label}++ {label}")
  }

  // A pass sees every slip, but misses a leaf's panels along with the leaf.
  labels = chosen_in(report_on(log)).keys()
  present = volume.filter(leaf => not leaf.is_lost)
  expect labels.count(label => label.contains("slip")) == 2 * present.sum(leaf => leaf.slips)
  panels = labels.count(label => label.contains("fold"))
  expect panels >= 2 * present.filter(leaf => leaf.front != :missed).sum(leaf => leaf.panels)
  expect panels >= 2 * present.filter(leaf => leaf.back != :missed).sum(leaf => leaf.panels)
}

test "every shot is labeled if no leaf was missed" (volume: List<RealLeaf>) {
  careful = volume.map(leaf => RealLeaf {
    ..leaf,
    front: if leaf.front == :missed { :shot } else { leaf.front },
    back: if leaf.back == :missed { :shot } else { leaf.back },
  })

  report = report_on(session_on(careful))
  expect section_of(report, "Shots with no label") == []
  expect section_of(report, "Counts that disagree") == []
}

// A side that's shot, and then retaken before any other is. Each retake names any of the side's
// shots so far, or none.
data Sitting { retakes: List<u8?>, is_marked: Bool }

fn sit(edit log: List<Text>, page: Str, sitting: Sitting?) {
  some(Sitting { retakes, is_marked }) = sitting else {
    log.push("skip")
    return
  }

  log.push("shot {page}.0")
  if is_marked { log.push("mark {page}.0 {leaf_in(page)}") }
  for latest, pick in retakes {
    earlier = if pick is some(n) { "of {page}.{Int(n) % (latest + 1)}" } else { "" }
    log.push("retake {page}.{latest + 1} {earlier}")
  }
}

test "no name differs without a slip, a foldout, a late retake or a missed leaf" (
  volume: List<(Sitting?, Sitting?)>,
) {
  var log: List<Text> = ["leaves {volume.size}"]
  for i, (front, _) in volume { sit(edit log, "{i + 1}r", front) }
  log.push("turn")
  for i, (_, back) in reverse volume { sit(edit log, "{i + 1}v", back) }

  expect section_of(report_on(log), "Images with different names") == []
}
