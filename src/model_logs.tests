// Makes a log from generated steps, and notes in a Model what each line shows. Unlike a real
// photographer's, its sessions may have any number of shots, slips and panels anywhere.
import ./helpers { answer_to }
import ./model { Item, Kind, Model, Shows, Walk }

pub type Few = Int where 0 <= it <= 2
pub type Slack = Int where -1 <= it <= 1

pub type Step =
  | shot
  | skip
  | slip
  | panel
  | marked(leaves_passed: Few)
  | late_mark(u8, off_by: Slack, first_read_as: u8?)
  | retake(u8)
  | retake_latest
  | pickup(u8, of: Kind, number: Few)
  | recount(u8)
  | reject(u8, reason: Few)
  | extra
  | keep(u8)

// Makes the log of a volume with these leaves missing, whose passes take these steps.
pub fn model_of(is_missing: [Bool], fronts: [Step], backs: [Step]) -> Model {
  var log: List<Text> = ["leaves {is_missing.size}"], present = List<Int>()
  for i, is_gone in is_missing {
    if is_gone { log.push("missing {i + 1}") } else { present.push(i + 1) }
  }

  route: List<Int> = [0] + present + [is_missing.size + 1]
  var model = Model {
    log,
    walks: [Walk { letter: "r", route }, Walk { letter: "v", route: route.reversed() }],
  }

  for step in fronts { take_step(edit model, 0, step) }
  model.log.push("turn")
  for step in backs { take_step(edit model, 1, step) }
  model.log.push("leaves {is_missing.size}")  // This corrects any recount.
  model
}

// Leaves out a step that the log would be refused for. cases/ has those that aren't tried here.
fn take_step(edit model: Model, walk: Size, step: Step) {
  if step is :slip | :panel and has_left_the_pass(model) {
    line = if step == :slip { "slip extra" } else { "foldout extra" }
    expect answer_to(model.log + [line]) is :refused(some(_), message)
      and message.ends_with("above the pickup")
    return
  }

  Walk { letter, route, items } = copy model.walks[walk]
  match step {
    :shot => count_item(edit model, walk, "shot", Item { kind: :leaf })
    :slip => count_item(edit model, walk, "slip", Item { kind: :slip })
    :panel => if items.last() is some(last) and last.kind != :slip {
      count_item(edit model, walk, "foldout", Item { kind: :fold })
    }
    :skip => {
      model.log.push("skip")
      model.walks[walk].items.push(Item { kind: :leaf })
    }
    :marked(leaves_passed) => {
      mark = (items.filter_map(item => item.mark).last() else 0) + 1 + leaves_passed
      if mark >= route.size - 1 { return }
      count_item(edit model, walk, "shot", Item { kind: :leaf, mark })
      model.log.push("mark i{model.shots.size - 1} {route[mark]}")
    }
    :late_mark(pick, off_by, first_read_as) => if model.shots.size > 0 {
      mark_late(
        edit model,
        model.shots.size - 1 - Int(pick) % model.shots.size,
        off_by,
        first_read_as,
      )
    }
    :retake(pick) => if model.shots.size > 0 {
      earlier = Int(pick) % model.shots.size
      photograph(edit model, "retake", "of i{earlier}", model.shots[earlier])
    }
    :retake_latest => if has_shot_on_stand(model) {
      photograph(edit model, "retake", "", model.shots[model.shots.size - 1])
    }
    :pickup(pick, kind, number) => if route.size > 2 {
      part = if kind == :leaf { "" } else { ".{kind.name}{number + 1}" }
      label = "{route[1 + Int(pick) % (route.size - 2)]}{part}{letter}"
      photograph(edit model, "pickup", label, :label(label))
    }
    :recount(count) => model.log.push("leaves {count % 8}")
    :reject(pick, reason) => if model.shots.size > 0 {
      shot = model.shots.size - 1 - Int(pick) % model.shots.size
      model.reasons[shot] = ["dark", "out of focus", "extra"][reason]
      model.log.push("reject i{shot} {model.reasons[shot]}")
    }
    :extra => {
      photograph(edit model, "slip", "", :extra)
      model.log.push("amend i{model.shots.size - 1} extra")
    }
    :keep(pick) => if model.shots.size > 0 {
      model.log.push("keep i{model.shots.size - 1 - Int(pick) % model.shots.size}")
    }
  }
}

fn photograph(edit model: Model, command: Str, operands: Str, shows: Shows) {
  model.log.push("{command} i{model.shots.size} {operands}")
  model.shots.push(shows)
}

fn count_item(edit model: Model, walk: Size, command: Str, item: Item) {
  photograph(edit model, command, "", :item(walk, model.walks[walk].items.size))
  model.walks[walk].items.push(item)
}

fn has_left_the_pass(model: Model) -> Bool {
  latest = model.log.last_where(line => line.words().first() is "shot" | "skip" | "turn" | "pickup")
  latest is some(line) and line.starts_with("pickup")
}

fn has_shot_on_stand(model: Model) -> Bool {
  latest = model.log.last_where(
    line => line.words().first() is not "leaves" | "missing" | "mark" | "reject" | "amend" | "keep"
  )
  latest is some(line) and line is not "skip" | "turn"
}

// Marks a shot of either pass, or a retake, whether or not its leaf has a mark already. The leaf
// may be misread at first, as any number at all, and is then corrected by way of its first shot.
fn mark_late(edit model: Model, shot: Size, off_by: Slack, first_read_as: u8?) {
  :item(walk, index) = copy model.shots[shot] else return
  Walk { route, items, .. } = copy model.walks[walk]
  if items[index].kind != :leaf { return }
  start = (items[..index].find_last_where(item => item.mark is not none) else -1) + 1
  from = items.get(start - 1)?.mark else 0
  to = items[index + 1..].filter_map(item => item.mark).first() else route.size - 1
  mark = from + items[start..=index].count(item => item.kind == :leaf) + off_by
  if not (from < mark < to) { return }

  model.walks[walk].items[index].mark = mark
  if first_read_as is some(leaf) {
    first_shot = model.shots.find(model.shots[shot]) else panic("a shot matches itself")
    model.log.extend(["mark i{shot} {leaf}", "mark i{first_shot} {route[mark]}"])
  } else {
    model.log.push("mark i{shot} {route[mark]}")
  }
}
