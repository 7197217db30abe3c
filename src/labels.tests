import ./events

// Lists each shot's label, followed by the number of the shot that replaced it, if any did.
fn labels_of(session: Session) -> Text {
  outcomes(session, Placement(session.layout))
    .map(outcome => {
      label = outcome.page?.label() else "?"
      if outcome.fate is :replaced(shot) { "{label}>{shot}" } else { label }
    })
    .join(" ")
}

fn shot_both_ways(leaves: Size, fronts: Size, backs: Size) -> Session {
  var session = Session()
  session.set_leaves(leaves)
  for _ in 0..fronts { session.shoot_leaf() }
  session.turn()
  for _ in 0..backs { session.shoot_leaf() }
  session
}

test "the backs are labeled in reverse" {
  expect labels_of(shot_both_ways(3, 3, 3)) == "1r 2r 3r 3v 2v 1v"
}

test "a pass that disagrees with the count isn't labeled" {
  expect labels_of(shot_both_ways(3, 3, 2)) == "1r 2r 3r ? ?"
  expect labels_of(shot_both_ways(2, 3, 2)) == "? ? ? 2v 1v"
}

test "a late correction to the count applies to every shot" {
  var session = shot_both_ways(3, 2, 2)
  expect labels_of(session) == "? ? ? ?"
  session.set_leaves(2)
  expect labels_of(session) == "1r 2r 2v 1v"
}

test "a skipped side is counted" {
  var session = shot_both_ways(2, 2, 0)
  session.skip()
  session.shoot_leaf()
  expect labels_of(session) == "1r 2r 1v"
}

test "the latest retake is chosen, whichever shot of the page it names" {
  var session = shot_both_ways(2, 2, 1)
  session.retake(0)
  session.retake(0)
  session.shoot_leaf()
  expect labels_of(session) == "1r>4 2r 2v 1r>4 1r 1v"
}

test "a shot with no label can still be replaced" {
  var session = shot_both_ways(3, 2, 0)
  session.retake(1)
  expect labels_of(session) == "? ?>2 ?"
}

// Each letter is a step: l for a leaf, s for a slip, p for a panel, - for a skip and | for the
// turn.
fn labels_after(leaves: Size, steps: Str) -> Text {
  var session = Session()
  session.set_leaves(leaves)
  for step in steps.bytes {
    match step {
      'l' => session.shoot_leaf()
      's' => session.shoot_slip()
      'p' => session.shoot_panel()
      '-' => session.skip()
      '|' => session.turn()
      else => panic("that isn't a step")
    }
  }

  labels_of(session)
}

test "slips are named for the leaf before them, and don't count as leaves" {
  expect labels_after(2, "lssl|lssl") == "1r 1.slip1r 1.slip2r 2r 2v 1.slip2v 1.slip1v 1v"
  expect labels_after(1, "sls|sls") == "0.slip1r 1r 1.slip1r 1.slip1v 1v 0.slip1v"
}

test "a foldout's panels follow their leaf in both passes" {
  expect labels_after(2, "lppl|llpp") == "1r 1.fold1r 1.fold2r 2r 2v 1v 1.fold2v 1.fold1v"
  expect labels_after(1, "-p|lp") == "1.fold1r 1v 1.fold1v"
}

test "the pass that saw fewer slips or panels doesn't label them" {
  expect labels_after(1, "lss|sl") == "1r 1.slip1r 1.slip2r ? 1v"
  expect labels_after(1, "lp|lpp") == "1r ? 1v 1.fold2v 1.fold1v"
}

test "slips and panels among leaves with no labels have none either" {
  expect labels_after(2, "slps|") == "? ? ? ?"
  expect labels_after(1, "s|") == "?"
}

test "a foldout needs a leaf" {
  expect labels_after(1, each("p", "lsp", "l|p")) fails events.Mistake { .. }
}
