fn positions_of(anchors: [(Size, Size)]) -> Text {
  known = positions(anchors.map(((stop, position)) => Anchor { stop, position }))
  known.map(position => if position is some(n) { "{n}" } else { "?" }).join(" ")
}

test "a stretch with a stop for each leaf is counted off" {
  expect positions_of([(0, 0), (4, 4)]) == "0 1 2 3 4"
  expect positions_of([(0, 0), (1, 1)]) == "0 1"
}

test "a stretch with too few stops or too many has no positions" {
  expect positions_of([(0, 0), (3, 4)]) == "0 ? ? 4"
  expect positions_of([(0, 0), (3, 2)]) == "0 ? ? 2"
}

test "an anchor keeps a disagreement from spreading" {
  expect positions_of([(0, 0), (2, 3), (5, 6)]) == "0 ? 3 4 5 6"
}

test "two disagreements don't cancel across an anchor" {
  expect positions_of([(0, 0), (2, 3), (5, 5)]) == "0 ? 3 ? ? 5"
}
