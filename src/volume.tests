test "each pass meets the leaves that are there, in its own direction" (is_missing: List<Bool>) {
  var missing = Set<Size>(), present = List<Size>()
  for i, is_gone in is_missing {
    if is_gone { _ = missing.add(i + 1) } else { present.push(i + 1) }
  }

  volume = Volume(is_missing.size, missing)
  for leaf in 0..is_missing.size + 2 { expect volume.has(leaf) == present.has(leaf) }

  var stops: List<Size> = [0]
  stops.extend(present)
  stops.push(is_missing.size + 1)
  expect volume.far_cover() == stops.size - 1
  for side in Side.all {
    for position, leaf in stops {
      expect volume.leaf_at(side, position) == leaf
      if present.has(leaf) { expect volume.position_of(side, leaf) == position }
    }

    stops.reverse()
  }
}
