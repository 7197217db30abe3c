// Finds the leaf that slips and panels are named for, where their pass kept count of the leaves.
part of inserts

// The panels of one leaf, or the slips after it.
pub data Group { leaf: Size, kind: Insert }

// Whether counting puts the slips or panels after this stop in this group.
pub spec fn is_group(group: Group, walk: Walk, stop: Size, kind: Insert) -> Bool {
  group.kind == kind
    and walk.places(stop, kind)
    and not walk.volume.is_missing(group.leaf)
    and walk.volume.steps_to(group.leaf) == walk.group_steps(stop, kind)
}

// Finds the group that the slips or panels shot after this stop belong to.
pub fn group_after(leaves: CountedPass, stop: Size, kind: Insert, volume: Volume) -> Group? {
  claim every pass: Pass {
    if leaves.follows(Walk { pass, side: leaves.side, volume }) and stop <= pass.last_stop {
      if result is some(group) {
        is_group(group, Walk { pass, side: leaves.side, volume }, stop, kind)
          and if pass.inserts.has((stop, kind)) {
            volume.is_present(group.leaf) or (group.leaf == 0 and kind == :slip)
          }
      } else {
        not Walk { pass, side: leaves.side, volume }.places(stop, kind)
      }
    }
  }

  here = try leaves.positions[stop]
  leaf = volume.leaf_at(leaves.side, here)
  match kind {
    :panel => Group { leaf, kind }
    :slip => {
      // If a leaf may have been missed before the next stop, the slip could be on either side of
      // it.
      if leaves.positions[stop + 1] != here + 1 { return none }
      Group { leaf: min(leaf, volume.leaf_at(leaves.side, here + 1)), kind }
    }
  }
}

fn group_sizes(pass: Pass, leaves: CountedPass, volume: Volume) -> Map<Group, Size> {
  spec walk = Walk { pass, side: leaves.side, volume }
  proved require leaves.follows(walk)
  claim has_group_sizes(result, walk)

  var sizes = Map<Group, Size>()
  for (stop, kind), count in pass.inserts {
    invariant every (done, its_kind), size in pass.inserts {
      every group: Group {
        if not _rest.has((done, its_kind)) and is_group(group, walk, done, its_kind) {
          sizes.get(group) == size
        }
      }
    }

    invariant were_counted(sizes, walk)

    if group_after(leaves, stop, kind, volume) is some(group) { sizes[group] = count }
  }

  sizes
}

// Whether the map has the size of each group that counting places, and no others.
spec fn has_group_sizes(sizes: Map<Group, Size>, walk: Walk) -> Bool {
  were_counted(sizes, walk) and every (stop, kind), count in walk.pass.inserts {
    every group: Group {
      if is_group(group, walk, stop, kind) { sizes.get(group) == count }
    }
  }
}

spec fn were_counted(sizes: Map<Group, Size>, walk: Walk) -> Bool {
  every group, size in sizes {
    any (stop, kind), count in walk.pass.inserts {
      is_group(group, walk, stop, kind) and count == size
    }
  }
}

proof fn sizes_are_counted(
  sizes: Map<Group, Size>,
  walk: Walk,
  stop: Size,
  kind: Insert,
  group: Group,
) {
  require has_group_sizes(sizes, walk) and walk.is_sound()
  claim if stop <= walk.pass.last_stop and is_group(group, walk, stop, kind) {
    (sizes.get(group) else 0) == walk.group_size(stop, kind)
  }

  // No other stop has the same group, so its size is 0 if the pass shot none after this one.
  prove every (its_stop, _), _ in walk.pass.inserts {
    if stop <= walk.pass.last_stop
        and is_group(group, walk, stop, kind)
        and is_group(group, walk, its_stop, kind) {
      its_stop == stop
    }
  }
}

proof fn larger_size_is_shortage(
  others: Map<Group, Size>,
  walk: Walk,
  other: Walk,
  stop: Size,
  kind: Insert,
  group: Group,
) {
  require has_group_sizes(others, other) and identical(walk.volume, other.volume)
  claim if is_group(group, walk, stop, kind) {
    (walk.group_size(stop, kind) < (others.get(group) else 0))
      == walk.is_short_at_leaf(stop, kind, other)
  }
}
