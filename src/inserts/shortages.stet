// Finds where a pass is short, which is where it shot fewer slips or panels than the other. It
// labels none of them there, since there's no telling which ones it missed.
part of inserts

// A pass kept count at a group's leaf, but shot fewer of the group than the other, or none.
pub data LeafShortage { counted: Size, expected: Size }

pub fn Inserts.shortage_at_leaf(self, group: Group, others: Inserts) -> LeafShortage? {
  counted = @size_of(group)
  expected = others.size_of(group)
  if counted < expected { LeafShortage { counted, expected } } else { none }
}

// Two positions between which a pass kept count of the leaves, but shot fewer slips or panels than
// the other, which lost count there.
pub data StretchShortage { from: Size, to: Size, kind: Insert, counted: Size, expected: Size }

spec fn StretchShortage.has(self, position: Int, kind: Insert) -> Bool {
  @kind == kind and Span { from: @from, to: @to }.has(position, kind)
}

// Whether it's what counting finds for the stretch that starts at the other pass's stop `start`.
spec fn StretchShortage.is_for(self, start: Int, walk: Walk, other: Walk) -> Bool {
  span = other.span_for_other(start)
  walk.is_short_in_stretch(start, @kind, other)
    and @from == span.from
    and @to == span.to
    and @counted == walk.placed_in(span, @kind, walk.pass.last_stop + 1)
    and @expected == other.seen_in(start, @kind)
}

// All the stretches that one pass is short in.
pub type StretchShortages {
  pub readonly in_order: List<StretchShortage> = [],  // As the pass met them, panels before slips.
  places: Set<(Size, Insert)> = Set(),
}
  claim every position: Size {
    every kind: Insert {
      @places.has((position, kind)) == any each in @in_order { each.has(position, kind) }
    }
  }

// Whether it has those of the other pass's stretches from this stop on, and no false ones.
spec fn StretchShortages.are_found(self, walk: Walk, other: Walk, stop: Int) -> Bool {
  opaque

  (every each in @in_order {
    any start: Int { each.is_for(start, walk, other) }
  })
    and every start in stop..other.pass.last_stop + 1 {
      every kind: Insert {
        if walk.is_short_in_stretch(start, kind, other) {
          any each in @in_order { each.kind == kind and each.is_for(start, walk, other) }
        }
      }
    }
}

fn StretchShortages.new(
  layout: Layout,
  volume: Volume,
  own: CountedPass,
  others: CountedPass,
) -> StretchShortages {
  spec walk = Count { layout, volume }.walk(own.side)
  spec other = Count { layout, volume }.walk(own.side.other())
  proved require own.follows(walk) and others.follows(other)
  claim result.are_found(walk, other, 0)

  var found = StretchShortages {}
  for left, stretch in reverse stretches.between(others.anchors) {
    invariant found.are_found(walk, other, others.anchors[left].stop)

    if shortage_in_stretch(layout, volume, own, stretch, :panel) is some(panels) {
      found.add(panels)
    }

    if shortage_in_stretch(layout, volume, own, stretch, :slip) is some(slips) { found.add(slips) }
  }

  found
}

// Whether the slips or panels after this position are in a shortage.
pub fn StretchShortages.has(self, position: Size, kind: Insert) -> Bool {
  @places.has((position, kind))
}

// So looking a position up gives the answer that the rule in counting.stet does.
proof fn has_each_short_stop(
  found: StretchShortages,
  walk: Walk,
  other: Walk,
  stop: Int,
  kind: Insert,
) {
  require found.are_found(walk, other, 0)
  claim if Size.of(walk.position(stop)) is some(position) {
    found.has(position, kind) == walk.is_short_in_stretch_around(stop, kind, other)
  }
}

fn StretchShortages.add(edit self, shortage: StretchShortage) {
  claim @in_order == old @in_order + [shortage]

  for position in shortage.from..shortage.kind.range_end(shortage.to) {
    invariant every place: Size {
      every kind: Insert {
        @places.has((place, kind))
          == ((old @places).has((place, kind)) or (place < position and shortage.has(place, kind)))
      }
    }

    _ = @places.add((position, shortage.kind))
  }

  @in_order.push(shortage)
}

// Compares a pass with a stretch of the other's.
fn shortage_in_stretch(
  layout: Layout,
  volume: Volume,
  own: CountedPass,
  stretch: Stretch,
  kind: Insert,
) -> StretchShortage? {
  spec walk = Count { layout, volume }.walk(own.side)
  spec other = Count { layout, volume }.walk(own.side.other())
  proved require own.follows(walk)
  proved require other.is_known(stretch.from.stop)
    and other.end(stretch.from.stop + 1) == stretch.to.stop
    and stretch.from.stop <= other.pass.last_stop
    and stretch.from.position == other.known_position(stretch.from.stop)
    and stretch.to.position == other.known_position(stretch.to.stop)
  claim if result is some(found) {
    found.kind == kind and found.is_for(stretch.from.stop, walk, other)
  } else {
    not walk.is_short_in_stretch(stretch.from.stop, kind, other)
  }

  if stretch.agrees() { return none }
  from = volume.far_cover() - stretch.to.position
  to = volume.far_cover() - stretch.from.position
  start = try own.stop_if_kept_count(proof_only(walk), from, to)
  proof counting.placed_in_are_shot_between(walk, Span { from, to }, start, kind)
  counted = shot_between(layout.pass(own.side), start, start + to - from, kind)
  expected = seen_in(layout.pass(own.side.other()), stretch, kind)
  if counted < expected { StretchShortage { from, to, kind, counted, expected } } else { none }
}
