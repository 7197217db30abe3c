// The new labeling: decides which page each subject is, from the layout alone.
import ./counting { Count, Walk }
import ./events { Mistake }
import ./inserts { StretchShortage, StretchShortages }
import ./pages { Insert, Page, Sheet, Side }
import ./passes { CountedPass }
import ./session { Layout, Pass, Subject }
import ./stretches
import ./volume { Volume }

pub type Placement {
  pub readonly volume: Volume,
  pub readonly layout: Layout,  // What it was made from.
  fronts: PlacedPass,
  backs: PlacedPass,
}
  claim @fronts.follows(
    Walk { pass: @layout.fronts, side: :front, volume: @volume },
    Walk { pass: @layout.backs, side: :back, volume: @volume },
  )
  claim @backs.follows(
    Walk { pass: @layout.backs, side: :back, volume: @volume },
    Walk { pass: @layout.fronts, side: :front, volume: @volume },
  )

pub spec fn Placement.rule(self) -> Count { Count { layout: @layout, volume: @volume } }

pub type PlacedPass {
  pub readonly leaves: CountedPass,
  group_sizes: Map<Group, Size>,
  shortages: StretchShortages,
}

spec fn PlacedPass.follows(self, walk: Walk, other: Walk) -> Bool {
  @leaves.follows(walk)
    and has_group_sizes(@group_sizes, walk)
    and @shortages.are_found(walk, other, 0)
}

// The panels of one leaf, or the slips after it. The log doesn't say how many there should be, so
// the two passes are checked against each other.
pub data Group { leaf: Size, kind: Insert }

// A part of one pass that was left without labels, and the two counts that differ.
pub data Disagreement { side: Side, place: Place, counted: Size, expected: Size }

// The two leaves of a stretch, or of the slips or panels in one, are in shooting order and may be
// covers.
pub type Place = between(Size, Size) | group(Group) | inserts_between(Insert, Size, Size)

pub fn Placement.new(layout: Layout) -> Placement {
  proved require layout.fronts.is_consistent() and layout.backs.is_consistent()
  claim if succeeds {
    identical(result.layout, layout) and layout.leaves == result.volume.last_leaf
  }

  claim if succeeds {
    every leaf: Size { result.volume.is_lost(leaf) == layout.missing.has(leaf) }
  }

  // A log is refused exactly if it has no count, or its missing leaves or marks don't fit.
  claim if layout.leaves is some(last) and layout.missing.all(leaf => 1 <= leaf <= last) {
    if Volume(last, layout.missing) returns volume {
      succeeds == every side: Side { Walk { pass: layout.pass(side), side, volume }.is_sound() }
    }
  } else {
    fails
  }

  last_leaf = layout.leaves else fail Mistake { message: "the log has no `leaves COUNT` line" }
  for leaf in layout.missing {
    if not (1 <= leaf <= last_leaf) {
      fail Mistake { message: "missing leaf {leaf} isn't among the {last_leaf} in the count" }
    }
  }

  volume = Volume(last_leaf, layout.missing)
  fronts = CountedPass(layout.fronts, :front, volume)
  backs = CountedPass(layout.backs, :back, volume)
  Placement {
    volume,
    layout,
    fronts: place(layout, volume, fronts, backs),
    backs: place(layout, volume, backs, fronts),
  }
}

// Returns none if the subject is an extra, is in a stretch whose count disagrees, or is a slip or a
// panel where the other pass shot more.
pub fn Placement.page_of(self, subject: Subject) -> Page? {
  // A subject has a label exactly if counting gives it one, and that's the one that it has.
  claim if @layout.has_counted(subject) {
    if result is some(page) {
      @rule().is_label(subject, page)
    } else {
      not @rule().has_label(subject)
    }
  }

  match subject {
    :leaf(side, stop) => {
      leaf = @volume.leaf_at(side, try @pass(side).leaves.positions[stop])
      Page { sheet: Sheet { leaf }, side }
    }
    :insert(side, stop, kind, nth) => {
      group = try group_after(@pass(side).leaves, stop, kind, @volume)
      if @is_short_in_stretch_around(side, stop, kind) { return none }
      proof counts_compare(self, side, stop, kind, group)
      number = try insert_number(side, nth, @count(side, group), @count(side.other(), group))
      Page { sheet: Sheet { leaf: group.leaf, part: :insert(kind, number) }, side }
    }
    :named(page) => page
    :extra => none
  }
}

// Whether the slips or panels after this stop are where the other pass lost count, but shot more.
fn Placement.is_short_in_stretch_around(self, side: Side, stop: Size, kind: Insert) -> Bool {
  spec walk = @rule().walk(side)
  claim if stop <= walk.pass.last_stop and walk.agrees_at(stop) {
    result == walk.is_short_in_stretch_around(stop, kind, @rule().walk(side.other()))
  }

  proof inserts.has_each_short_stop(
    @pass(side).shortages,
    walk,
    @rule().walk(side.other()),
    stop,
    kind,
  )
  @pass(side).leaves.positions[stop] is some(position) and @pass(side).shortages.has(position, kind)
}

// A pickup is only checked once the log has ended, since the count may be corrected after it.
pub fn Placement.check_pickups(self, subjects: [Subject]) {
  claim succeeds == every subject in subjects {
    if subject is :named(page) { @volume.fits(page.sheet) }
  }

  for subject in subjects {
    if subject is :named(page) and not @volume.has_room_for(page.sheet) {
      fail Mistake { message: "there's a pickup for {page.label()}, which isn't in the volume" }
    }
  }
}

// The pass that saw more of a group names its sheets. There's no telling which ones the other
// missed.
fn insert_number(side: Side, nth: Size, own_count: Size, other_count: Size) -> Size? {
  require 1 <= nth <= own_count

  if own_count < other_count { return none }
  match side {
    :front => nth
    :back => own_count + 1 - nth
  }
}

pub fn Placement.disagreements(self, side: Side) -> List<Disagreement> {
  claim every stop in 0..@layout.pass(side).last_stop + 1 {
    every kind: Insert { reports_leaf_shortage(result, @rule(), side, stop, kind) }
  }

  var found = List<Disagreement>()
  for stretch in stretches.between(@pass(side).leaves.anchors) {
    if stretch.agrees() { continue }
    place = Place.between(
      @volume.leaf_at(side, stretch.from.position),
      @volume.leaf_at(side, stretch.to.position),
    )
    found.push(Disagreement { side, place, counted: stretch.stops(), expected: stretch.leaves() })
  }

  // This visits every stop, since the pass may have seen no slip or panel where the other saw some.
  for stop in 0..@pass(side).leaves.positions.size - 1 {
    invariant every done in 0..stop {
      every kind: Insert { reports_leaf_shortage(found, @rule(), side, done, kind) }
    }

    if @shortage_at_leaf(side, stop, :panel) is some(panels) { found.push(panels) }
    if @shortage_at_leaf(side, stop, :slip) is some(slips) { found.push(slips) }
  }

  for StretchShortage { from, to, kind, counted, expected } in @pass(side).shortages.in_order {
    place = Place.inserts_between(kind, @volume.leaf_at(side, from), @volume.leaf_at(side, to))
    found.push(Disagreement { side, place, counted, expected })
  }

  found
}

// If counting places the slips or panels after this stop, and the other pass saw more there, the
// list says so.
spec fn reports_leaf_shortage(
  found: [Disagreement],
  rule: Count,
  side: Side,
  stop: Size,
  kind: Insert,
) -> Bool {
  walk = rule.walk(side)
  if walk.places(stop, kind) and walk.is_short_at_leaf(stop, kind, rule.walk(side.other())) {
    any each in found {
      each.place is :group(group) and is_group(group, walk, stop, kind)
    }
  }
}

// Returns none unless the other pass saw more slips or panels than this one did after the stop.
fn Placement.shortage_at_leaf(self, side: Side, stop: Size, kind: Insert) -> Disagreement? {
  proved require stop <= @layout.pass(side).last_stop
  spec walk = @rule().walk(side)
  claim (result is not none)
    == (walk.places(stop, kind) and walk.is_short_at_leaf(stop, kind, @rule().walk(side.other())))
  claim if result is some(found) {
    found.place is :group(group) and is_group(group, walk, stop, kind)
  }

  group = try group_after(@pass(side).leaves, stop, kind, @volume)
  counted = @count(side, group)
  expected = @count(side.other(), group)
  if counted >= expected { return none }
  Disagreement { side, place: :group(group), counted, expected }
}

fn Placement.count(self, side: Side, group: Group) -> Size {
  @pass(side).group_sizes.get(group) else 0
}

// Comparing a group's two sizes tells whether the other pass saw more there.
proof fn counts_compare(placed: Placement, side: Side, stop: Size, kind: Insert, group: Group) {
  spec walk = placed.rule().walk(side)
  spec other = placed.rule().walk(side.other())
  claim if walk.pass.inserts.has((stop, kind)) and is_group(group, walk, stop, kind) {
    placed.count(side, group) == walk.group_size(stop, kind)
      and (walk.group_size(stop, kind) < placed.count(side.other(), group))
        == walk.is_short_at_leaf(stop, kind, other)
  }

  sizes_are_counted(placed.pass(side).group_sizes, walk, stop, kind, group)
  larger_size_is_shortage(placed.pass(side.other()).group_sizes, walk, other, stop, kind, group)
}

pub fn Placement.pass(self, side: Side) -> read PlacedPass {
  match side {
    :front => @fronts
    :back => @backs
  }
}

// Finds the group that the inserts shot after this stop belong to.
fn group_after(leaves: CountedPass, stop: Size, kind: Insert, volume: Volume) -> Group? {
  claim every pass: Pass {
    if leaves.follows(Walk { pass, side: leaves.side, volume }) and stop <= pass.last_stop {
      if result is some(group) {
        is_group(group, Walk { pass, side: leaves.side, volume }, stop, kind)
          and if pass.inserts.has((stop, kind)) {
            volume.is_present(group.leaf) or (group.leaf == 0 and kind == :slip)
          }
      } else {
        not Walk { pass, side: leaves.side, volume }.places(stop, kind)
      }
    }
  }

  here = try leaves.positions[stop]
  leaf = volume.leaf_at(leaves.side, here)
  match kind {
    :panel => Group { leaf, kind }
    :slip => {
      // If a leaf may have been missed before the next stop, the slip could be on either side of
      // it.
      if leaves.positions[stop + 1] != here + 1 { return none }
      Group { leaf: min(leaf, volume.leaf_at(leaves.side, here + 1)), kind }
    }
  }
}

fn place(layout: Layout, volume: Volume, own: CountedPass, others: CountedPass) -> PlacedPass {
  spec walk = Count { layout, volume }.walk(own.side)
  spec other = Count { layout, volume }.walk(own.side.other())
  proved require own.follows(walk) and others.follows(other)
  claim result.follows(walk, other)

  PlacedPass {
    leaves: own,
    group_sizes: group_sizes(layout.pass(own.side), own, volume),
    shortages: StretchShortages(layout, volume, own, others),
  }
}

fn group_sizes(pass: Pass, leaves: CountedPass, volume: Volume) -> Map<Group, Size> {
  spec walk = Walk { pass, side: leaves.side, volume }
  proved require leaves.follows(walk)
  claim has_group_sizes(result, walk)

  var sizes = Map<Group, Size>()
  for (stop, kind), count in pass.inserts {
    invariant every (done, its_kind), size in pass.inserts {
      every group: Group {
        if not _rest.has((done, its_kind)) and is_group(group, walk, done, its_kind) {
          sizes.get(group) == size
        }
      }
    }

    invariant were_counted(sizes, walk)

    if group_after(leaves, stop, kind, volume) is some(group) { sizes[group] = count }
  }

  sizes
}

spec fn is_group(group: Group, walk: Walk, stop: Size, kind: Insert) -> Bool {
  group.kind == kind
    and walk.places(stop, kind)
    and not walk.volume.is_lost(group.leaf)
    and walk.volume.steps_to(group.leaf) == walk.group_steps(stop, kind)
}

// Whether the map has the size of each group that counting places, and no others.
spec fn has_group_sizes(sizes: Map<Group, Size>, walk: Walk) -> Bool {
  were_counted(sizes, walk) and every (stop, kind), count in walk.pass.inserts {
    every group: Group {
      if is_group(group, walk, stop, kind) { sizes.get(group) == count }
    }
  }
}

spec fn were_counted(sizes: Map<Group, Size>, walk: Walk) -> Bool {
  every group, size in sizes {
    any (stop, kind), count in walk.pass.inserts {
      is_group(group, walk, stop, kind) and count == size
    }
  }
}

proof fn sizes_are_counted(
  sizes: Map<Group, Size>,
  walk: Walk,
  stop: Size,
  kind: Insert,
  group: Group,
) {
  require has_group_sizes(sizes, walk)
  claim if walk.pass.inserts.has((stop, kind)) and is_group(group, walk, stop, kind) {
    (sizes.get(group) else 0) == walk.group_size(stop, kind)
  }
}

proof fn larger_size_is_shortage(
  others: Map<Group, Size>,
  walk: Walk,
  other: Walk,
  stop: Size,
  kind: Insert,
  group: Group,
) {
  require has_group_sizes(others, other) and identical(walk.volume, other.volume)
  claim if is_group(group, walk, stop, kind) {
    (walk.group_size(stop, kind) < (others.get(group) else 0))
      == walk.is_short_at_leaf(stop, kind, other)
  }
}
