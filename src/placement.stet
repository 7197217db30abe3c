// The new labeling: decides which page each subject is, from the layout alone.
import ./counting { Count, Walk }
import ./events { Mistake }
import ./inserts { Group, Inserts, LeafShortage, StretchShortage, is_group }
import ./pages { Insert, Page, Sheet, Side }
import ./passes { CountedPass }
import ./session { Layout, Subject }
import ./stretches
import ./volume { Volume }

pub type Placement {
  pub readonly volume: Volume,
  pub readonly layout: Layout,  // What it was made from.
  fronts: PlacedPass,
  backs: PlacedPass,
}
  claim @fronts.follows(
    Walk { pass: @layout.fronts, side: :front, volume: @volume },
    Walk { pass: @layout.backs, side: :back, volume: @volume },
  )
  claim @backs.follows(
    Walk { pass: @layout.backs, side: :back, volume: @volume },
    Walk { pass: @layout.fronts, side: :front, volume: @volume },
  )

pub spec fn Placement.rule(self) -> Count { Count { layout: @layout, volume: @volume } }

pub data PlacedPass { leaves: CountedPass, inserts: Inserts }

spec fn PlacedPass.follows(self, walk: Walk, other: Walk) -> Bool {
  @leaves.follows(walk) and @inserts.follow(walk, other)
}

// A part of one pass that was left without labels, and the two counts that differ.
pub data Disagreement { side: Side, place: Place, counted: Size, expected: Size }

// The two leaves of a stretch, or of the slips or panels in one, are in shooting order and may be
// covers.
pub type Place = between(Size, Size) | group(Group) | inserts_between(Insert, Size, Size)

pub fn Placement.new(layout: Layout) -> Placement {
  proved require layout.fronts.is_consistent() and layout.backs.is_consistent()
  claim if succeeds {
    identical(result.layout, layout) and layout.leaves == result.volume.last_leaf
  }

  claim if succeeds {
    every leaf: Size { result.volume.is_lost(leaf) == layout.missing.has(leaf) }
  }

  // A log is refused exactly if it has no count, or its missing leaves or marks don't fit.
  claim if layout.leaves is some(last) and layout.missing.all(leaf => 1 <= leaf <= last) {
    if Volume(last, layout.missing) returns volume {
      succeeds == every side: Side { Walk { pass: layout.pass(side), side, volume }.is_sound() }
    }
  } else {
    fails
  }

  last_leaf = layout.leaves else fail Mistake { message: "the log has no `leaves COUNT` line" }
  for leaf in layout.missing {
    if not (1 <= leaf <= last_leaf) {
      fail Mistake { message: "missing leaf {leaf} isn't among the {last_leaf} in the count" }
    }
  }

  volume = Volume(last_leaf, layout.missing)
  fronts = CountedPass(layout.fronts, :front, volume)
  backs = CountedPass(layout.backs, :back, volume)
  front_inserts = Inserts(layout, volume, fronts, backs)
  back_inserts = Inserts(layout, volume, backs, fronts)
  Placement {
    volume,
    layout,
    fronts: PlacedPass { leaves: fronts, inserts: front_inserts },
    backs: PlacedPass { leaves: backs, inserts: back_inserts },
  }
}

// Returns none if the subject is an extra, is in a stretch whose count disagrees, or is a slip or a
// panel where the other pass shot more.
pub fn Placement.page_of(self, subject: Subject) -> Page? {
  // A subject has a label exactly if counting gives it one, and that's the one that it has.
  claim if @layout.has_counted(subject) {
    if result is some(page) {
      @rule().is_label(subject, page)
    } else {
      not @rule().has_label(subject)
    }
  }

  match subject {
    :leaf(side, stop) => {
      leaf = @volume.leaf_at(side, try @pass(side).leaves.positions[stop])
      Page { sheet: Sheet { leaf }, side }
    }
    :insert(side, stop, kind, nth) => Page { sheet: try @insert_at(side, stop, kind, nth), side }
    :named(page) => page
    :extra => none
  }
}

fn Placement.insert_at(self, side: Side, stop: Size, kind: Insert, nth: Size) -> Sheet? {
  spec subject = Subject.insert(side, stop, kind, nth)
  claim if @layout.has_counted(subject) {
    if result is some(sheet) {
      @rule().is_label(subject, Page { sheet, side })
    } else {
      not @rule().has_label(subject)
    }
  }

  own = @pass(side).inserts
  others = @pass(side.other()).inserts
  position = try @pass(side).leaves.positions[stop]
  group = try inserts.group_after(@pass(side).leaves, stop, kind, @volume)
  proof inserts.lookups_follow_rule(own, others, @rule(), side, stop, group)
  if own.shortage_at_leaf(group, others) is not none { return none }
  if own.stretch_shortages.has(position, kind) { return none }
  group.sheet(side, nth, own.size_of(group))
}

// A pickup is only checked once the log has ended, since the count may be corrected after it.
pub fn Placement.check_pickups(self, subjects: [Subject]) {
  claim succeeds == every subject in subjects {
    if subject is :named(page) { @volume.fits(page.sheet) }
  }

  for subject in subjects {
    if subject is :named(page) and not @volume.has_room_for(page.sheet) {
      fail Mistake { message: "there's a pickup for {page.label()}, which isn't in the volume" }
    }
  }
}

pub fn Placement.disagreements(self, side: Side) -> List<Disagreement> {
  claim every stop in 0..@layout.pass(side).last_stop + 1 {
    every kind: Insert { reports_leaf_shortage(result, @rule(), side, stop, kind) }
  }

  var found = List<Disagreement>()
  for stretch in stretches.between(@pass(side).leaves.anchors) {
    if stretch.agrees() { continue }
    place = Place.between(
      @volume.leaf_at(side, stretch.from.position),
      @volume.leaf_at(side, stretch.to.position),
    )
    found.push(Disagreement { side, place, counted: stretch.stops(), expected: stretch.leaves() })
  }

  // This visits every stop, since the pass may have seen no slip or panel where the other saw some.
  for stop in 0..@pass(side).leaves.positions.size - 1 {
    invariant every done in 0..stop {
      every kind: Insert { reports_leaf_shortage(found, @rule(), side, done, kind) }
    }

    if @shortage_at_leaf(side, stop, :panel) is some(panels) { found.push(panels) }
    if @shortage_at_leaf(side, stop, :slip) is some(slips) { found.push(slips) }
  }

  for StretchShortage { from, to, kind, counted, expected } in @pass(
    side
  ).inserts.stretch_shortages.in_order {
    place = Place.inserts_between(kind, @volume.leaf_at(side, from), @volume.leaf_at(side, to))
    found.push(Disagreement { side, place, counted, expected })
  }

  found
}

// If counting places the slips or panels after this stop, and the other pass saw more there, the
// list says so.
spec fn reports_leaf_shortage(
  found: [Disagreement],
  rule: Count,
  side: Side,
  stop: Size,
  kind: Insert,
) -> Bool {
  walk = rule.walk(side)
  if walk.places(stop, kind) and walk.is_short_at_leaf(stop, kind, rule.walk(side.other())) {
    any each in found {
      each.place is :group(group) and is_group(group, walk, stop, kind)
    }
  }
}

// Returns none unless the other pass saw more slips or panels than this one did after the stop.
fn Placement.shortage_at_leaf(self, side: Side, stop: Size, kind: Insert) -> Disagreement? {
  proved require stop <= @layout.pass(side).last_stop
  spec walk = @rule().walk(side)
  claim (result is not none)
    == (walk.places(stop, kind) and walk.is_short_at_leaf(stop, kind, @rule().walk(side.other())))
  claim if result is some(found) {
    found.place is :group(group) and is_group(group, walk, stop, kind)
  }

  group = try inserts.group_after(@pass(side).leaves, stop, kind, @volume)
  proof inserts.lookups_follow_rule(
    @pass(side).inserts,
    @pass(side.other()).inserts,
    @rule(),
    side,
    stop,
    group,
  )
  LeafShortage { counted, expected, .. } =
    try @pass(side).inserts.shortage_at_leaf(group, @pass(side.other()).inserts)
  Disagreement { side, place: :group(group), counted, expected }
}

pub fn Placement.pass(self, side: Side) -> read PlacedPass {
  match side {
    :front => @fronts
    :back => @backs
  }
}
