// The new labeling: decides which page each subject is, from the layout alone.
import ./counting { Count, Walk }
import ./events { Mistake }
import ./inserts { Inserts }
import ./pages { Insert, Page, Sheet, Side }
import ./passes { CountedPass }
import ./session { Layout, Subject }
import ./volume { Volume }

pub type Placement {
  pub readonly volume: Volume,
  pub readonly layout: Layout,  // What it was made from.
  fronts: PlacedPass,
  backs: PlacedPass,
}
  claim @fronts.follows(
    Walk { pass: @layout.fronts, side: :front, volume: @volume },
    Walk { pass: @layout.backs, side: :back, volume: @volume },
  )
  claim @backs.follows(
    Walk { pass: @layout.backs, side: :back, volume: @volume },
    Walk { pass: @layout.fronts, side: :front, volume: @volume },
  )

pub spec fn Placement.rule(self) -> Count { Count { layout: @layout, volume: @volume } }

pub data PlacedPass { leaves: CountedPass, inserts: Inserts }

spec fn PlacedPass.follows(self, walk: Walk, other: Walk) -> Bool {
  @leaves.follows(walk) and @inserts.follow(walk, other)
}

pub fn Placement.new(layout: Layout) -> Placement {
  proved require layout.fronts.is_consistent() and layout.backs.is_consistent()
  claim if succeeds {
    identical(result.layout, layout) and layout.leaves == result.volume.last_leaf
  }

  claim if succeeds {
    every leaf: Size { result.volume.is_missing(leaf) == layout.missing.has(leaf) }
  }

  // A log is refused exactly if it has no count, or its missing leaves or marks don't fit.
  claim if layout.leaves is some(last) and layout.missing.all(leaf => 1 <= leaf <= last) {
    if Volume(last, layout.missing) returns volume {
      succeeds == every side: Side { Walk { pass: layout.pass(side), side, volume }.is_sound() }
    }
  } else {
    fails
  }

  last_leaf = layout.leaves else fail Mistake { message: "the log has no `leaves COUNT` line" }
  for leaf in layout.missing {
    if not (1 <= leaf <= last_leaf) {
      fail Mistake { message: "missing leaf {leaf} isn't among the {last_leaf} in the count" }
    }
  }

  volume = Volume(last_leaf, layout.missing)
  fronts = CountedPass(layout.fronts, :front, volume)
  backs = CountedPass(layout.backs, :back, volume)
  front_inserts = Inserts(layout, volume, fronts, backs)
  back_inserts = Inserts(layout, volume, backs, fronts)
  Placement {
    volume,
    layout,
    fronts: PlacedPass { leaves: fronts, inserts: front_inserts },
    backs: PlacedPass { leaves: backs, inserts: back_inserts },
  }
}

// Returns none if the subject is an extra, is in a stretch whose count disagrees, or is a slip or a
// panel where the other pass shot more.
pub fn Placement.page_of(self, subject: Subject) -> Page? {
  // A subject has a label exactly if counting gives it one, and that's the one that it has.
  claim if @layout.has_counted(subject) {
    if result is some(page) {
      @rule().is_label(subject, page)
    } else {
      not @rule().has_label(subject)
    }
  }

  match subject {
    :leaf(side, stop) => {
      leaf = @volume.leaf_at(side, try @pass(side).leaves.positions[stop])
      Page { sheet: Sheet { leaf }, side }
    }
    :insert(side, stop, kind, nth) => Page { sheet: try @insert_at(side, stop, kind, nth), side }
    :named(page) => page
    :extra => none
  }
}

fn Placement.insert_at(self, side: Side, stop: Size, kind: Insert, nth: Size) -> Sheet? {
  spec subject = Subject.insert(side, stop, kind, nth)
  claim if @layout.has_counted(subject) {
    if result is some(sheet) {
      @rule().is_label(subject, Page { sheet, side })
    } else {
      not @rule().has_label(subject)
    }
  }

  own = @pass(side).inserts
  others = @pass(side.other()).inserts
  position = try @pass(side).leaves.positions[stop]
  group = try inserts.group_after(@pass(side).leaves, stop, kind, @volume)
  proof inserts.lookups_follow_rule(own, others, @rule(), side, stop, group)
  if own.shortage_at_leaf(group, others) is not none { return none }
  if own.stretch_shortages.has(position, kind) { return none }
  group.sheet(side, nth, own.size_of(group))
}

// A pickup is only checked once the log has ended, since the count may be corrected after it.
pub fn Placement.check_pickups(self, subjects: [Subject]) {
  claim succeeds == every subject in subjects {
    if subject is :named(page) { @volume.fits(page.sheet) }
  }

  for subject in subjects {
    if subject is :named(page) and not @volume.has_room_for(page.sheet) {
      fail Mistake { message: "there's a pickup for {page.label()}, which isn't in the volume" }
    }
  }
}

pub fn Placement.pass(self, side: Side) -> read PlacedPass {
  match side {
    :front => @fronts
    :back => @backs
  }
}
