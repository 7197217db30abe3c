// All that the new labeling works out about slips and panels. The log doesn't say how many there
// should be, so each pass is checked against the other.
//
// Where a pass kept count of the leaves, they're in a Group at one leaf, and are numbered unless
// the pass is short of them. Where it lost count they're Unnamed, and are only counted.
part inserts/groups, inserts/shortages, inserts/unnamed

import ./counting { Count, Span, Walk }
import ./pages { Insert, Sheet, Side }
import ./passes { CountedPass }
import ./session { Layout, Pass }
import ./stretches { Stretch }
import ./volume { Volume }

// The slips and panels that one pass placed.
pub type Inserts { group_sizes: Map<Group, Size>, pub readonly stretch_shortages: StretchShortages }

pub spec fn Inserts.follow(self, walk: Walk, other: Walk) -> Bool {
  has_group_sizes(@group_sizes, walk) and @stretch_shortages.are_found(walk, other, 0)
}

pub fn Inserts.new(
  layout: Layout,
  volume: Volume,
  own: CountedPass,
  others: CountedPass,
) -> Inserts {
  spec walk = Count { layout, volume }.walk(own.side)
  spec other = Count { layout, volume }.walk(own.side.other())
  proved require own.follows(walk) and others.follows(other)
  claim result.follow(walk, other)

  Inserts {
    group_sizes: group_sizes(layout.pass(own.side), own, volume),
    stretch_shortages: StretchShortages(layout, volume, own, others),
  }
}

pub fn Inserts.size_of(self, group: Group) -> Size { @group_sizes.get(group) else 0 }

// The sheet that this side's pass shot as the nth of a group. The backs meet them in reverse.
pub fn Group.sheet(self, side: Side, nth: Size, size: Size) -> Sheet {
  require 1 <= nth <= size

  number = match side {
    :front => nth
    :back => size + 1 - nth
  }

  Sheet { leaf: @leaf, part: :insert(@kind, number) }
}

// What's looked up for the slips or panels after a stop is what the rule in counting.stet gives.
pub proof fn lookups_follow_rule(
  own: Inserts,
  others: Inserts,
  rule: Count,
  side: Side,
  stop: Size,
  group: Group,
) {
  spec walk = rule.walk(side)
  spec other = rule.walk(side.other())
  spec kind = group.kind

  require walk.is_sound() and own.follow(walk, other) and others.follow(other, walk)

  claim if stop <= walk.pass.last_stop and is_group(group, walk, stop, kind) {
    own.size_of(group) == walk.group_size(stop, kind)
      and (own.shortage_at_leaf(group, others) is not none)
        == walk.is_short_at_leaf(stop, kind, other)
  }

  claim if Size.of(walk.position(stop)) is some(position) {
    own.stretch_shortages.has(position, kind) == walk.is_short_in_stretch_around(stop, kind, other)
  }

  sizes_are_counted(own.group_sizes, walk, stop, kind, group)
  larger_size_is_shortage(others.group_sizes, walk, other, stop, kind, group)
  has_each_short_stop(own.stretch_shortages, walk, other, stop, kind)
}
