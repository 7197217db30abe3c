// Which leaves a volume has. A missing leaf keeps its number, but no pass stops at it.
import ./pages { Sheet, Side }

pub type Volume {
  pub readonly last_leaf: Size,
  pub readonly missing: List<Size>,  // In order.
  present_before: List<Int>,         // For each missing leaf, how many leaves are before it.
}

pub fn Volume.new(last_leaf: Size, missing: Set<Size>) -> Volume {
  require missing.all(leaf => 1 <= leaf <= last_leaf)

  in_order = missing.keys().sorted()
  present_before = List.filled_by(in_order.size, i => in_order[i] - 1 - i)
  Volume { last_leaf, missing: in_order, present_before }
}

pub fn Volume.has(self, leaf: Size) -> Bool {
  1 <= leaf <= @last_leaf and @missing.get(@missing_before(leaf)) != leaf
}

// A slip may also come before the first leaf.
pub fn Volume.has_room_for(self, sheet: Sheet) -> Bool {
  @has(sheet.leaf) or (sheet.leaf == 0 and sheet.part is :insert(:slip, _))
}

// The position of the cover that a pass ends at.
pub fn Volume.far_cover(self) -> Size { @last_leaf - @missing.size + 1 }

// How many leaves the pass over this side has reached when it gets to this one.
pub fn Volume.position_of(self, side: Side, leaf: Size) -> Size {
  require @has(leaf)

  @as_seen_from(side, leaf - @missing_before(leaf))
}

// The front cover counts as leaf 0, and the back cover as the one after the last.
pub fn Volume.leaf_at(self, side: Side, position: Size) -> Size {
  from_front = @as_seen_from(side, position)
  from_front + @present_before.partition_point(present => present < from_front)
}

fn Volume.missing_before(self, leaf: Size) -> Size { @missing.partition_point(lost => lost < leaf) }

fn Volume.as_seen_from(self, side: Side, position: Size) -> Size {
  match side {
    :front => position
    :back => @far_cover() - position
  }
}
