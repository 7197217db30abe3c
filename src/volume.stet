// Which leaves a volume has. A missing leaf keeps its number, but no pass stops at it.
import ./pages { LeafNumber, Sheet, Side }

pub type Volume {
  pub readonly last_leaf: LeafNumber,
  pub readonly missing: List<Size>,  // In order.
  present_before: List<Int>,         // For each missing leaf, how many leaves are before it.
}
  claim every leaf in @missing { 1 <= leaf <= @last_leaf }
  claim is_rising(@missing)
  claim @present_before.size == @missing.size
    and every i in 0..@missing.size { @present_before[i] == @missing[i] - 1 - i }

spec fn is_rising(leaves: [Size]) -> Bool {
  every later in 0..leaves.size {
    every earlier in 0..later { leaves[earlier] < leaves[later] }
  }
}

pub spec fn Volume.is_missing(self, leaf: Int) -> Bool {
  any each in @missing { each == leaf }
}

pub spec fn Volume.is_present(self, leaf: Int) -> Bool {
  1 <= leaf <= @last_leaf and not @is_missing(leaf)
}

// A slip may also come before the first leaf.
pub spec fn Volume.fits(self, sheet: Sheet) -> Bool {
  @is_present(sheet.leaf) or (sheet.leaf == 0 and sheet.part is :insert(:slip, _))
}

// How many times the fronts' pass moves on to get from the front cover to this leaf.
pub spec fn Volume.steps_to(self, leaf: Int) -> Int {
  if leaf <= 0 { return 0 }
  @steps_to(leaf - 1) + Int(not @is_missing(leaf))
}

// The same for either pass, from the cover that it starts at.
pub spec fn Volume.steps_from_cover(self, side: Side, leaf: Int) -> Int {
  if side == :front { @steps_to(leaf) } else { @steps_to(@last_leaf + 1) - @steps_to(leaf) }
}

pub fn Volume.new(last_leaf: LeafNumber, missing: Set<Size>) -> Volume {
  require missing.all(leaf => 1 <= leaf <= last_leaf)
  claim result.last_leaf == last_leaf
  claim every leaf: Size { result.is_missing(leaf) == missing.has(leaf) }

  in_order = missing.keys().sorted()
  present_before = List.filled_by(in_order.size, i => in_order[i] - 1 - i)
  Volume { last_leaf, missing: in_order, present_before }
}

pub fn Volume.has(self, leaf: Size) -> Bool {
  claim result == @is_present(leaf)

  1 <= leaf <= @last_leaf and @missing.get(@missing_before(leaf)) != leaf
}

pub fn Volume.has_room_for(self, sheet: Sheet) -> Bool {
  claim result == @fits(sheet)

  @has(sheet.leaf) or (sheet.leaf == 0 and sheet.part is :insert(:slip, _))
}

// The position of the cover that a pass ends at.
pub fn Volume.far_cover(self) -> Size {
  claim result == @steps_to(@last_leaf + 1)

  proof steps_skip_missing(self, @last_leaf + 1, @missing.size)
  @last_leaf - @missing.size + 1
}

// How many leaves the pass over this side has reached when it gets to this one.
pub fn Volume.position_of(self, side: Side, leaf: Size) -> Size {
  require @has(leaf)
  claim result == @steps_from_cover(side, leaf)

  proof steps_skip_missing(self, leaf, @missing_before(leaf))
  @as_seen_from(side, leaf - @missing_before(leaf))
}

// The front cover counts as leaf 0, and the back cover as the one after the last.
pub fn Volume.leaf_at(self, side: Side, position: Size) -> Size {
  require position <= @far_cover()
  claim never panics

  // No position is a missing leaf, and no two are the same leaf.
  claim not @is_missing(result) and @steps_from_cover(side, result) == position
  claim if 0 < position < @steps_to(@last_leaf + 1) { @is_present(result) }

  from_front = @as_seen_from(side, position)
  passed = @present_before.partition_point(present => present < from_front)
  proof spreads_out(@missing)
  proof steps_skip_missing(self, from_front + passed, passed)
  from_front + passed
}

fn Volume.missing_before(self, leaf: Size) -> Size {
  claim result <= @missing.size
  claim every i in 0..@missing.size { (@missing[i] < leaf) == (i < result) }

  @missing.partition_point(each => each < leaf)
}

fn Volume.as_seen_from(self, side: Side, position: Size) -> Size {
  match side {
    :front => position
    :back => @far_cover() - position
  }
}

// The fronts meet the leaves in rising order, and the backs in falling order. The claims about
// labels all take a pass's direction from `steps_from_cover`. This one says it in leaf numbers, so
// it would catch a slip that `steps_from_cover` and `leaf_at` shared.
pub proof fn leaves_keep_their_order(volume: Volume, earlier: Size, later: Size) {
  require earlier < later <= volume.far_cover()
  claim volume.leaf_at(:front, earlier) < volume.leaf_at(:front, later)
  claim volume.leaf_at(:back, earlier) > volume.leaf_at(:back, later)
}

pub proof fn steps_rise(volume: Volume, low: Int, high: Int) {
  about volume.steps_to(low), volume.steps_to(high)
  claim if low <= high { volume.steps_to(low) <= volume.steps_to(high) }
  claim if 0 <= low < high and not volume.is_missing(high) {
    volume.steps_to(low) < volume.steps_to(high)
  }
}

proof fn spreads_out(leaves: [Size]) {
  require is_rising(leaves)
  claim every later in 0..leaves.size {
    every earlier in 0..later { leaves[later] - leaves[earlier] >= later - earlier }
  }
}

// `passed` is how many missing leaves there are up to this one.
proof fn steps_skip_missing(volume: Volume, leaf: Int, passed: Int) {
  require 0 <= leaf and 0 <= passed <= volume.missing.size
  require every i in 0..volume.missing.size { (volume.missing[i] <= leaf) == (i < passed) }
  claim volume.steps_to(leaf) == leaf - passed
  decreases leaf

  if leaf > 0 {
    if passed > 0 and volume.missing[passed - 1] == leaf {
      steps_skip_missing(volume, leaf - 1, passed - 1)
    } else {
      steps_skip_missing(volume, leaf - 1, passed)
    }
  }
}
