// Lists the counts that disagree, each of which left a part of one pass without labels.
import ./counting { Count }
import ./inserts { Group, LeafShortage, is_group }
import ./pages { Insert, Side }
import ./placement { Placement }
import ./stretches

// The part of a pass that it's about, and the two counts that differ.
pub data Disagreement { side: Side, place: Place, counted: Size, expected: Size }

// The two leaves of a stretch, or of the slips or panels in one, are in shooting order and may be
// covers.
pub type Place = between(Size, Size) | group(Group) | inserts_between(Insert, Size, Size)

pub fn of_pass(placed: Placement, side: Side) -> List<Disagreement> {
  claim every stop in 0..placed.layout.pass(side).last_stop + 1 {
    every kind: Insert {
      reports_leaf_shortage(result, placed.rule(), side, stop, kind)
    }
  }

  miscounted_stretches(placed, side)
    + leaf_shortages(placed, side)
    + stretch_shortages(placed, side)
}

fn miscounted_stretches(placed: Placement, side: Side) -> List<Disagreement> {
  var found = List<Disagreement>()
  for stretch in stretches.between(placed.pass(side).leaves.anchors) {
    if stretch.agrees() { continue }
    place = Place.between(
      placed.volume.leaf_at(side, stretch.from.position),
      placed.volume.leaf_at(side, stretch.to.position),
    )
    found.push(Disagreement { side, place, counted: stretch.stops(), expected: stretch.leaves() })
  }

  found
}

fn leaf_shortages(placed: Placement, side: Side) -> List<Disagreement> {
  claim every stop in 0..placed.layout.pass(side).last_stop + 1 {
    every kind: Insert {
      reports_leaf_shortage(result, placed.rule(), side, stop, kind)
    }
  }

  // This visits every stop, since the pass may have seen no slip or panel where the other saw some.
  var found = List<Disagreement>()
  for stop in 0..placed.layout.pass(side).last_stop + 1 {
    invariant every done in 0..stop {
      every kind: Insert {
        reports_leaf_shortage(found, placed.rule(), side, done, kind)
      }
    }

    if leaf_shortage(placed, side, stop, :panel) is some(panels) { found.push(panels) }
    if leaf_shortage(placed, side, stop, :slip) is some(slips) { found.push(slips) }
  }

  found
}

// If counting places the slips or panels after this stop, and the other pass saw more there, the
// list says so.
spec fn reports_leaf_shortage(
  found: [Disagreement],
  rule: Count,
  side: Side,
  stop: Size,
  kind: Insert,
) -> Bool {
  walk = rule.walk(side)
  if walk.places(stop, kind) and walk.is_short_at_leaf(stop, kind, rule.walk(side.other())) {
    any each in found {
      each.place is :group(group) and is_group(group, walk, stop, kind)
    }
  }
}

// Returns none unless the other pass saw more slips or panels than this one did after the stop.
fn leaf_shortage(placed: Placement, side: Side, stop: Size, kind: Insert) -> Disagreement? {
  proved require stop <= placed.layout.pass(side).last_stop
  spec walk = placed.rule().walk(side)
  spec other = placed.rule().walk(side.other())
  claim (result is not none)
    == (walk.places(stop, kind) and walk.is_short_at_leaf(stop, kind, other))
  claim if result is some(found) {
    found.place is :group(group) and is_group(group, walk, stop, kind)
  }

  own = placed.pass(side).inserts
  others = placed.pass(side.other()).inserts
  group = try inserts.group_after(placed.pass(side).leaves, stop, kind, placed.volume)
  proof inserts.lookups_follow_rule(own, others, placed.rule(), side, stop, group)
  LeafShortage { counted, expected } = try own.shortage_at_leaf(group, others)
  Disagreement { side, place: :group(group), counted, expected }
}

fn stretch_shortages(placed: Placement, side: Side) -> List<Disagreement> {
  placed.pass(side).inserts.stretch_shortages.in_order.map(shortage => Disagreement {
    side,
    place: :inserts_between(
      shortage.kind,
      placed.volume.leaf_at(side, shortage.from),
      placed.volume.leaf_at(side, shortage.to),
    ),
    counted: shortage.counted,
    expected: shortage.expected,
  })
}
