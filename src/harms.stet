// What must never come of the rule in counting.stet, whatever the log says.
import ./counting { Count, Walk }
import ./pages { Insert, Page, Sheet }
import ./session { Subject }

// Whether two shots may be shown as the sides of this sheet. A pickup names its page, and isn't
// counted.
pub spec fn may_pair(count: Count, sheet: Sheet, front: Subject, back: Subject) -> Bool {
  match (front, back) {
    (:named(_), _) | (_, :named(_)) => true
    (:leaf(:front, _), :leaf(:back, _)) => not counts_differ_around(count, sheet.leaf)
    (:insert(:front, front_stop, kind, _), :insert(:back, back_stop, _, _)) => {
      fronts = count.walk(:front).group_size(front_stop, kind)
      fronts == count.walk(:back).group_size(back_stop, kind)
    }
    else => false
  }
}

// Whether both passes have a stretch between the same two leaves, on either side of this one, and
// count it differently.
spec fn counts_differ_around(count: Count, leaf: Int) -> Bool {
  fronts = count.walk(:front)
  backs = count.walk(:back)
  any front: Stops {
    any back: Stops {
      is_stretch_around(fronts, front, leaf)
        and is_stretch_around(backs, back, leaf)
        and fronts.known_leaf(front.start) == backs.known_leaf(back.end)
        and fronts.known_leaf(front.end) == backs.known_leaf(back.start)
        and front.end - front.start != back.end - back.start
    }
  }
}

spec data Stops { start: Int, end: Int }

spec fn is_stretch_around(walk: Walk, stops: Stops, leaf: Int) -> Bool {
  from = walk.known_leaf(stops.start)
  to = walk.known_leaf(stops.end)
  0 <= stops.start <= walk.pass.last_stop
    and walk.is_known(stops.start)
    and stops.end == walk.end(stops.start + 1)
    and min(from, to) < leaf < max(from, to)
}

// Fronts and backs aren't paired across a stretch where their counts disagree.
pub proof fn pairs_have_equal_counts(count: Count, sheet: Sheet, front: Subject, back: Subject) {
  require count.is_sound() and count.layout.has_counted(front) and count.layout.has_counted(back)
  require count.is_label(front, Page { sheet, side: :front })
    and count.is_label(back, Page { sheet, side: :back })
  claim may_pair(count, sheet, front, back)

  if front is :leaf(_, front_stop) and back is :leaf(_, back_stop) {
    stretch_around_label_agrees(count.walk(:front), front_stop, sheet.leaf)
    stretch_around_label_agrees(count.walk(:back), back_stop, sheet.leaf)
  }
}

// The plainest case, which shows that the claim above rules something out. With no marks, passes of
// different lengths differ around every leaf.
pub proof fn unmarked_passes_differ_throughout(count: Count, leaf: Int) {
  require count.layout.fronts.marks.is_empty() and count.layout.backs.marks.is_empty()
  require count.layout.fronts.last_stop != count.layout.backs.last_stop
  claim if count.volume.is_present(leaf) { counts_differ_around(count, leaf) }

  fronts = Stops { start: 0, end: count.layout.fronts.last_stop + 1 }
  backs = Stops { start: 0, end: count.layout.backs.last_stop + 1 }
  prove if count.volume.is_present(leaf) {
    is_stretch_around(count.walk(:front), fronts, leaf)
      and is_stretch_around(count.walk(:back), backs, leaf)
  }
}

proof fn stretch_around_label_agrees(walk: Walk, stop: Int, leaf: Int) {
  require walk.is_sound() and walk.volume.is_present(leaf)
  require 1 <= stop <= walk.pass.last_stop and walk.agrees_at(stop)
  require walk.volume.steps_from_cover(walk.side, leaf) == walk.position(stop)
  claim every stops: Stops {
    if is_stretch_around(walk, stops, leaf) {
      stops.end - stops.start
        == walk.volume.steps_from_cover(walk.side, walk.known_leaf(stops.end))
          - walk.volume.steps_from_cover(walk.side, walk.known_leaf(stops.start))
    }
  } by {
    counting.positions_rise(walk, stops.start, stops.end)

    // The stop that has the leaf's label is in this stretch, so it's the one that agrees.
    prove walk.start(stop) == stops.start and walk.end(stop) == stops.end
  }
}

// Two things that were counted apart never get one label, so only a retake or a pickup can replace
// an image.
pub proof fn labels_are_distinct(count: Count, one: Subject, other: Subject, page: Page) {
  require count.is_sound() and count.layout.has_counted(one) and count.layout.has_counted(other)
  require one is not :named(_) and other is not :named(_)
  claim if count.is_label(one, page) and count.is_label(other, page) { one == other }
}

// No slip or panel is overlooked. If counting can't place one, it's in a stretch that disagrees,
// and is among those that the stretch is said to have.
pub proof fn unplaced_inserts_are_counted(walk: Walk, stop: Size, kind: Insert) {
  require walk.is_sound() and stop <= walk.pass.last_stop and not walk.places(stop, kind)

  claim walk.loses_count(walk.start(stop))
  claim walk.seen_in(walk.start(stop), kind) >= walk.group_size(stop, kind)
}

// A pass that kept count, but shot fewer slips or panels where the other lost count, gives none of
// its own a label between those two leaves. So none can be paired with another sheet's image.
pub proof fn short_pass_labels_none(count: Count, start: Int, subject: Subject, page: Page) {
  require count.is_sound() and count.layout.has_counted(subject) and count.is_label(subject, page)

  spec other = count.walk(page.side.other())
  spec from = other.known_leaf(start)
  spec to = other.known_leaf(other.end(start + 1))
  claim if subject is :insert(_, _, kind, _)
      and count.walk(page.side).is_short_in_stretch(start, kind, other) {
    page.sheet.leaf < min(from, to)
      or page.sheet.leaf > max(from, to)
      or (page.sheet.leaf == max(from, to) and kind == :slip)
  }
}

// Counting gives no shot another leaf's place, as long as the marks are right and the photographer
// only misses leaves. `really` has the position that each stop was really at.
pub proof fn missed_leaves_mislead_nobody(walk: Walk, really: [Int], stop: Int) {
  require really.size == walk.pass.last_stop + 2 and 0 <= stop < really.size
  require every at in 0..really.size {
    if walk.is_known(at) { really[at] == walk.known_position(at) }
  }

  require every at in 1..really.size { really[at] - really[at - 1] >= 1 }
  claim if walk.agrees_at(stop) { walk.position(stop) == really[stop] }
}

// Nor does it if the photographer misses none, but shoots some twice.
pub proof fn doubled_leaves_mislead_nobody(walk: Walk, really: [Int], stop: Int) {
  require really.size == walk.pass.last_stop + 2 and 0 <= stop < really.size
  require every at in 0..really.size {
    if walk.is_known(at) { really[at] == walk.known_position(at) }
  }

  require every at in 1..really.size { really[at] - really[at - 1] <= 1 }
  claim if walk.agrees_at(stop) { walk.position(stop) == really[stop] }
}
