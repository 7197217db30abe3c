// Works out which leaf each side in a pass belongs to, wherever counting can tell.
//
// A pass is a row of stops: the cover that it starts at, each leaf that was shot or skipped, and
// the other cover. A position counts the leaves that are really there, from the same first cover.
// If nothing went wrong, every stop's position is its own number.

// A stop whose position is known without counting, as a cover's is.
pub data Anchor { stop: Size, position: Size }

// The stops between two anchors that are next to each other.
pub data Stretch { from: Anchor, to: Anchor }

pub fn Stretch.stops(self) -> Int { @to.stop - @from.stop - 1 }

pub fn Stretch.leaves(self) -> Int { @to.position - @from.position - 1 }

pub fn Stretch.agrees(self) -> Bool { @stops() == @leaves() }

// A pass's anchors in shooting order, from cover to cover.
pub type Anchors = List<Anchor>
  where it.size >= 2 and it[0].stop == 0 and every i in 1..it.size {
    it[i - 1].stop < it[i].stop and it[i - 1].position < it[i].position
  }

pub fn between(anchors: Anchors) -> List<Stretch> {
  List.filled_by(anchors.size - 1, i => Stretch { from: anchors[i], to: anchors[i + 1] })
}

// Returns the stop at position `from`, if the pass keeps count from there to `to`. A stretch that
// disagrees may end at the one, or start at the other.
pub fn counted_from(anchors: Anchors, from: Size, to: Size) -> Size? {
  require anchors[0].position <= from < to <= anchors[anchors.size - 1].position
  claim (result is none) == any i in 1..anchors.size {
    not Stretch { from: anchors[i - 1], to: anchors[i] }.agrees()
      and anchors[i - 1].position < to
      and from < anchors[i].position
  }

  claim if result is some(stop) {
    any i in 1..anchors.size {
      anchors[i - 1].position <= from < anchors[i].position
        and stop - anchors[i - 1].stop == from - anchors[i - 1].position
    }
  }

  proof anchors_rise(anchors)
  first = anchors.partition_point(anchor => anchor.position <= from) - 1
  last = anchors.partition_point(anchor => anchor.position < to)
  for i in first..last {
    if not Stretch { from: anchors[i], to: anchors[i + 1] }.agrees() { return none }
  }

  anchors[first].stop + (from - anchors[first].position)
}

proof fn anchors_rise(anchors: Anchors) {
  claim every later in 0..anchors.size {
    every earlier in 0..later { anchors[earlier].position < anchors[later].position }
  }
}

// Returns each stop's position. A leaf that was missed or shot twice could be anywhere in its
// stretch, so a stretch that disagrees gets no positions at all.
pub fn positions(anchors: Anchors) -> List<Size?> {
  claim result.size == anchors[anchors.size - 1].stop + 1
  claim every i in 1..anchors.size { is_counted_off(result, anchors[i - 1], anchors[i]) }
  claim is_in_order(result)

  var known: List<Size?> = [anchors[0].position]
  for i in 1..anchors.size {
    add_stretch(edit known, Stretch { from: anchors[i - 1], to: anchors[i] })
  }

  known
}

fn add_stretch(edit known: List<Size?>, stretch: Stretch) {
  proved require known.size == stretch.from.stop + 1 and stretch.from.stop < stretch.to.stop
  proved require known[stretch.from.stop] == stretch.from.position
  proved require stretch.from.position < stretch.to.position and is_in_order(known)
  claim known.size == stretch.to.stop + 1 and is_in_order(known)
  claim every stop in 0..(old known).size { known[stop] == (old known)[stop] }
  claim is_counted_off(known, stretch.from, stretch.to)

  for counted in 1..stretch.stops() + 1 {
    known.push(if stretch.agrees() { stretch.from.position + counted } else { none })
  }

  known.push(stretch.to.position)
}

// No leaf is given to two stops, and none comes before a leaf that was shot earlier.
spec fn is_in_order(known: [Size?]) -> Bool {
  every later in 0..known.size {
    every earlier in 0..later {
      if known[earlier] is some(a) and known[later] is some(b) { a < b }
    }
  }
}

// Both anchors keep their positions, and the stops between them are either all counted off or all
// left out.
pub spec fn is_counted_off(known: [Size?], from: Anchor, to: Anchor) -> Bool {
  from.stop < to.stop < known.size
    and known[from.stop] == from.position
    and known[to.stop] == to.position
    and every stop in from.stop + 1..to.stop {
      if to.stop - from.stop == to.position - from.position {
        known[stop] is some(position) and position - from.position == stop - from.stop
      } else {
        known[stop] is none
      }
    }
}
