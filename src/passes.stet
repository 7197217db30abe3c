// Counts off the leaves of one pass, between its covers and its marks.
import ./counting { Span, Walk, are_anchors }
import ./events { Mistake }
import ./pages { Side }
import ./session { Pass }
import ./stretches { Anchor, Anchors }
import ./volume { Volume }

pub type CountedPass {
  pub readonly side: Side,
  pub readonly anchors: Anchors,
  pub readonly positions: List<Size?>,  // One for each stop, including both covers.
}

// Whether it has the walk's anchors, and each stop has the position that counting gives it.
pub spec fn CountedPass.follows(self, walk: Walk) -> Bool {
  @side == walk.side
    and walk.is_sound()
    and are_anchors(@anchors, walk)
    and @positions.size == walk.pass.last_stop + 2
    and every stop in 0..@positions.size { is_position(@positions[stop], walk, stop) }
}

spec fn is_position(position: Size?, walk: Walk, stop: Int) -> Bool {
  if position is some(known) {
    walk.agrees_at(stop) and known == walk.position(stop)
  } else {
    not walk.agrees_at(stop)
  }
}

// Fails if the pass's marks don't fit the volume.
pub fn CountedPass.new(pass: Pass, side: Side, volume: Volume) -> CountedPass {
  proved require pass.is_consistent()
  spec walk = Walk { pass, side, volume }
  claim succeeds == walk.is_sound()
  claim if succeeds { result.follows(walk) }

  anchors = anchors_of(pass, side, volume)
  positions = stretches.positions(anchors)
  proof counts_off(positions, anchors, walk, anchors.size - 1)
  CountedPass { side, anchors, positions }
}

// The stop at position `from`, if the pass keeps count from there to `to`.
pub fn CountedPass.stop_if_kept_count(self, walk: ProofOnly<Walk>, from: Size, to: Size) -> Size? {
  proved require @follows(walk)
  claim (result is not none) == walk.keeps_count(Span { from, to })
  claim if result is some(stop) {
    stop <= walk.pass.last_stop
      and walk.agrees_at(stop)
      and walk.position(stop) == from
      and from < to <= walk.volume.steps_to(walk.volume.last_leaf + 1)
  }

  prove every i in 1..@anchors.size { walk.end(@anchors[i - 1].stop + 1) == @anchors[i].stop }
  prove every start: Int {
    if walk.loses_count(start) {
      any i in 1..@anchors.size { @anchors[i - 1].stop == start }
    }
  } by {
    counting.known_stops_are_anchors(@anchors, walk, start, @anchors.size - 1)
  }

  stretches.counted_from(@anchors, from, to)
}

// The covers, and the marks between them.
fn anchors_of(pass: Pass, side: Side, volume: Volume) -> Anchors {
  proved require pass.is_consistent()
  spec walk = Walk { pass, side, volume }
  claim succeeds == walk.is_sound()
  claim if succeeds { are_anchors(result, walk) }

  var anchors: List<Anchor> = [Anchor { stop: 0, position: 0 }]
  stops = pass.marks.keys().sorted()
  for done, stop in stops {
    invariant anchors.size == done + 1 and anchors[0] == Anchor { stop: 0, position: 0 }
    invariant every i in 0..done {
      anchors[i + 1].stop == stops[i]
        and anchors[i + 1].position == walk.known_position(stops[i])
        and volume.is_present(pass.marks[stops[i]])
    }

    invariant every later in 0..done {
      every earlier in 0..later { anchors[earlier + 1].position < anchors[later + 1].position }
    }

    leaf = pass.marks[stop]
    if not volume.has(leaf) {
      fail Mistake {
        message: "the {side.plural} have a mark for leaf {leaf}, which isn't in the volume",
      }
    }

    position = volume.position_of(side, leaf)
    previous = anchors[anchors.size - 1].position
    if position <= previous {
      earlier = volume.leaf_at(side, previous)
      fail Mistake {
        message: "the {side.plural} have a mark for leaf {leaf} after one for leaf {earlier}",
      }
    }

    anchors.push(Anchor { stop, position })
  }

  anchors.push(Anchor { stop: pass.last_stop + 1, position: volume.far_cover() })
  anchors
}

// Counting off each stretch, up to this anchor, gives each stop its position.
proof fn counts_off(positions: [Size?], anchors: Anchors, walk: Walk, last: Int) {
  require are_anchors(anchors, walk) and 0 <= last < anchors.size
  require every i in 1..anchors.size {
    stretches.is_counted_off(positions, anchors[i - 1], anchors[i])
  }

  claim anchors[last].stop < positions.size
    and every stop in 0..anchors[last].stop + 1 { is_position(positions[stop], walk, stop) }
  decreases last

  if last > 0 { counts_off(positions, anchors, walk, last - 1) }
}
