// The rule for counting off a pass, stated from the log alone. It's only used in claims, which
// placement.stet has to meet.
import ./pages { Side }
import ./session { Pass }
import ./volume { Volume }

// One pass over a volume.
pub spec data Walk { pass: Pass, side: Side, volume: Volume }

// Each mark is for a leaf of the volume, and they come in shooting order.
pub spec fn Walk.is_sound(self) -> Bool {
  @pass.is_consistent()
    and (every _, leaf in @pass.marks { @volume.is_present(leaf) })
    and every earlier, _ in @pass.marks {
      every later, _ in @pass.marks {
        if earlier < later { @known_position(earlier) < @known_position(later) }
      }
    }
}

// The covers and the marks are known without counting.
pub spec fn Walk.is_known(self, stop: Int) -> Bool {
  stop <= 0 or stop > @pass.last_stop or @pass.marks.has(stop)
}

pub spec fn Walk.known_position(self, stop: Int) -> Int {
  if stop <= 0 { return 0 }
  if stop <= @pass.last_stop and @pass.marks.get(stop) is some(leaf) {
    return @volume.steps_from_cover(@side, leaf)
  }

  @volume.steps_to(@volume.last_leaf + 1)
}

// The ends of a stop's stretch. A stop that's known is both ends of its own.
pub spec fn Walk.start(self, stop: Int) -> Int {
  claim result <= stop and @is_known(result) and (stop < 0 or result >= 0)
  claim every between in result + 1..stop + 1 { not @is_known(between) }

  if @is_known(stop) { stop } else { @start(stop - 1) }
}

pub spec fn Walk.end(self, stop: Int) -> Int {
  claim stop <= result and @is_known(result) and result <= max(stop, @pass.last_stop + 1)
  claim every between in stop..result { not @is_known(between) }
  decreases @pass.last_stop + 1 - stop

  if @is_known(stop) { stop } else { @end(stop + 1) }
}

// Whether a stop's stretch has one stop for each leaf that's there.
pub spec fn Walk.agrees_at(self, stop: Int) -> Bool {
  @end(stop) - @start(stop) == @known_position(@end(stop)) - @known_position(@start(stop))
}

// Where a stop is in the pass, if its stretch agrees.
pub spec fn Walk.position(self, stop: Int) -> Int {
  @known_position(@start(stop)) + stop - @start(stop)
}

// Counting gives no shot another leaf's place, as long as the marks are right and the photographer
// only misses leaves. `really` has the position that each stop was really at.
pub proof fn missed_leaves_mislead_nobody(walk: Walk, really: [Int], stop: Int) {
  require really.size == walk.pass.last_stop + 2 and 0 <= stop < really.size
  require every at in 0..really.size {
    if walk.is_known(at) { really[at] == walk.known_position(at) }
  }

  require every at in 1..really.size { really[at] - really[at - 1] >= 1 }
  claim if walk.agrees_at(stop) { walk.position(stop) == really[stop] }

  prove every to in 0..really.size {
    every from in 0..to + 1 { really[to] - really[from] >= to - from }
  }
}

// Nor does it if the photographer misses none, but shoots some twice.
pub proof fn doubled_leaves_mislead_nobody(walk: Walk, really: [Int], stop: Int) {
  require really.size == walk.pass.last_stop + 2 and 0 <= stop < really.size
  require every at in 0..really.size {
    if walk.is_known(at) { really[at] == walk.known_position(at) }
  }

  require every at in 1..really.size { really[at] - really[at - 1] <= 1 }
  claim if walk.agrees_at(stop) { walk.position(stop) == really[stop] }

  prove every to in 0..really.size {
    every from in 0..to + 1 { really[to] - really[from] <= to - from }
  }
}
