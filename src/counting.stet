// The rule for counting off a pass, stated from the log alone. It's only used in claims, which
// placement.stet has to meet.
import ./pages { Insert, Page, Side }
import ./session { Layout, Pass, Subject }
import ./stretches { Anchors }
import ./volume { Volume }

// One pass over a volume.
pub spec data Walk { pass: Pass, side: Side, volume: Volume }

// Each mark is for a leaf of the volume, and they come in shooting order.
pub spec fn Walk.is_sound(self) -> Bool {
  @pass.is_consistent()
    and (every _, leaf in @pass.marks { @volume.is_present(leaf) })
    and every earlier, _ in @pass.marks {
      every later, _ in @pass.marks {
        if earlier < later { @known_position(earlier) < @known_position(later) }
      }
    }
}

// The covers and the marks are known without counting.
pub spec fn Walk.is_known(self, stop: Int) -> Bool {
  stop <= 0 or stop > @pass.last_stop or @pass.marks.has(stop)
}

pub spec fn Walk.known_position(self, stop: Int) -> Int {
  if stop <= 0 { return 0 }
  if stop <= @pass.last_stop and @pass.marks.get(stop) is some(leaf) {
    return @volume.steps_from_cover(@side, leaf)
  }

  @volume.steps_to(@volume.last_leaf + 1)
}

// The anchors are the stops that are known, with none left out.
pub spec fn are_anchors(anchors: Anchors, walk: Walk) -> Bool {
  anchors[anchors.size - 1].stop == walk.pass.last_stop + 1
    and (every anchor in anchors {
      walk.is_known(anchor.stop) and anchor.position == walk.known_position(anchor.stop)
    })
    and every i in 1..anchors.size {
      every stop in anchors[i - 1].stop + 1..anchors[i].stop { not walk.is_known(stop) }
    }
}

// The leaf number at a mark or a cover.
pub spec fn Walk.known_leaf(self, stop: Int) -> Int {
  if 0 < stop <= @pass.last_stop and @pass.marks.get(stop) is some(leaf) { return leaf }
  if (stop <= 0) == (@side == :front) { 0 } else { @volume.last_leaf + 1 }
}

// The ends of a stop's stretch. A stop that's known is both ends of its own.
pub spec fn Walk.start(self, stop: Int) -> Int {
  claim result <= stop and @is_known(result) and (stop < 0 or result >= 0)
  claim every between in result + 1..stop + 1 { not @is_known(between) }

  if @is_known(stop) { stop } else { @start(stop - 1) }
}

pub spec fn Walk.end(self, stop: Int) -> Int {
  claim stop <= result and @is_known(result) and result <= max(stop, @pass.last_stop + 1)
  claim every between in stop..result { not @is_known(between) }
  decreases @pass.last_stop + 1 - stop

  if @is_known(stop) { stop } else { @end(stop + 1) }
}

// Whether a stop's stretch has one stop for each leaf that's there.
pub spec fn Walk.agrees_at(self, stop: Int) -> Bool {
  @end(stop) - @start(stop) == @known_position(@end(stop)) - @known_position(@start(stop))
}

// Where a stop is in the pass, if its stretch agrees.
pub spec fn Walk.position(self, stop: Int) -> Int {
  @known_position(@start(stop)) + stop - @start(stop)
}

// Whether counting tells where the slips or panels after a stop are. A slip needs both of its
// neighbors.
pub spec fn Walk.places(self, stop: Int, kind: Insert) -> Bool {
  @agrees_at(stop)
    and (kind == :panel or (@agrees_at(stop + 1) and @position(stop + 1) == @position(stop) + 1))
}

// How far from the front cover the leaf is that they're named for.
pub spec fn Walk.group_steps(self, stop: Int, kind: Insert) -> Int {
  if @side == :front { return @position(stop) }
  @volume.steps_to(@volume.last_leaf + 1) - @position(stop) - Int(kind == :slip)
}

pub spec fn Walk.group_size(self, stop: Size, kind: Insert) -> Int {
  @pass.inserts.get((stop, kind)) else 0
}

// Whether a stretch that disagrees starts at this stop.
pub spec fn Walk.loses_count(self, start: Int) -> Bool {
  end = @end(start + 1)
  0 <= start <= @pass.last_stop
    and @is_known(start)
    and end - start != @known_position(end) - @known_position(start)
}

// How many slips or panels were shot after the stops in `first..end`.
pub spec fn shot_after(pass: Pass, first: Int, end: Int, kind: Insert) -> Int {
  claim result >= 0 and every stop: Size {
    if first <= stop < end { result >= (pass.inserts.get((stop, kind)) else 0) }
  }

  decreases end - first

  if end <= first { return 0 }
  shot_after(pass, first, end - 1, kind)
    + if Size.of(end - 1) is some(last) { pass.inserts.get((last, kind)) else 0 } else { 0 }
}

// The end of the range of stops, positions or leaves whose slips or panels are in a stretch that
// ends at `last`. The panels of `last` are in the stretch, and the slips after it aren't.
pub spec fn inserts_end(last: Int, kind: Insert) -> Int { last + Int(kind == :panel) }

// How many were shot between two stops, with both of those stops' own panels.
pub spec fn Walk.shot_between(self, start: Int, end: Int, kind: Insert) -> Int {
  shot_after(@pass, start, inserts_end(end, kind), kind)
}

// How many the stretch that disagrees from this stop is known to have. Its panels only count if one
// of them has no place.
pub spec fn Walk.seen_in(self, start: Int, kind: Insert) -> Int {
  end = @end(start + 1)
  if kind == :panel and shot_after(@pass, start + 1, end, kind) == 0 { return 0 }
  @shot_between(start, end, kind)
}

// Two positions in a pass, and the part of the volume between them.
pub spec data Span { from: Int, to: Int }

// Whether the slips or panels after this position are in the span. The panels at both ends are.
pub spec fn Span.has(self, position: Int, kind: Insert) -> Bool {
  @from <= position < inserts_end(@to, kind)
}

// Where the other pass meets the stretch that starts at this stop.
pub spec fn Walk.span_for_other(self, start: Int) -> Span {
  far_cover = @volume.steps_to(@volume.last_leaf + 1)
  Span {
    from: far_cover - @known_position(@end(start + 1)),
    to: far_cover - @known_position(start),
  }
}

// Whether no stretch that disagrees overlaps the span. One may share an end with it.
pub spec fn Walk.keeps_count(self, span: Span) -> Bool {
  every start: Int {
    if @loses_count(start) {
      @known_position(@end(start + 1)) <= span.from or span.to <= @known_position(start)
    }
  }
}

// How many slips or panels counting puts in the span, of those that follow the stops before `end`.
pub spec fn Walk.placed_in(self, span: Span, kind: Insert, end: Int) -> Int {
  decreases end

  last = Size.of(end - 1) else return 0
  @placed_in(span, kind, last)
    + if @agrees_at(last) and span.has(@position(last), kind) { @group_size(last, kind) } else { 0 }
}

// A pass is short where it shot fewer slips or panels than the other. It's short at a leaf if both
// passes place them there, as this one does those after `stop`.
pub spec fn Walk.is_short_at_leaf(self, stop: Size, kind: Insert, other: Walk) -> Bool {
  any (other_stop, other_kind), count in other.pass.inserts {
    other_kind == kind
      and other.places(other_stop, kind)
      and other.group_steps(other_stop, kind) == @group_steps(stop, kind)
      and count > @group_size(stop, kind)
  }
}

// It's short in a stretch if only this pass kept count there. The stretch is the other's, and
// starts at that one's stop `start`.
pub spec fn Walk.is_short_in_stretch(self, start: Int, kind: Insert, other: Walk) -> Bool {
  opaque

  span = other.span_for_other(start)
  other.loses_count(start)
    and @keeps_count(span)
    and @placed_in(span, kind, @pass.last_stop + 1) < other.seen_in(start, kind)
}

// Whether it's short in a stretch that has the slips or panels after this stop.
pub spec fn Walk.is_short_in_stretch_around(self, stop: Int, kind: Insert, other: Walk) -> Bool {
  opaque

  any start: Int {
    @is_short_in_stretch(start, kind, other)
      and other.span_for_other(start).has(@position(stop), kind)
  }
}

// Both passes over a volume.
pub spec data Count { layout: Layout, volume: Volume }

pub spec fn Count.walk(self, side: Side) -> Walk {
  Walk { pass: @layout.pass(side), side, volume: @volume }
}

pub spec fn Count.is_sound(self) -> Bool { @walk(:front).is_sound() and @walk(:back).is_sound() }

pub spec fn Count.has_label(self, subject: Subject) -> Bool {
  match subject {
    :leaf(side, stop) => @walk(side).agrees_at(stop)
    :insert(side, stop, kind, _) => @walk(side).places(stop, kind)
      and not @walk(side).is_short_at_leaf(stop, kind, @walk(side.other()))
      and not @walk(side).is_short_in_stretch_around(stop, kind, @walk(side.other()))
    :named(_) => true
    :extra => false
  }
}

pub spec fn Count.is_label(self, subject: Subject, page: Page) -> Bool {
  @has_label(subject) and match subject {
    :leaf(side, stop) => page.side == side
      and page.sheet.part is :leaf
      and @volume.is_present(page.sheet.leaf)
      and @volume.steps_from_cover(side, page.sheet.leaf) == @walk(side).position(stop)
    :insert(side, stop, kind, nth) => page.side == side
      and page.sheet.part is :insert(its_kind, number)
      and its_kind == kind
      and number
        == (if side == :front { nth } else { @walk(side).group_size(stop, kind) + 1 - nth })
      and (@volume.is_present(page.sheet.leaf) or (page.sheet.leaf == 0 and kind == :slip))
      and @volume.steps_to(page.sheet.leaf) == @walk(side).group_steps(stop, kind)
    :named(named) => page == named
    :extra => false
  }
}

// Stops that are counted off keep their order, so no two of them are in the same place.
pub proof fn positions_rise(walk: Walk, earlier: Int, later: Int) {
  about walk.position(earlier), walk.position(later)
  claim if walk.is_sound()
      and 0 <= earlier < later <= walk.pass.last_stop + 1
      and walk.agrees_at(earlier)
      and walk.agrees_at(later) {
    walk.position(earlier) < walk.position(later)
  }

  if walk.is_sound() and 0 <= earlier < later <= walk.pass.last_stop + 1 {
    if walk.end(earlier) <= walk.start(later) {
      known_positions_rise(walk, walk.end(earlier), walk.start(later))
    } else {
      prove walk.start(earlier) == walk.start(later)  // They're in the same stretch.
    }
  }
}

proof fn known_positions_rise(walk: Walk, earlier: Int, later: Int) {
  require walk.is_sound() and walk.is_known(earlier) and walk.is_known(later)
  claim if 0 <= earlier < later <= walk.pass.last_stop + 1 {
    walk.known_position(earlier) < walk.known_position(later)
  }
}

// Each stop that's known is one of the anchors up to this one, if it isn't past that.
pub proof fn known_stops_are_anchors(anchors: Anchors, walk: Walk, stop: Int, last: Int) {
  require are_anchors(anchors, walk) and 0 <= last < anchors.size
  require walk.is_known(stop) and 0 <= stop < anchors[last].stop
  claim any i in 1..last + 1 { anchors[i - 1].stop == stop }
  decreases last

  if stop < anchors[last - 1].stop { known_stops_are_anchors(anchors, walk, stop, last - 1) }
}

// A pass that keeps count through a span has one stop for each of its leaves, so what counting puts
// there is what was shot between the first of those stops and the last.
pub proof fn placed_in_are_shot_between(walk: Walk, span: Span, first: Int, kind: Insert) {
  require walk.is_counted_from(first, span)
  claim walk.placed_in(span, kind, walk.pass.last_stop + 1)
    == walk.shot_between(first, first + span.to - span.from, kind)

  counts_through(walk, span, first, span.to - span.from)
  adds_up(walk, span, first, kind, walk.pass.last_stop + 1)
}

pub spec fn Walk.is_counted_from(self, first: Int, span: Span) -> Bool {
  @is_sound()
    and span.from < span.to <= @volume.steps_to(@volume.last_leaf + 1)
    and @keeps_count(span)
    and 0 <= first <= @pass.last_stop
    and @agrees_at(first)
    and @position(first) == span.from
}

proof fn counts_through(walk: Walk, span: Span, first: Int, leaves: Int) {
  require walk.is_counted_from(first, span) and 0 <= leaves <= span.to - span.from
  claim first + leaves <= walk.pass.last_stop + 1
  claim every stop in first..first + leaves + 1 {
    walk.agrees_at(stop) and walk.position(stop) == span.from + stop - first
  }

  decreases leaves

  if leaves > 0 {
    counts_through(walk, span, first, leaves - 1)
    stop = first + leaves - 1
    known_positions_rise(walk, walk.start(stop), walk.end(stop + 1))
  }
}

proof fn adds_up(walk: Walk, span: Span, first: Int, kind: Insert, end: Int) {
  require walk.is_counted_from(first, span) and 0 <= end <= walk.pass.last_stop + 1

  spec last = first + span.to - span.from
  claim walk.placed_in(span, kind, end)
    == shot_after(walk.pass, first, min(end, inserts_end(last, kind)), kind)

  decreases end

  if end > 0 {
    counts_through(walk, span, first, span.to - span.from)
    positions_rise(walk, last, end - 1)
    adds_up(walk, span, first, kind, end - 1)
  }
}
