// The new labeling: decides which page each subject is, from the layout alone.
import ./events { Mistake }
import ./pages { Insert, Page, Sheet, Side }
import ./session { Layout, Pass, Subject }
import ./stretches { Anchor, Anchors }
import ./volume { Volume }

pub type Placement { pub readonly volume: Volume, fronts: PlacedPass, backs: PlacedPass }

type PlacedPass {
  side: Side,
  anchors: Anchors,
  positions: List<Size?>,  // One for each stop, including both covers.
  group_sizes: Map<Group, Size>,
}

// The panels of one leaf, or the slips after it. The log doesn't say how many there should be, so
// the two passes are checked against each other.
pub data Group { leaf: Size, kind: Insert }

// A part of one pass that was left without labels, and the two counts that differ.
pub data Disagreement { side: Side, place: Place, counted: Size, expected: Size }

// A stretch lies between two leaves, which are in shooting order and may be covers.
pub type Place = between(Size, Size) | group(Group)

pub fn Placement.new(layout: Layout) -> Placement {
  last_leaf = layout.leaves else fail Mistake { message: "the log has no `leaves COUNT` line" }
  for leaf in layout.missing {
    if not (1 <= leaf <= last_leaf) {
      fail Mistake { message: "missing leaf {leaf} isn't among the {last_leaf} in the count" }
    }
  }

  volume = Volume(last_leaf, layout.missing)
  fronts = place(layout.fronts, :front, volume)
  backs = place(layout.backs, :back, volume)
  Placement { volume, fronts, backs }
}

// Returns none if the subject is in a stretch whose count disagrees.
pub fn Placement.page_of(self, subject: Subject) -> Page? {
  match subject {
    :leaf(side, stop) => {
      leaf = @volume.leaf_at(side, try @pass(side).positions[stop])
      Page { sheet: Sheet { leaf }, side }
    }
    :insert(side, stop, kind, nth) => {
      group = try @pass(side).group_after(stop, kind, @volume)
      number = try insert_number(side, nth, @count(side, group), @count(side.other(), group))
      Page { sheet: Sheet { leaf: group.leaf, part: :insert(kind, number) }, side }
    }
    :named(page) => page
  }
}

// A pickup is only checked once the log has ended, since the count may be corrected after it.
pub fn Placement.check_pickups(self, subjects: [Subject]) {
  for subject in subjects {
    if subject is :named(page) and not @volume.has_room_for(page.sheet) {
      fail Mistake { message: "there's a pickup for {page.label()}, which isn't in the volume" }
    }
  }
}

// The pass that saw more of a group names its sheets. There's no telling which ones the other
// missed.
fn insert_number(side: Side, nth: Size, own_count: Size, other_count: Size) -> Size? {
  require 1 <= nth <= own_count

  if own_count < other_count { return none }
  match side {
    :front => nth
    :back => own_count + 1 - nth
  }
}

// Where the passes count a group differently, only one of them labels it, so nothing is paired.
pub proof fn unequal_groups_never_pair(front: Size, fronts: Size, back: Size, backs: Size) {
  require 1 <= front <= fronts and 1 <= back <= backs

  claim (fronts == backs)
    == (insert_number(:front, front, fronts, backs) is not none
      and insert_number(:back, back, backs, fronts) is not none)
}

pub fn Placement.disagreements(self, side: Side) -> List<Disagreement> {
  var found = List<Disagreement>()
  for stretch in stretches.between(@pass(side).anchors) {
    if stretch.agrees() { continue }
    place = Place.between(
      @volume.leaf_at(side, stretch.from.position),
      @volume.leaf_at(side, stretch.to.position),
    )
    found.push(Disagreement { side, place, counted: stretch.stops(), expected: stretch.leaves() })
  }

  for group, counted in @pass(side).group_sizes {
    expected = @count(side.other(), group)
    if counted < expected {
      found.push(Disagreement { side, place: :group(group), counted, expected })
    }
  }

  found
}

fn Placement.count(self, side: Side, group: Group) -> Size {
  @pass(side).group_sizes.get(group) else 0
}

fn Placement.pass(self, side: Side) -> read PlacedPass {
  match side {
    :front => @fronts
    :back => @backs
  }
}

// Finds the group that the inserts shot after this stop belong to.
fn PlacedPass.group_after(self, stop: Size, kind: Insert, volume: Volume) -> Group? {
  here = try @positions[stop]
  leaf = volume.leaf_at(@side, here)
  match kind {
    :panel => Group { leaf, kind }
    :slip => {
      // If a leaf may have been missed before the next stop, the slip could be on either side of
      // it.
      if @positions[stop + 1] != here + 1 { return none }
      Group { leaf: min(leaf, volume.leaf_at(@side, here + 1)), kind }
    }
  }
}

fn place(pass: Pass, side: Side, volume: Volume) -> PlacedPass {
  anchors = anchors_of(pass, side, volume)
  var placed = PlacedPass {
    side,
    anchors,
    positions: stretches.positions(anchors),
    group_sizes: Map(),
  }

  for (stop, kind), count in pass.inserts {
    if placed.group_after(stop, kind, volume) is some(group) { placed.group_sizes[group] = count }
  }

  placed
}

// The covers, and the marks between them.
fn anchors_of(pass: Pass, side: Side, volume: Volume) -> Anchors {
  var anchors: List<Anchor> = [Anchor { stop: 0, position: 0 }]
  for stop in pass.marks.keys().sorted() {
    leaf = pass.marks[stop]
    if not volume.has(leaf) {
      fail Mistake {
        message: "the {side.plural} have a mark for leaf {leaf}, which isn't in the volume",
      }
    }

    position = volume.position_of(side, leaf)
    previous = anchors[anchors.size - 1].position
    if position <= previous {
      earlier = volume.leaf_at(side, previous)
      fail Mistake {
        message: "the {side.plural} have a mark for leaf {leaf} after one for leaf {earlier}",
      }
    }

    anchors.push(Anchor { stop, position })
  }

  anchors.push(Anchor { stop: pass.last_stop + 1, position: volume.far_cover() })
  anchors
}
