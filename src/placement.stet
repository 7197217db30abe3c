// The new labeling: decides which page each subject is, from the layout alone.
import ./events { Mistake }
import ./pages { Page, Sheet, Side }
import ./session { Layout, Pass, Subject }
import ./stretches { Anchor, Anchors }
import ./volume { Volume }

pub type Placement { pub readonly volume: Volume, fronts: PlacedPass, backs: PlacedPass }

type PlacedPass {
  leaves: List<Size?>,  // The leaf at each stop, including both covers.
}

pub fn Placement.new(layout: Layout) -> Placement {
  last_leaf = layout.leaves else fail Mistake { message: "the log has no `leaves COUNT` line" }
  volume = Volume(last_leaf, Set())
  fronts = place(layout.fronts, :front, volume)
  backs = place(layout.backs, :back, volume)
  Placement { volume, fronts, backs }
}

// Returns none if the subject is in a stretch whose count disagrees.
pub fn Placement.page_of(self, subject: Subject) -> Page? {
  match subject {
    :leaf(side, stop) => Page { sheet: Sheet { leaf: try @pass(side).leaves[stop] }, side }
  }
}

fn Placement.pass(self, side: Side) -> read PlacedPass {
  match side {
    :front => @fronts
    :back => @backs
  }
}

fn place(pass: Pass, side: Side, volume: Volume) -> PlacedPass {
  positions = stretches.positions(anchors_of(pass, volume))
  PlacedPass { leaves: positions.map(known => known.map(at => volume.leaf_at(side, at))) }
}

fn anchors_of(pass: Pass, volume: Volume) -> Anchors {
  [
    Anchor { stop: 0, position: 0 },
    Anchor { stop: pass.last_stop + 1, position: volume.far_cover() },
  ]
}
