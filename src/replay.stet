// Plays a session log to the C module and to the new labeling, side by side. The C module's
// register numbers the shots and knows their names, and the session only refers to them by number.
import ./capture { Capture, Entry, NameTaken, Shot }
import ./events { Event, Image, Mistake }
import ./pages { Side }
import ./session { Session }

pub type Replay { capture: Capture, pub readonly session: Session }

pub fn Replay.new() -> Replay { Replay { capture: Capture.open(), session: Session() } }

pub fn Replay.entries(self) -> List<Entry> { @capture.entries() }

// The old module can only count a shot as the next leaf, or redo the latest one. So it takes a
// slip, a foldout, a pickup or a late retake for a leaf, just as it does at the camera stand. It
// has no way to hear of a mark or a missing leaf.
pub fn Replay.apply(edit self, event: Event) {
  // Each image goes on record, and nothing that's on record changes.
  claim (old @session.subjects).is_prefix_of(@session.subjects)
  claim if succeeds {
    @session.subjects.size == old @session.subjects.size + Int(has_image(event))
  }

  // Only a `shot` or a `skip` counts as a leaf, and only in the pass that's under way.
  claim if succeeds {
    every side: Side {
      @session.layout.pass(side).last_stop
        == (old @session).layout.pass(side).last_stop
          + Int(side == old @session.side and event is :shot(_) | :skip)
    }
  }

  claim if succeeds {
    @session.side == if event is :turn { Side.back } else { old @session.side }
  }

  claim if succeeds and event is :shot(_) {
    @session.subjects.last() == :leaf(@session.side, @session.layout.pass(@session.side).last_stop)
  }

  // No slip or panel is accepted between a pickup and the next `shot`, `skip` or `turn`.
  claim if event is :slip(_) | :foldout(_) and old @session.has_left_pass { fails }
  claim if succeeds {
    @session.has_left_pass == match event {
      :pickup(..) => true
      :shot(_) | :skip | :turn => false
      else => old @session.has_left_pass
    }
  }

  // A retake changes nothing that labels are counted from.
  claim if event is :retake(..) {
    identical(@session.layout, old @session.layout) and @session.side == old @session.side
  }

  // It shows the same thing as the shot that the register has under that name, or else the latest.
  claim if succeeds and event is :retake(_, some(name)) {
    any Capture.find(_, asked) returned some(earlier) {
      asked == name and @session.subjects.last() == (old @session.subjects).get(earlier)
    }
  }

  claim if succeeds and event is :retake(_, none) {
    @session.subjects.last() == (old @session.subjects).last()
  }

  match event {
    :leaves(count) => {
      @capture.set_count(count)
      @session.set_leaves(count)
    }
    :shot(image) => {
      @register(image)
      @session.shoot_leaf()
    }
    :retake(image, replaces) => {
      earlier = if replaces is some(name) { @find(name) } else { @session.shot_on_stand() }
      is_late = @session.subjects[earlier] != @session.subjects.last()
      @register(image, is_redo: not is_late)
      @session.retake(earlier)
    }
    :slip(image) => {
      @register(image)
      @session.shoot_slip()
    }
    :foldout(image) => {
      @register(image)
      @session.shoot_panel()
    }
    :pickup(image, page) => {
      @register(image)
      @session.pick_up(page)
    }
    :mark(image, leaf) => @session.mark(@find(image), leaf)
    :missing(leaf) => @session.add_missing(leaf)
    :skip => {
      @capture.skip()
      @session.skip()
    }
    :turn => {
      @capture.turn()
      @session.turn()
    }
  }
}

spec fn has_image(event: Event) -> Bool {
  event is :shot(_) | :retake(..) | :slip(_) | :foldout(_) | :pickup(..)
}

fn Replay.register(edit self, image: Image, is_redo: Bool = false) {
  // Its page would seem to have no image, and yet not to need one.
  if image == "-" {
    fail Mistake { message: "an image can't be named -, which stands for no image" }
  }

  shot = (if is_redo { @capture.redo(image) } else { @capture.shoot(image) }) catch NameTaken(_) {
    fail Mistake { message: "there's already an image named {image}" }
  }

  if shot != @session.subjects.size { panic("the register and the session are out of step") }
}

fn Replay.find(self, image: Image) -> Shot {
  @capture.find(image) else fail Mistake { message: "there's no earlier image named {image}" }
}

// Plays one more line to two sessions that are counted alike, as two are if they only differ by
// retakes. They stay alike, and a new shot shows the same thing in both. A mark is left out, since
// it's the C register that finds its shot.
pub fn later_shots_ignore_retakes(
  edit one: Replay,
  edit other: Replay,
  event: Event,
) -> ProofOnly<Bool> {
  proved require is_counted_alike(one.session, other.session)
    and event is not :retake(..) | :mark(..)
  claim if succeeds { result }

  one.apply(event)
  other.apply(event)
  proof_only(
    is_counted_alike(one.session, other.session)
      and (not has_image(event) or one.session.subjects.last() == other.session.subjects.last())
  )
}

spec fn is_counted_alike(one: Session, other: Session) -> Bool {
  identical(one.layout, other.layout) and one.side == other.side
}
