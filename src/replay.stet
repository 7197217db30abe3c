// Plays a session log to the C module and to the new labeling, side by side. The C module's
// register numbers the shots and knows their names, and the session only refers to them by number.
import ./capture { Capture, Entry, NameTaken, Shot }
import ./events { Event, Image, Mistake }
import ./session { Session }

pub type Replay { capture: Capture, pub readonly session: Session }

pub fn Replay.new() -> Replay { Replay { capture: Capture.open(), session: Session() } }

pub fn Replay.entries(self) -> List<Entry> { @capture.entries() }

// The old module can only count a shot as the next leaf, or redo the latest one. So it takes a
// slip, a foldout, a pickup or a late retake for a leaf, just as it does at the camera stand. It
// has no way to hear of a mark or a missing leaf.
pub fn Replay.apply(edit self, event: Event) {
  match event {
    :leaves(count) => {
      @capture.set_count(count)
      @session.set_leaves(count)
    }
    :shot(image) => {
      @register(image)
      @session.shoot_leaf()
    }
    :retake(image, replaces) => {
      earlier = if replaces is some(name) { @find(name) } else { @session.shot_on_stand() }
      @register(image, is_redo: earlier == @session.subjects.size - 1)
      @session.retake(earlier)
    }
    :slip(image) => {
      @register(image)
      @session.shoot_slip()
    }
    :foldout(image) => {
      @register(image)
      @session.shoot_panel()
    }
    :pickup(image, page) => {
      @register(image)
      @session.pick_up(page)
    }
    :mark(image, leaf) => @session.mark(@find(image), leaf)
    :missing(leaf) => @session.add_missing(leaf)
    :skip => {
      @capture.skip()
      @session.skip()
    }
    :turn => {
      @capture.turn()
      @session.turn()
    }
  }
}

fn Replay.register(edit self, image: Image, is_redo: Bool = false) {
  shot = (if is_redo { @capture.redo(image) } else { @capture.shoot(image) }) catch NameTaken(_) {
    fail Mistake { message: "there's already an image named {image}" }
  }

  if shot != @session.subjects.size { panic("the register and the session are out of step") }
}

fn Replay.find(self, image: Image) -> Shot {
  @capture.find(image) else fail Mistake { message: "there's no earlier image named {image}" }
}
