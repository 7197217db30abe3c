// Plays a session log to the C module, which keeps the register of shots.
import ./capture { Capture, Entry, NameTaken, Shot }
import ./events { Event, Image, Mistake }

pub type Replay { capture: Capture, latest: Shot? = none }

pub fn Replay.new() -> Replay { Replay { capture: Capture.open() } }

pub fn Replay.entries(self) -> List<Entry> { @capture.entries() }

// The old module can only count a shot as the next leaf, or redo the latest one. So it takes a
// slip, a foldout or a late retake for a leaf, just as it does at the camera stand.
pub fn Replay.apply(edit self, event: Event) {
  match event {
    :leaves(count) => @capture.set_count(count)
    :shot(image) | :slip(image) | :foldout(image) => @register(image)
    :retake(image, none) => @register(image, is_redo: true)
    :retake(image, some(earlier)) => @register(image, is_redo: @find(earlier) == @latest)
    :skip => @capture.skip()
    :turn => @capture.turn()
  }
}

fn Replay.register(edit self, image: Image, is_redo: Bool = false) {
  @latest = (if is_redo {
    @capture.redo(image)
  } else {
    @capture.shoot(image)
  }) catch NameTaken(_) {
    fail Mistake { message: "there's already an image named {image}" }
  }
}

fn Replay.find(self, image: Image) -> Shot {
  @capture.find(image) else fail Mistake { message: "there's no earlier image named {image}" }
}
