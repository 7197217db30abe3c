// The lab's older capture module, which is in legacy/. capture.c connects it to this port.

// Shots are numbered from 0, in the order that they were taken.
pub type Shot = Size

// A line of the shot register, with the label that the old state machine stamped on it. Its
// counter can run past either cover, so `leaf` may be zero or negative.
pub data Entry { image: Text, leaf: Int, is_back: Bool, is_replaced: Bool }

pub data NameTaken {}

pub foreign type Capture

pub port Captures {
  Capture.open() -> Capture

  Capture.shoot(edit self, image: Str) -> Shot fails NameTaken
    require not image.has(0)

  Capture.redo(edit self, image: Str) -> Shot fails NameTaken
    require not image.has(0)

  Capture.skip(edit self)
  Capture.turn(edit self)
  Capture.set_count(edit self, leaves: Size)

  Capture.find(self, image: Str) readonly -> Shot?
    require not image.has(0)

  Capture.entries(self) readonly -> List<Entry>
}

pub fn Entry.label(self) -> Text { "{@leaf}{if @is_back { "v" } else { "r" }}" }
