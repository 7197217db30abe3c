// Plays a session log to the C module as it's read, and keeps a transcript for the new labeling.
// The C module's register numbers the shots and knows their names, and the transcript only refers
// to them by number.
import ./capture { Capture, Entry, NameTaken, Shot }
import ./events { Event, Image, Mistake, Refusal }
import ./player
import ./session { Session }
import ./steps { Step }
import ./transcript { Transcript }

pub type Replay {
  capture: Capture,
  transcript: Transcript = Transcript(),
  line_number: Size = 0,
  on_stand: Shot? = none,    // The latest shot, until the volume is moved on.
  refused: Refusal? = none,  // The first line that was wrong in itself.
}
  claim if @on_stand is some(shot) { shot == @transcript.first_takes.size - 1 }

pub fn Replay.new() -> Replay { Replay { capture: Capture.open() } }

pub fn Replay.entries(self) -> List<Entry> { @capture.entries() }

pub fn Replay.read(edit self, line: [u8]) {
  @line_number += 1
  {
    if events.parse(line) is some(event) { @apply(event) }
  } catch Mistake(mistake) {
    if @refused is none {
      refusal = Refusal { line_number: @line_number, mistake }
      if player.accepts(@transcript) { fail refusal }

      // A line above doesn't fit. That's the first mistake, unless a line below corrects it.
      @refused = refusal
    }
  }
}

// Fails with the log's first mistake, if it has any.
pub fn Replay.session(self) -> Session {
  session = player.session_of(@transcript) catch Refusal(misfit) {
    if @refused is some(refusal) and refusal.line_number < misfit.line_number { fail refusal }
    fail misfit
  }

  if @refused is some(refusal) { fail refusal }
  session
}

// The old module can only count a shot as the next leaf, or redo the latest one. So it takes a
// slip, a foldout, a pickup or a late retake for a leaf, just as it does at the camera stand. It
// has no way to hear of a mark, a missing leaf, a correction or a `keep`.
fn Replay.apply(edit self, event: Event) {
  // Any line but an amendment or a late skip goes into the transcript as it's written, and changes
  // no other.
  claim if event is not :amend(..) | :late_skip(..) {
    (old @transcript.lines).is_prefix_of(@transcript.lines)
  }

  claim if succeeds and event is not :amend(..) | :late_skip(..) {
    @transcript.lines.size == old @transcript.lines.size + 1
      and @transcript.lines.last() is some(line)
      and is_step_for(line.step, event)
  }

  claim if succeeds {
    @transcript.first_takes.size == old @transcript.first_takes.size + Int(has_image(event))
  }

  // A retake is of the shot that the register has under that name, or else of the latest.
  claim if succeeds and event is :retake(_, some(name)) {
    any Capture.find(_, asked) returned some(earlier) {
      asked == name and @transcript.lines.last()?.step == :retake(earlier)
    }
  }

  claim if succeeds and event is :retake(_, none) {
    @transcript.lines.last()?.step is some(:retake(earlier))
      and earlier == old @transcript.first_takes.size - 1
  }

  // A `keep` is of the shot that the register has under that name.
  claim if succeeds and event is :keep(name) {
    any Capture.find(_, asked) returned some(kept) {
      asked == name and @transcript.lines.last()?.step == :keep(kept)
    }
  }

  // The old module never hears of a correction or a `keep`, and a plain retake replaces the same
  // shot after one.
  claim if event is :reject(..) | :amend(..) | :late_skip(..) | :keep(_) {
    Capture.shoot never called
      and Capture.redo never called
      and Capture.skip never called
      and Capture.turn never called
      and Capture.set_count never called
      and @on_stand == old @on_stand
  }

  match event {
    :leaves(count) => {
      @capture.set_count(count)
      @note(:leaves(count))
    }
    :shot(image) => @register(image, :photograph(:shot))
    :retake(image, replaces) => {
      earlier = if replaces is some(name) { @find(name) } else { @shot_on_stand() }
      is_late = not @transcript.shows_same(earlier, @transcript.first_takes.size - 1)
      @register(image, :retake(earlier), is_redo: not is_late)
    }
    :slip(image) => @register(image, :photograph(:slip))
    :foldout(image) => @register(image, :photograph(:foldout))
    :pickup(image, page) => @register(image, :pickup(page))
    :mark(image, leaf) => @note(:mark(@find(image), leaf))
    :missing(leaf) => @note(:missing(leaf))
    :skip => {
      @capture.skip()
      @on_stand = none
      @note(:skip)
    }
    :turn => {
      @capture.turn()
      @on_stand = none
      @note(:turn)
    }
    :reject(image, reason) => @note(:reject(@find(image), reason))
    :amend(image, kind) => @transcript.amend(@find(image), kind)
    :late_skip(image, neighbor) => @transcript.add_skip(@find(image), neighbor)
    :keep(image) => @note(:keep(@find(image)))
  }
}

spec fn has_image(event: Event) -> Bool {
  event is :shot(_) | :retake(..) | :slip(_) | :foldout(_) | :pickup(..)
}

spec fn is_step_for(step: Step, event: Event) -> Bool {
  match event {
    :leaves(count) => step == :leaves(count)
    :shot(_) => step is :photograph(:shot)
    :retake(..) => step is :retake(_)
    :slip(_) => step is :photograph(:slip)
    :foldout(_) => step is :photograph(:foldout)
    :pickup(_, page) => step == :pickup(page)
    :mark(_, leaf) => step is :mark(_, its_leaf) and its_leaf == leaf
    :missing(leaf) => step == :missing(leaf)
    :skip => step is :skip
    :turn => step is :turn
    :reject(_, reason) => step is :reject(_, its_reason) and its_reason == reason
    :keep(_) => step is :keep(_)
    :amend(..) | :late_skip(..) => false
  }
}

fn Replay.note(edit self, step: Step) {
  proved require not step.has_image()

  @transcript.add(@line_number, step)
}

fn Replay.register(edit self, image: Image, step: Step, is_redo: Bool = false) {
  proved require step.has_image()

  // Its page would seem to have no image, and yet not to need one.
  if image == "-" {
    fail Mistake { message: "an image can't be named -, which stands for no image" }
  }

  shot = (if is_redo { @capture.redo(image) } else { @capture.shoot(image) }) catch NameTaken(_) {
    fail Mistake { message: "there's already an image named {image}" }
  }

  if shot != @transcript.first_takes.size { panic("the register and the log are out of step") }
  @transcript.add(@line_number, step)
  @on_stand = shot
}

fn Replay.find(self, image: Image) -> Shot {
  @capture.find(image) else fail Mistake { message: "there's no earlier image named {image}" }
}

// The shot that a retake replaces if it names none. After a skip or the turn, the latest shot is of
// some other page, and replacing it would lose that page's image.
fn Replay.shot_on_stand(self) -> Shot {
  @on_stand else fail Mistake { message: "say which image this replaces, with `of EARLIER`" }
}
