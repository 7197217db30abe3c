// The lines of a log, as later lines have corrected them. They're only played to the new labeling
// once the log has ended, so it reads them as if they had been written that way from the start.
import ./capture { Shot }
import ./events { Kind, Mistake, Refusal }
import ./session { Session }
import ./steps { Step }

pub data Line { number: Size, step: Step }

pub type Transcript {
  pub readonly lines: List<Line> = [],
  pub readonly first_takes: List<Size> = [],  // For each shot, where its first take is in `lines`.
}

pub fn Transcript.new() -> Transcript { Transcript {} }

pub fn Transcript.add(edit self, number: Size, step: Step) {
  match step {
    :photograph(_) | :pickup(_) => @first_takes.push(@lines.size)
    :retake(earlier) => @first_takes.push(@first_takes[earlier])
    else => {}
  }

  @lines.push(Line { number, step })
}

pub fn Transcript.amend(edit self, shot: Shot, kind: Kind) {
  @lines[@line_to_correct(shot)].step = :photograph(kind)
}

fn Transcript.line_to_correct(self, shot: Shot) -> Size {
  at = @first_takes[shot]
  if @lines[at].step is :pickup(_) {
    fail Mistake { message: "a pickup isn't part of a pass, so it can't be amended" }
  }

  at
}

// Whether two shots are takes of one line, or pickups of one page.
pub fn Transcript.shows_same(self, one: Shot, other: Shot) -> Bool {
  step = @lines[@first_takes[one]].step
  @first_takes[one] == @first_takes[other]
    or (step is :pickup(_) and step == @lines[@first_takes[other]].step)
}

// Fails at the first line that isn't allowed where it stands.
pub fn Transcript.session(self) -> Session {
  var session = Session()
  for line in @lines {
    steps.play(edit session, line.step) catch Mistake(mistake) {
      fail Refusal { line_number: line.number, mistake }
    }
  }

  session
}

pub fn Transcript.fits(self) -> Bool {
  _ = @session() catch Refusal(_) { return false }
  true
}
