// The lines of a log, as later lines have corrected them. They're only played to the new labeling
// once the log has ended, so it reads them as if they had been written that way from the start.
import ./capture { Shot }
import ./events { Kind, Mistake, Neighbor, Refusal }
import ./session { Session }
import ./steps { Step }

// Late skips are kept with the line that they name, so that adding one moves no other line.
pub data Line { number: Size, step: Step, skips_before: Size = 0, skips_after: Size = 0 }

pub type Transcript {
  pub readonly lines: List<Line> = [],
  pub readonly first_takes: List<Size> = [],  // For each shot, where its first take is in `lines`.
}

pub fn Transcript.new() -> Transcript { Transcript {} }

pub fn Transcript.add(edit self, number: Size, step: Step) {
  match step {
    :photograph(_) | :pickup(_) => @first_takes.push(@lines.size)
    :retake(earlier) => @first_takes.push(@first_takes[earlier])
    else => {}
  }

  @lines.push(Line { number, step })
}

pub fn Transcript.amend(edit self, shot: Shot, kind: Kind) {
  @lines[@line_to_correct(shot)].step = :photograph(kind)
}

pub fn Transcript.add_skip(edit self, shot: Shot, neighbor: Neighbor) {
  edit line = @lines[@line_to_correct(shot)]
  match neighbor {
    :before => line.skips_before += 1
    :after => line.skips_after += 1
  }
}

fn Transcript.line_to_correct(self, shot: Shot) -> Size {
  at = @first_takes[shot]
  if @lines[at].step is :pickup(_) {
    fail Mistake {
      message: "a pickup isn't part of a pass, so it can't be amended or have a late skip",
    }
  }

  at
}

// Whether two shots are takes of one line, or pickups of one page.
pub fn Transcript.shows_same(self, one: Shot, other: Shot) -> Bool {
  step = @lines[@first_takes[one]].step
  @first_takes[one] == @first_takes[other]
    or (step is :pickup(_) and step == @lines[@first_takes[other]].step)
}

// Fails at the first line that isn't allowed where it stands.
pub fn Transcript.session(self) -> Session {
  var session = Session()
  for line in @lines {
    for _ in 0..line.skips_before { session.skip() }
    steps.play(edit session, line.step) catch Mistake(mistake) {
      fail Refusal { line_number: line.number, mistake }
    }

    for _ in 0..line.skips_after { session.skip() }
  }

  session
}

pub fn Transcript.fits(self) -> Bool {
  _ = @session() catch Refusal(_) { return false }
  true
}
