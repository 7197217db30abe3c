// The lines of a log, as later lines have corrected them. player.stet only plays them to the new
// labeling once the log has ended, so that reads them as if they had been written that way.
import ./capture { Shot }
import ./events { Kind, Mistake, Neighbor }
import ./steps { Step }

// Late skips are kept with the line that they name, so that adding one moves no other line.
pub data Line { number: Size, step: Step, skips_before: Size = 0, skips_after: Size = 0 }

pub type Transcript {
  pub readonly lines: List<Line> = [],
  pub readonly first_takes: List<Size> = [],  // For each shot, where its first take is in `lines`.
}
  claim @first_takes.size == shots_in(@lines)
  claim every at in @first_takes {
    at < @lines.size and @lines[at].step is :photograph(_) | :pickup(_)
  }

pub spec fn shots_in(lines: [Line]) -> Int { lines.count(line => line.step.has_image()) }

pub fn Transcript.new() -> Transcript { Transcript {} }

pub fn Transcript.add(edit self, number: Size, step: Step) {
  claim @lines == old @lines + [Line { number, step }]
  claim @first_takes == match step {
    :photograph(_) | :pickup(_) => old @first_takes + [old @lines.size]
    :retake(earlier) => old @first_takes + [(old @first_takes)[earlier]]
    else => old @first_takes
  }

  match step {
    :photograph(_) | :pickup(_) => @first_takes.push(@lines.size)
    :retake(earlier) => @first_takes.push(@first_takes[earlier])
    else => {}
  }

  @lines.push(Line { number, step })
}

pub fn Transcript.amend(edit self, shot: Shot, kind: Kind) {
  require shot < @first_takes.size

  // The transcript is just what it would be if the first take had been logged as this kind.
  spec at = (old @first_takes)[shot]
  claim succeeds == ((old @lines)[at].step is not :pickup(_))
  claim @changes_only(at, old self)
  claim if succeeds {
    @lines[at] == Line { ..(old @lines)[at], step: :photograph(kind) }
  }

  @lines[@line_to_correct(shot)].step = :photograph(kind)
}

pub fn Transcript.add_skip(edit self, shot: Shot, neighbor: Neighbor) {
  require shot < @first_takes.size

  // It adds one skip on that side of the first take's line.
  spec at = (old @first_takes)[shot]
  spec was = (old @lines)[at]
  claim succeeds == (was.step is not :pickup(_))
  claim @changes_only(at, old self) and @lines[at].step == was.step
  claim if succeeds {
    @lines[at].skips_before == was.skips_before + Int(neighbor == :before)
      and @lines[at].skips_after == was.skips_after + Int(neighbor == :after)
  }

  edit line = @lines[@line_to_correct(shot)]
  match neighbor {
    :before => line.skips_before += 1
    :after => line.skips_after += 1
  }
}

spec fn Transcript.changes_only(self, at: Int, before: Transcript) -> Bool {
  @first_takes == before.first_takes
    and @lines.size == before.lines.size
    and every other in 0..@lines.size { other == at or @lines[other] == before.lines[other] }
}

fn Transcript.line_to_correct(self, shot: Shot) -> Size {
  at = @first_takes[shot]
  if @lines[at].step is :pickup(_) {
    fail Mistake {
      message: "a pickup isn't part of a pass, so it can't be amended or have a late skip",
    }
  }

  at
}

// Whether two shots are takes of one line, or pickups of one page.
pub fn Transcript.shows_same(self, one: Shot, other: Shot) -> Bool {
  step = @lines[@first_takes[one]].step
  @first_takes[one] == @first_takes[other]
    or (step is :pickup(_) and step == @lines[@first_takes[other]].step)
}
