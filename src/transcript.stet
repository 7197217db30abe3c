// The lines of a log, as later lines have corrected them. They're only played to the new labeling
// once the log has ended, so it reads them as if they had been written that way from the start.
import ./capture { Shot }
import ./events { Kind, Mistake, Neighbor, Refusal }
import ./session { Session }
import ./steps { Step }

// Late skips are kept with the line that they name, so that adding one moves no other line.
pub data Line { number: Size, step: Step, skips_before: Size = 0, skips_after: Size = 0 }

pub type Transcript {
  pub readonly lines: List<Line> = [],
  pub readonly first_takes: List<Size> = [],  // For each shot, where its first take is in `lines`.
}
  claim @first_takes.size == shots_in(@lines)
  claim every at in @first_takes {
    at < @lines.size and @lines[at].step is :photograph(_) | :pickup(_)
  }

spec fn shots_in(lines: [Line]) -> Int { lines.count(line => line.step.has_image()) }

pub fn Transcript.new() -> Transcript { Transcript {} }

pub fn Transcript.add(edit self, number: Size, step: Step) {
  claim @lines == old @lines + [Line { number, step }]
  claim @first_takes == match step {
    :photograph(_) | :pickup(_) => old @first_takes + [old @lines.size]
    :retake(earlier) => old @first_takes + [(old @first_takes)[earlier]]
    else => old @first_takes
  }

  match step {
    :photograph(_) | :pickup(_) => @first_takes.push(@lines.size)
    :retake(earlier) => @first_takes.push(@first_takes[earlier])
    else => {}
  }

  @lines.push(Line { number, step })
}

pub fn Transcript.amend(edit self, shot: Shot, kind: Kind) {
  require shot < @first_takes.size

  // The transcript is just what it would be if the first take had been logged as this kind.
  spec at = (old @first_takes)[shot]
  claim succeeds == ((old @lines)[at].step is not :pickup(_))
  claim @changes_only(at, old self)
  claim if succeeds {
    @lines[at] == Line { ..(old @lines)[at], step: :photograph(kind) }
  }

  @lines[@line_to_correct(shot)].step = :photograph(kind)
}

pub fn Transcript.add_skip(edit self, shot: Shot, neighbor: Neighbor) {
  require shot < @first_takes.size

  // It adds one skip on that side of the first take's line.
  spec at = (old @first_takes)[shot]
  spec was = (old @lines)[at]
  claim succeeds == (was.step is not :pickup(_))
  claim @changes_only(at, old self) and @lines[at].step == was.step
  claim if succeeds {
    @lines[at].skips_before == was.skips_before + Int(neighbor == :before)
      and @lines[at].skips_after == was.skips_after + Int(neighbor == :after)
  }

  edit line = @lines[@line_to_correct(shot)]
  match neighbor {
    :before => line.skips_before += 1
    :after => line.skips_after += 1
  }
}

spec fn Transcript.changes_only(self, at: Int, before: Transcript) -> Bool {
  @first_takes == before.first_takes
    and @lines.size == before.lines.size
    and every other in 0..@lines.size { other == at or @lines[other] == before.lines[other] }
}

fn Transcript.line_to_correct(self, shot: Shot) -> Size {
  at = @first_takes[shot]
  if @lines[at].step is :pickup(_) {
    fail Mistake {
      message: "a pickup isn't part of a pass, so it can't be amended or have a late skip",
    }
  }

  at
}

// Whether two shots are takes of one line, or pickups of one page.
pub fn Transcript.shows_same(self, one: Shot, other: Shot) -> Bool {
  step = @lines[@first_takes[one]].step
  @first_takes[one] == @first_takes[other]
    or (step is :pickup(_) and step == @lines[@first_takes[other]].step)
}

// Fails at the first line that isn't allowed where it stands.
pub fn Transcript.session(self) -> Session {
  // Each image goes on record, and those that a line rejects are the ones that are rejected.
  claim if succeeds { result.subjects.size == @first_takes.size }
  claim if succeeds {
    has_subjects(result, @lines) and has_rejections(result, @lines)
  }

  // Images are picked in the order of the lines that photograph or keep them.
  claim if succeeds { result.picks == picks_in(@lines) }
  claim if succeeds and not has_keep(@lines) { result.has_no_keeps() }

  // The leaves that are counted are the corrected log's `shot` lines and skips, late or not.
  claim if succeeds { stops_in(result) == @lines.sum(line => line.stops()) }

  // The corrected log has no slip or panel between a pickup and the next `shot`, `skip` or `turn`.
  claim if succeeds { never_guesses(@lines) }

  // A late skip after a leaf's shot takes none of that leaf's panels away.
  claim if succeeds { panels_stay_with_leaves(result, @lines) }

  var session = Session(), waiting: Size = 0
  for done, line in @lines {
    invariant session.subjects.size == shots_in(@lines[..done])
    invariant has_subjects(session, @lines[..done])
    invariant has_rejections(session, @lines[..done])
    invariant session.picks == picks_in(@lines[..done])
    invariant has_keep(@lines[..done]) or session.has_no_keeps()
    invariant stops_in(session) + waiting == @lines[..done].sum(each => each.stops())
    invariant session.has_left_pass == has_left_pass(@lines[..done])
    invariant never_guesses(@lines[..done])
    invariant waiting == 0 or not session.has_left_pass
    invariant panels_stay_with_leaves(session, @lines[..done])
    invariant if open_leaf(@lines[..done]) is some(shot) { is_latest_leaf(session, shot) }

    line.play(edit session, edit waiting) catch Mistake(mistake) {
      fail Refusal { line_number: line.number, mistake }
    }
  }

  skip(edit session, waiting)
  session
}

// A late skip after a leaf's shot belongs below that leaf's last panel. So it's kept `waiting` for
// as long as another panel could follow. No line that it waits through depends on where it is.
fn Line.play(self, edit session: Session, edit waiting: Size) {
  proved require waiting == 0 or not session.has_left_pass
  claim if succeeds {
    stops_in(session) + waiting == stops_in(old session) + old waiting + @stops()
  }

  claim if succeeds {
    session.has_left_pass == @has_left_pass_after(old session.has_left_pass)
      and (waiting == 0 or not session.has_left_pass)
  }

  claim if @needs_pass() and old session.has_left_pass { fails }
  claim if succeeds and @step is :photograph(:shot) {
    is_latest_leaf(session, old session.subjects.size)
  }

  claim if succeeds and not @ends_panels() {
    every shot: Int {
      if is_latest_leaf(old session, shot) {
        (@skips_after > 0 or is_latest_leaf(session, shot))
          and if @step is :photograph(:foldout) {
            is_panel_of(session, old session.subjects.size, shot)
          }
      }
    }
  }

  if @ends_panels() { skip(edit session, replace(edit waiting, 0) + @skips_before) }
  steps.play(edit session, @step)
  if @step is :photograph(:shot) {
    waiting = @skips_after
  } else if @skips_after > 0 {
    skip(edit session, replace(edit waiting, 0) + @skips_after)
  }
}

// Whether the leaf above this line can have no panel from here on.
fn Line.ends_panels(self) -> Bool {
  @skips_before > 0 or match @step {
    :photograph(:shot | :slip) | :pickup(_) | :skip | :turn => true
    :photograph(:foldout | :extra) | :retake(_) => false
    :leaves(_) | :mark(..) | :missing(_) | :reject(..) | :keep(_) => false
  }
}

fn skip(edit session: Session, count: Size) {
  claim stops_in(session) == stops_in(old session) + count
  claim session.has_left_pass == (count == 0 and old session.has_left_pass)

  for done in 0..count {
    invariant stops_in(session) == stops_in(old session) + done

    session.skip()
  }
}

// Whether a retake shows what the shot that it replaces does, and only an extra's line makes one.
spec fn has_subjects(session: Session, lines: [Line]) -> Bool {
  every at, line in lines {
    if line.step.has_image() {
      session.subjects.get(shots_in(lines[..at])) is some(subject) and match line.step {
        :retake(earlier) => session.subjects.get(earlier) == subject
        else => (subject is :extra) == (line.step is :photograph(:extra))
      }
    }
  }
}

spec fn has_rejections(session: Session, lines: [Line]) -> Bool {
  every shot: Shot {
    session.rejections.has(shot)
      == any line in lines { line.step is :reject(named, _) and named == shot }
  }
}

spec fn picks_in(lines: [Line]) -> [Int] {
  last = lines.last() else return []
  above = lines[..lines.size - 1]
  if last.step is :keep(shot) { return picks_in(above) + [shot] }
  if last.step.has_image() { picks_in(above) + [shots_in(above)] } else { picks_in(above) }
}

spec fn has_keep(lines: [Line]) -> Bool {
  any line in lines { line.step is :keep(_) }
}

spec fn stops_in(session: Session) -> Int {
  session.layout.fronts.last_stop + session.layout.backs.last_stop
}

spec fn Line.stops(self) -> Int {
  @skips_before + Int(@step is :photograph(:shot) | :skip) + @skips_after
}

// Whether there's been a pickup since the last `shot`, `skip` or `turn` of these lines.
spec fn has_left_pass(lines: [Line]) -> Bool {
  last = lines.last() else return false
  last.has_left_pass_after(has_left_pass(lines[..lines.size - 1]))
}

// The same after this line, given whether it was so above it.
spec fn Line.has_left_pass_after(self, had_left: Bool) -> Bool {
  if @skips_after > 0 or @step is :photograph(:shot) | :skip | :turn { return false }
  @step is :pickup(_) or (had_left and @skips_before == 0)
}

// Whether it's a slip or a panel, with no late skip above it to take up the pass again.
spec fn Line.needs_pass(self) -> Bool {
  @step is :photograph(:slip | :foldout) and @skips_before == 0
}

spec fn never_guesses(lines: [Line]) -> Bool {
  every at, line in lines {
    if line.needs_pass() { not has_left_pass(lines[..at]) }
  }
}

// The latest `shot` of these lines, unless a slip, a pickup, the turn or a skip has followed it.
// Its own late skips don't count.
spec fn open_leaf(lines: [Line]) -> Int? {
  last = try lines.last()
  above = lines[..lines.size - 1]
  if last.step is :photograph(:shot) { return shots_in(above) }
  if last.skips_before + last.skips_after > 0 { return none }
  if last.step is :photograph(:slip) | :pickup(_) | :skip | :turn { none } else { open_leaf(above) }
}

spec fn panels_stay_with_leaves(session: Session, lines: [Line]) -> Bool {
  every at, line in lines {
    if line.step is :photograph(:foldout)
        and line.skips_before == 0
        and open_leaf(lines[..at]) is some(shot) {
      is_panel_of(session, shots_in(lines[..at]), shot)
    }
  }
}

spec fn is_panel_of(session: Session, panel: Int, shot: Int) -> Bool {
  session.subjects.get(shot) is some(:leaf(side, stop))
    and session.subjects.get(panel) is some(:insert(its_side, its_stop, :panel, _))
    and its_side == side
    and its_stop == stop
}

spec fn is_latest_leaf(session: Session, shot: Int) -> Bool {
  session.subjects.get(shot) == :leaf(session.side, session.layout.pass(session.side).last_stop)
}

pub fn Transcript.fits(self) -> Bool {
  _ = @session() catch Refusal(_) { return false }
  true
}
