// What playing a transcript has to come to, stated from its lines alone. It's only used in claims,
// which player.stet has to meet. Each rule is followed by the terms that it uses.
import ./capture { Shot }
import ./session { Session }
import ./transcript { Line, shots_in }

// Each image goes on record, as what its line says, and is rejected if a line rejects it.
pub spec fn records_each_image(session: Session, lines: [Line]) -> Bool {
  session.subjects.size == shots_in(lines)
    and has_subjects(session, lines)
    and has_rejections(session, lines)
}

// Whether a retake shows what the shot that it replaces does, and only an extra's line makes one.
spec fn has_subjects(session: Session, lines: [Line]) -> Bool {
  every at, line in lines {
    if line.step.has_image() {
      session.subjects.get(shots_in(lines[..at])) is some(subject) and match line.step {
        :retake(earlier) => session.subjects.get(earlier) == subject
        else => (subject is :extra) == (line.step is :photograph(:extra))
      }
    }
  }
}

spec fn has_rejections(session: Session, lines: [Line]) -> Bool {
  every shot: Shot {
    session.rejections.has(shot)
      == any line in lines { line.step is :reject(named, _) and named == shot }
  }
}

// Images are picked in the order of the lines that photograph or keep them.
pub spec fn picks_in_order(session: Session, lines: [Line]) -> Bool {
  session.picks == picks_in(lines) and (has_keep(lines) or session.has_no_keeps())
}

spec fn picks_in(lines: [Line]) -> [Int] {
  last = lines.last() else return []
  above = lines[..lines.size - 1]
  if last.step is :keep(shot) { return picks_in(above) + [shot] }
  if last.step.has_image() { picks_in(above) + [shots_in(above)] } else { picks_in(above) }
}

spec fn has_keep(lines: [Line]) -> Bool {
  any line in lines { line.step is :keep(_) }
}

// A leaf is counted for each `shot` and each skip, late or not.
pub spec fn stops_logged(lines: [Line]) -> Int { lines.sum(line => stops_of(line)) }

pub spec fn stops_of(line: Line) -> Int {
  line.skips_before + Int(line.step is :photograph(:shot) | :skip) + line.skips_after
}

pub spec fn stops_in(session: Session) -> Int {
  session.layout.fronts.last_stop + session.layout.backs.last_stop
}

// No slip or panel comes between a pickup and the next `shot`, `skip` or `turn`.
pub spec fn never_guesses(lines: [Line]) -> Bool {
  every at, line in lines {
    if needs_pass(line) { not has_left_pass(lines[..at]) }
  }
}

// The same partway through, when the session also has to know whether it has left the pass.
pub spec fn has_not_guessed_so_far(session: Session, lines: [Line]) -> Bool {
  never_guesses(lines) and session.has_left_pass == has_left_pass(lines)
}

// Whether it's a slip or a panel, with no late skip above it to take up the pass again.
pub spec fn needs_pass(line: Line) -> Bool {
  line.step is :photograph(:slip | :foldout) and line.skips_before == 0
}

// Whether there's been a pickup since the last `shot`, `skip` or `turn` of these lines.
spec fn has_left_pass(lines: [Line]) -> Bool {
  last = lines.last() else return false
  has_left_pass_after(last, has_left_pass(lines[..lines.size - 1]))
}

// The same after this line, given whether it was so above it.
pub spec fn has_left_pass_after(line: Line, had_left: Bool) -> Bool {
  if line.skips_after > 0 or line.step is :photograph(:shot) | :skip | :turn { return false }
  line.step is :pickup(_) or (had_left and line.skips_before == 0)
}

// Each `foldout` is a panel of the leaf that's open above it, whatever late skips follow that leaf.
pub spec fn panels_stay_with_leaves(session: Session, lines: [Line]) -> Bool {
  every at, line in lines {
    if line.step is :photograph(:foldout)
        and line.skips_before == 0
        and open_leaf(lines[..at]) is some(shot) {
      is_panel_of(session, shots_in(lines[..at]), shot)
    }
  }
}

// The same partway through, when a leaf that's still open also has to be the session's latest.
pub spec fn panels_have_stayed_so_far(session: Session, lines: [Line]) -> Bool {
  panels_stay_with_leaves(session, lines)
    and if open_leaf(lines) is some(shot) { is_latest_leaf(session, shot) }
}

// The latest `shot` of these lines, unless a slip, a pickup, the turn or a skip has followed it.
// Its own late skips don't count.
spec fn open_leaf(lines: [Line]) -> Int? {
  last = try lines.last()
  above = lines[..lines.size - 1]
  if last.step is :photograph(:shot) { return shots_in(above) }
  if last.skips_before + last.skips_after > 0 { return none }
  if last.step is :photograph(:slip) | :pickup(_) | :skip | :turn { none } else { open_leaf(above) }
}

pub spec fn is_panel_of(session: Session, panel: Int, shot: Int) -> Bool {
  session.subjects.get(shot) is some(:leaf(side, stop))
    and session.subjects.get(panel) is some(:insert(its_side, its_stop, :panel, _))
    and its_side == side
    and its_stop == stop
}

pub spec fn is_latest_leaf(session: Session, shot: Int) -> Bool {
  session.subjects.get(shot) == :leaf(session.side, session.layout.pass(session.side).last_stop)
}
