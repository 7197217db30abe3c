// Plays a transcript to the new labeling, with each late skip where it belongs.
import ./events { Mistake, Refusal }
import ./line_rules {
  has_keep, has_left_pass, has_left_pass_after, has_rejections, has_subjects, is_latest_leaf,
  is_panel_of, needs_pass, never_guesses, open_leaf, panels_stay_with_leaves, picks_in, stops_in,
  stops_of,
}
import ./session { Session }
import ./steps
import ./transcript { Line, Transcript, shots_in }

// Fails at the first line that isn't allowed where it stands.
pub fn session_of(corrected: Transcript) -> Session {
  // Each image goes on record, and those that a line rejects are the ones that are rejected.
  claim if succeeds { result.subjects.size == corrected.first_takes.size }
  claim if succeeds {
    has_subjects(result, corrected.lines) and has_rejections(result, corrected.lines)
  }

  // Images are picked in the order of the lines that photograph or keep them.
  claim if succeeds { result.picks == picks_in(corrected.lines) }
  claim if succeeds and not has_keep(corrected.lines) { result.has_no_keeps() }

  // The leaves that are counted are the corrected log's `shot` lines and skips, late or not.
  claim if succeeds {
    stops_in(result) == corrected.lines.sum(line => stops_of(line))
  }

  // The corrected log has no slip or panel between a pickup and the next `shot`, `skip` or `turn`.
  claim if succeeds { never_guesses(corrected.lines) }

  // A late skip after a leaf's shot takes none of that leaf's panels away.
  claim if succeeds { panels_stay_with_leaves(result, corrected.lines) }

  var session = Session(), waiting: Size = 0
  for done, line in corrected.lines {
    invariant session.subjects.size == shots_in(corrected.lines[..done])
    invariant has_subjects(session, corrected.lines[..done])
    invariant has_rejections(session, corrected.lines[..done])
    invariant session.picks == picks_in(corrected.lines[..done])
    invariant has_keep(corrected.lines[..done]) or session.has_no_keeps()
    invariant stops_in(session) + waiting == corrected.lines[..done].sum(each => stops_of(each))
    invariant session.has_left_pass == has_left_pass(corrected.lines[..done])
    invariant never_guesses(corrected.lines[..done])
    invariant waiting == 0 or not session.has_left_pass
    invariant panels_stay_with_leaves(session, corrected.lines[..done])
    invariant if open_leaf(corrected.lines[..done]) is some(shot) { is_latest_leaf(session, shot) }

    play(line, edit session, edit waiting) catch Mistake(mistake) {
      fail Refusal { line_number: line.number, mistake }
    }
  }

  skip(edit session, waiting)
  session
}

// Whether each line is allowed where it stands.
pub fn accepts(corrected: Transcript) -> Bool {
  _ = session_of(corrected) catch Refusal(_) { return false }
  true
}

// A late skip after a leaf's shot belongs below that leaf's last panel. So it's kept `waiting` for
// as long as another panel could follow. No line that it waits through depends on where it is.
fn play(line: Line, edit session: Session, edit waiting: Size) {
  proved require waiting == 0 or not session.has_left_pass
  claim if succeeds {
    stops_in(session) + waiting == stops_in(old session) + old waiting + stops_of(line)
  }

  claim if succeeds {
    session.has_left_pass == has_left_pass_after(line, old session.has_left_pass)
      and (waiting == 0 or not session.has_left_pass)
  }

  claim if needs_pass(line) and old session.has_left_pass { fails }
  claim if succeeds and line.step is :photograph(:shot) {
    is_latest_leaf(session, old session.subjects.size)
  }

  claim if succeeds and not ends_panels(line) {
    every shot: Int {
      if is_latest_leaf(old session, shot) {
        (line.skips_after > 0 or is_latest_leaf(session, shot))
          and if line.step is :photograph(:foldout) {
            is_panel_of(session, old session.subjects.size, shot)
          }
      }
    }
  }

  if ends_panels(line) {
    skip(edit session, replace(edit waiting, 0) + line.skips_before)
  }

  steps.play(edit session, line.step)
  if line.step is :photograph(:shot) {
    waiting = line.skips_after
  } else if line.skips_after > 0 {
    skip(edit session, replace(edit waiting, 0) + line.skips_after)
  }
}

// Whether the leaf above this line can have no panel from here on.
fn ends_panels(line: Line) -> Bool {
  line.skips_before > 0 or match line.step {
    :photograph(:shot | :slip) | :pickup(_) | :skip | :turn => true
    :photograph(:foldout | :extra) | :retake(_) => false
    :leaves(_) | :mark(..) | :missing(_) | :reject(..) | :keep(_) => false
  }
}

fn skip(edit session: Session, count: Size) {
  claim stops_in(session) == stops_in(old session) + count
  claim session.has_left_pass == (count == 0 and old session.has_left_pass)

  for done in 0..count {
    invariant stops_in(session) == stops_in(old session) + done

    session.skip()
  }
}
