// Plays a transcript to the new labeling, with each late skip where it belongs.
import ./events { Mistake, Refusal }
import ./line_rules as rules
import ./session { Session }
import ./steps
import ./transcript { Line, Transcript }

// Fails at the first line that isn't allowed where it stands.
pub fn session_of(corrected: Transcript) -> Session {
  spec lines = corrected.lines

  // Each image goes on record, and those that a line rejects are the ones that are rejected.
  claim if succeeds { result.subjects.size == corrected.first_takes.size }
  claim if succeeds { rules.records_each_image(result, lines) }

  // Images are picked in the order of the lines that photograph or keep them.
  claim if succeeds { rules.picks_in_order(result, lines) }

  // The leaves that are counted are the corrected log's `shot` lines and skips, late or not.
  claim if succeeds { rules.stops_in(result) == rules.stops_logged(lines) }

  // The corrected log has no slip or panel between a pickup and the next `shot`, `skip` or `turn`.
  claim if succeeds { rules.never_guesses(lines) }

  // A late skip after a leaf's shot takes none of that leaf's panels away.
  claim if succeeds { rules.panels_stay_with_leaves(result, lines) }

  var player = Player {}
  for done, line in corrected.lines {
    // There's one of these for each rule above, in the same order.
    invariant rules.records_each_image(player.session, lines[..done])
    invariant rules.picks_in_order(player.session, lines[..done])
    invariant player.stops() == rules.stops_logged(lines[..done])
    invariant rules.has_not_guessed_so_far(player.session, lines[..done])
    invariant rules.panels_have_stayed_so_far(player.session, lines[..done])

    player.play(line) catch Mistake(mistake) { fail Refusal { line_number: line.number, mistake } }
  }

  player.play_skips(more: 0)
  take player.session
}

// Whether each line is allowed where it stands.
pub fn accepts(corrected: Transcript) -> Bool {
  _ = session_of(corrected) catch Refusal(_) { return false }
  true
}

// A late skip after a leaf's shot belongs below that leaf's last panel. So it waits for as long as
// another panel could follow. No line that it waits through depends on where it is.
type Player { session: Session = Session(), waiting_skips: Size = 0 }
  // A skip never waits through a pickup, since it would then take up the pass again.
  claim @waiting_skips == 0 or not @session.has_left_pass

// How many leaves both passes have counted, with those that are waiting.
spec fn Player.stops(self) -> Int { rules.stops_in(@session) + @waiting_skips }

fn Player.play(edit self, line: Line) {
  // Counting leaves: each of the line's is either counted or waiting.
  claim if succeeds { @stops() == (old self).stops() + rules.stops_of(line) }

  // No guessing: it follows whether a pickup has left the pass, and refuses a slip or a panel then.
  claim if succeeds {
    @session.has_left_pass == rules.has_left_pass_after(line, old @session.has_left_pass)
  }

  claim if rules.needs_pass(line) and old @session.has_left_pass { fails }

  // Panels stay with their leaves: a `shot` becomes the latest leaf, and it stays so and gets each
  // `foldout` until a line ends its panels.
  claim if succeeds and line.step is :photograph(:shot) {
    rules.is_latest_leaf(@session, old @session.subjects.size)
  }

  claim if succeeds and not ends_panels(line) {
    every shot: Int {
      if rules.is_latest_leaf(old @session, shot) {
        (line.skips_after > 0 or rules.is_latest_leaf(@session, shot))
          and if line.step is :photograph(:foldout) {
            rules.is_panel_of(@session, old @session.subjects.size, shot)
          }
      }
    }
  }

  if ends_panels(line) { @play_skips(more: line.skips_before) }
  steps.play(edit @session, line.step)
  if line.step is :photograph(:shot) {
    @waiting_skips = line.skips_after
  } else if line.skips_after > 0 {
    @play_skips(more: line.skips_after)
  }
}

// Whether the leaf above this line can have no panel from here on.
fn ends_panels(line: Line) -> Bool {
  line.skips_before > 0 or match line.step {
    :photograph(:shot | :slip) | :pickup(_) | :skip | :turn => true
    :photograph(:foldout | :extra) | :retake(_) => false
    :leaves(_) | :mark(..) | :missing(_) | :reject(..) | :keep(_) => false
  }
}

// Plays the skips that were waiting, and this many more.
fn Player.play_skips(edit self, more: Size) {
  skip(edit @session, replace(edit @waiting_skips, 0) + more)
}

fn skip(edit session: Session, count: Size) {
  claim rules.stops_in(session) == rules.stops_in(old session) + count
  claim session.has_left_pass == (count == 0 and old session.has_left_pass)

  for done in 0..count {
    invariant rules.stops_in(session) == rules.stops_in(old session) + done

    session.skip()
  }
}
