// Gives each shot its new label, and chooses one image for each page.
import ./capture { Shot }
import ./pages { Page }
import ./placement { Placement }
import ./session { Session, Subject }

// What became of one shot.
pub data Outcome { page: Page?, fate: Fate }

pub type Fate = current | replaced(by: Shot) | set_aside

pub fn Outcome.is_chosen(self) -> Bool { @page is not none and @fate is :current }

// Shots that couldn't be placed still replace one another, if they're known to show the same thing.
type Target = placed(Page) | unplaced(Subject) | set_aside

// Returns an outcome for each shot, in the register's order.
pub fn outcomes(session: Session, placement: Placement) -> List<Outcome> {
  claim result.size == session.subjects.size
  claim every shot in 0..result.size {
    result[shot].page == placement.page_of(session.subjects[shot])
  }

  claim every shot in 0..result.size {
    (result[shot].fate is :set_aside)
      == (session.subjects[shot] is :extra or session.rejections.has(shot))
  }

  // Of the shots of a page that aren't set aside, the one picked last is chosen and no other is.
  claim every shot in 0..result.size {
    result[shot].is_chosen()
      == (result[shot].page is not none and is_last_usable_pick(result, session.picks, shot))
  }

  // A shot only gives way to one of the same page that was picked later, and isn't replaced itself.
  claim every shot in 0..result.size {
    if result[shot].fate is :replaced(later) {
      later < result.size
        and last_pick(session.picks, shot) < last_pick(session.picks, later)
        and result[later].page == result[shot].page
        and result[later].fate is :current
    }
  }

  // Having no label doesn't make two shots alike, so such a shot only gives way to another take of
  // the same thing. It does so if any usable one was picked later.
  claim every shot in 0..result.size {
    if result[shot].page is none and result[shot].fate is :replaced(later) {
      session.subjects[later] == session.subjects[shot]
    }
  }

  claim every shot in 0..result.size {
    every other in 0..result.size {
      if result[shot].fate is :current and session.subjects[other] == session.subjects[shot] {
        result[other].fate is :set_aside
          or last_pick(session.picks, other) <= last_pick(session.picks, shot)
      }
    }
  }

  pages = session.subjects.map(subject => placement.page_of(subject))
  targets = List.filled_by(pages.size, shot => target_of(session, shot, pages[shot]))
  latest = latest_picks(targets, session.picks)
  List.filled_by(pages.size, shot => Outcome {
    page: pages[shot],
    fate: if targets[shot] is :set_aside {
      :set_aside
    } else if latest[shot] == shot {
      :current
    } else {
      :replaced(latest[shot])
    },
  })
}

// Whether a shot isn't set aside, and every one with the same label that was picked later is.
pub spec fn is_last_usable_pick(outcomes: [Outcome], picks: [Shot], shot: Int) -> Bool {
  0 <= shot < outcomes.size
    and outcomes[shot].fate is not :set_aside
    and every other in 0..outcomes.size {
      if last_pick(picks, shot) < last_pick(picks, other) {
        outcomes[other].page != outcomes[shot].page or outcomes[other].fate is :set_aside
      }
    }
}

// Where a shot was last kept, or else photographed.
pub spec fn last_pick(picks: [Shot], shot: Int) -> Int {
  claim -1 <= result < picks.size and (result == -1 or picks[result] == shot)
  claim every later in result + 1..picks.size { picks[later] != shot }

  last = picks.last() else return -1
  if last == shot { picks.size - 1 } else { last_pick(picks[..picks.size - 1], shot) }
}

// So in a log without `keep`, a page's latest usable shot is chosen, and only a later shot replaces
// another.
pub proof fn picks_follow_shots_without_keep(session: Session) {
  require session.has_no_keeps()
  claim every shot in 0..session.subjects.size { last_pick(session.picks, shot) == shot }
}

fn target_of(session: Session, shot: Shot, page: Page?) -> Target {
  if session.is_set_aside(shot) { return :set_aside }
  if page is some(known) { :placed(known) } else { :unplaced(session.subjects[shot]) }
}

// For each shot, finds the one with the same target that was picked last.
fn latest_picks(targets: [Target], picks: [Shot]) -> List<Shot> {
  proved require every shot in picks { shot < targets.size }
  proved require every shot in 0..targets.size { picks.has(shot) }
  claim result.size == targets.size
  claim every shot in 0..targets.size { is_latest(targets, picks, targets[shot], result[shot]) }

  var latest = Map<Target, Shot>()
  for done, shot in picks {
    invariant every picked in picks[..done] {
      latest.get(targets[picked]) is some(found)
        and is_latest(targets, picks[..done], targets[picked], found)
    }

    latest[targets[shot]] = shot
  }

  targets.map(target => latest[target])
}

spec fn is_latest(targets: [Target], picks: [Shot], target: Target, shot: Int) -> Bool {
  0 <= shot < targets.size
    and targets[shot] == target
    and last_pick(picks, shot) >= 0
    and every later in last_pick(picks, shot) + 1..picks.size {
      targets.get(picks[later]) != target
    }
}

// Takes any session through a retake, and says whether the shots before it kept their labels and
// the new one got the label of the one that it replaces.
pub fn retake_shifts_nothing(before: Session, earlier: Shot) -> Bool {
  require earlier < before.subjects.size
  claim if succeeds { result }

  var after = copy before
  after.retake(earlier)
  was = outcomes(before, Placement(before.layout)).map(outcome => outcome.page)
  now = outcomes(after, Placement(after.layout)).map(outcome => outcome.page)
  now == was + [was[earlier]]
}

// The same for a rejection, which changes no label at all.
pub fn rejection_shifts_nothing(before: Session, shot: Shot, reason: Str) -> Bool {
  claim if succeeds { result }

  var after = copy before
  after.reject(shot, reason)
  was = outcomes(before, Placement(before.layout)).map(outcome => outcome.page)
  now = outcomes(after, Placement(after.layout)).map(outcome => outcome.page)
  now == was
}

// The same for a `keep`. Its image replaces its page's other usable takes, and no other page's
// choice changes. If its image is set aside, nothing changes at all.
pub fn keep_only_chooses_its_image(before: Session, kept: Shot) -> ProofOnly<Bool> {
  require kept < before.subjects.size
  claim if succeeds { result }

  var after = copy before
  after.keep(kept)
  was = outcomes(before, Placement(before.layout))
  now = outcomes(after, Placement(after.layout))
  prove every shot in 0..was.size {
    shot == kept or last_pick(after.picks, shot) == last_pick(before.picks, shot)
  }

  prove every shot in 0..was.size {
    now[shot].page == was[shot].page
      and (now[shot].fate is :set_aside) == (was[shot].fate is :set_aside)
  }

  prove was[kept].fate is :set_aside or now[kept].fate is :current

  prove every shot in 0..was.size {
    if not are_rivals(before, was, shot, kept) { now[shot].fate == was[shot].fate }
  }

  proof_only(
    every shot in 0..was.size {
      now[shot].page == was[shot].page
        and if not are_rivals(before, was, shot, kept) {
          now[shot].fate == was[shot].fate
        } else if shot == kept {
          now[shot].fate is :current
        } else {
          now[shot].fate == :replaced(kept)
        }
    }
  )
}

// Whether both are usable, and are of one page or else are takes of one thing with no label.
spec fn are_rivals(session: Session, outcomes: [Outcome], one: Int, other: Int) -> Bool {
  outcomes[one].fate is not :set_aside
    and outcomes[other].fate is not :set_aside
    and outcomes[one].page == outcomes[other].page
    and (outcomes[one].page is not none or session.subjects[one] == session.subjects[other])
}
