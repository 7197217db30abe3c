// Gives each shot its new label, and chooses one image for each page.
import ./capture { Shot }
import ./pages { Page }
import ./placement { Placement }
import ./session { Session, Subject }

// What became of one shot.
pub data Outcome { page: Page?, fate: Fate }

// A shot is `kept` if nothing replaced it, whether or not a `keep` line names it.
pub type Fate = kept | replaced(by: Shot) | set_aside

pub fn Outcome.is_chosen(self) -> Bool { @page is not none and @fate is :kept }

// Shots that couldn't be placed still replace one another, if they're known to show the same thing.
type Target = placed(Page) | unplaced(Subject) | set_aside

// Returns an outcome for each shot, in the register's order.
pub fn outcomes(session: Session, placement: Placement) -> List<Outcome> {
  claim result.size == session.subjects.size
  claim every shot in 0..result.size {
    result[shot].page == placement.page_of(session.subjects[shot])
  }

  claim every shot in 0..result.size {
    (result[shot].fate is :set_aside)
      == (session.subjects[shot] is :extra or session.rejections.has(shot))
  }

  // Of the shots of a page that aren't set aside, the latest is chosen and no other is.
  claim every shot in 0..result.size {
    result[shot].is_chosen() == (result[shot].page is not none and is_latest_usable(result, shot))
  }

  // A shot only gives way to a later one of the same page, which is kept.
  claim every shot in 0..result.size {
    if result[shot].fate is :replaced(later) {
      shot < later < result.size
        and result[later].page == result[shot].page
        and result[later].fate is :kept
    }
  }

  // Having no label doesn't make two shots alike, so such a shot only gives way to a retake.
  claim every shot in 0..result.size {
    if result[shot].page is none and result[shot].fate is :replaced(later) {
      session.subjects[later] == session.subjects[shot]
    }
  }

  pages = session.subjects.map(subject => placement.page_of(subject))
  targets = List.filled_by(pages.size, shot => target_of(session, shot, pages[shot]))
  latest = latest_picks(targets, session.picks)
  List.filled_by(pages.size, shot => Outcome {
    page: pages[shot],
    fate: if targets[shot] is :set_aside {
      :set_aside
    } else if latest[shot] == shot {
      :kept
    } else {
      :replaced(latest[shot])
    },
  })
}

// Whether a shot isn't set aside, and every later one with the same label is.
pub spec fn is_latest_usable(outcomes: [Outcome], shot: Int) -> Bool {
  0 <= shot < outcomes.size
    and outcomes[shot].fate is not :set_aside
    and every later in shot + 1..outcomes.size {
      outcomes[later].page != outcomes[shot].page or outcomes[later].fate is :set_aside
    }
}

fn target_of(session: Session, shot: Shot, page: Page?) -> Target {
  if session.is_set_aside(shot) { return :set_aside }
  if page is some(known) { :placed(known) } else { :unplaced(session.subjects[shot]) }
}

// For each shot, finds the one with the same target that was picked last.
fn latest_picks(targets: [Target], picks: [Shot]) -> List<Shot> {
  claim result.size == targets.size

  var latest = Map<Target, Shot>()
  for shot in picks { latest[targets[shot]] = shot }
  targets.map(target => latest[target])
}

// Takes any session through a retake, and says whether the shots before it kept their labels and
// the new one got the label of the one that it replaces.
pub fn retake_shifts_nothing(before: Session, earlier: Shot) -> Bool {
  require earlier < before.subjects.size
  claim if succeeds { result }

  var after = copy before
  after.retake(earlier)
  was = outcomes(before, Placement(before.layout)).map(outcome => outcome.page)
  now = outcomes(after, Placement(after.layout)).map(outcome => outcome.page)
  now == was + [was[earlier]]
}

// The same for a rejection, which changes no label at all.
pub fn rejection_shifts_nothing(before: Session, shot: Shot, reason: Str) -> Bool {
  claim if succeeds { result }

  var after = copy before
  after.reject(shot, reason)
  was = outcomes(before, Placement(before.layout)).map(outcome => outcome.page)
  now = outcomes(after, Placement(after.layout)).map(outcome => outcome.page)
  now == was
}
