// Gives each shot its new label, and chooses one image for each page.
import ./capture { Shot }
import ./pages { Page }
import ./placement { Placement }
import ./session { Session, Subject }

// What became of one shot.
pub data Outcome { page: Page?, replaced_by: Shot? }

pub fn Outcome.is_chosen(self) -> Bool { @page is not none and @replaced_by is none }

// Shots that couldn't be placed still replace one another, if they're known to show the same thing.
type Target = placed(Page) | unplaced(Subject)

// Returns an outcome for each shot, in the register's order.
pub fn outcomes(subjects: [Subject], placement: Placement) -> List<Outcome> {
  claim result.size == subjects.size
  claim every shot in 0..result.size { result[shot].page == placement.page_of(subjects[shot]) }

  // Of the shots of a page, the latest is chosen and no other is.
  claim every shot in 0..result.size {
    result[shot].is_chosen()
      == (result[shot].page is not none
        and every later in shot + 1..result.size { result[later].page != result[shot].page })
  }

  // A shot only gives way to a later one of the same page, which isn't replaced itself.
  claim every shot in 0..result.size {
    if result[shot].replaced_by is some(later) {
      shot < later < result.size
        and result[later].page == result[shot].page
        and result[later].replaced_by is none
    }
  }

  // Having no label doesn't make two shots alike, so such a shot only gives way to a retake.
  claim every shot in 0..result.size {
    if result[shot].page is none and result[shot].replaced_by is some(later) {
      subjects[later] == subjects[shot]
    }
  }

  pages = subjects.map(subject => placement.page_of(subject))
  latest =
    latest_shots(List.filled_by(subjects.size, shot => target_of(subjects[shot], pages[shot])))
  List.filled_by(subjects.size, shot => Outcome {
    page: pages[shot],
    replaced_by: if latest[shot] == shot { none } else { latest[shot] },
  })
}

fn target_of(subject: Subject, page: Page?) -> Target {
  if page is some(known) { :placed(known) } else { :unplaced(subject) }
}

// For each shot, finds the latest one with the same target.
fn latest_shots(targets: [Target]) -> List<Shot> {
  claim result.size == targets.size
  claim every shot in 0..targets.size { is_latest(targets, targets[shot], result[shot]) }

  var latest = Map<Target, Shot>()
  for shot, target in targets {
    invariant every done in 0..shot {
      latest.get(targets[done]) is some(found) and is_latest(targets[..shot], targets[done], found)
    }

    latest[target] = shot
  }

  targets.map(target => latest[target])
}

spec fn is_latest(targets: [Target], target: Target, shot: Int) -> Bool {
  0 <= shot < targets.size
    and targets[shot] == target
    and every later in shot + 1..targets.size { targets[later] != target }
}

// Takes any session through a retake, and says whether the shots before it kept their labels and
// the new one got the label of the one that it replaces.
pub fn retake_shifts_nothing(before: Session, earlier: Shot) -> Bool {
  require earlier < before.subjects.size
  claim if succeeds { result }

  var after = copy before
  after.retake(earlier)
  was = outcomes(before.subjects, Placement(before.layout)).map(outcome => outcome.page)
  now = outcomes(after.subjects, Placement(after.layout)).map(outcome => outcome.page)
  now == was + [was[earlier]]
}
