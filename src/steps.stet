// What one line of the log does to the new labeling, once its images are known by number.
import ./capture { Shot }
import ./events { Kind }
import ./pages { LeafNumber, Page, Side }
import ./session { Session }

pub type Step =
  | leaves(LeafNumber)
  | photograph(Kind)
  | retake(of: Shot)
  | pickup(Page)
  | mark(Shot, LeafNumber)
  | missing(LeafNumber)
  | skip
  | turn
  | reject(Shot, reason: Text)
  | keep(Shot)

pub spec fn Step.has_image(self) -> Bool { self is :photograph(_) | :retake(_) | :pickup(_) }

pub fn play(edit session: Session, step: Step) {
  // Each image goes on record, and nothing that's on record changes.
  claim (old session.subjects).is_prefix_of(session.subjects)
  claim if succeeds {
    session.subjects.size == old session.subjects.size + Int(step.has_image())
  }

  // Only a `shot` or a `skip` counts as a leaf, and only in the pass that's under way.
  claim if succeeds {
    every side: Side {
      session.layout.pass(side).last_stop
        == (old session).layout.pass(side).last_stop
          + Int(side == old session.side and step is :photograph(:shot) | :skip)
    }
  }

  claim if succeeds {
    session.side == if step is :turn { Side.back } else { old session.side }
  }

  claim if succeeds and step is :photograph(:shot) {
    session.subjects.last() == :leaf(session.side, session.layout.pass(session.side).last_stop)
  }

  claim if succeeds and step is :photograph(:foldout) {
    session.subjects.last() is some(:insert(side, stop, :panel, _))
      and side == session.side
      and stop == session.layout.pass(side).last_stop
  }

  // No slip or panel is accepted between a pickup and the next `shot`, `skip` or `turn`.
  claim if step is :photograph(:slip | :foldout) and old session.has_left_pass { fails }
  claim if succeeds {
    session.has_left_pass == match step {
      :pickup(_) => true
      :photograph(:shot) | :skip | :turn => false
      else => old session.has_left_pass
    }
  }

  // A retake changes nothing that labels are counted from, and shows what the earlier shot does.
  claim if step is :retake(_) {
    identical(session.layout, old session.layout) and session.side == old session.side
  }

  claim if succeeds and step is :retake(earlier) {
    session.subjects.last() == (old session.subjects).get(earlier)
  }

  // An extra is allowed anywhere, and isn't counted.
  claim if step is :photograph(:extra) {
    succeeds and identical(session.layout, old session.layout)
  }

  claim if succeeds and step.has_image() and step is not :retake(_) {
    (session.subjects.last() is some(:extra)) == (step is :photograph(:extra))
  }

  // Only a `reject` rejects an image, and it changes nothing that labels come from.
  claim if step is :reject(shot, reason) {
    session.rejections.get(shot) == reason
      and identical(session.layout, old session.layout)
      and session.subjects == old session.subjects
  }

  claim every shot: Shot {
    (step is :reject(named, _) and named == shot)
      or session.rejections.get(shot) == (old session).rejections.get(shot)
  }

  // A `keep` is allowed anywhere, and changes nothing but the picks. Each photograph is a pick too.
  claim if step is :keep(shot) {
    succeeds
      and session.picks == old session.picks + [shot]
      and identical(session.layout, old session.layout)
      and session.subjects == old session.subjects
  }

  claim if succeeds and step is not :keep(_) {
    if step.has_image() {
      session.picks == old session.picks + [old session.subjects.size]
    } else {
      session.picks == old session.picks
    }
  }

  match step {
    :leaves(count) => session.set_leaves(count)
    :photograph(:shot) => session.shoot_leaf()
    :photograph(:slip) => session.shoot_slip()
    :photograph(:foldout) => session.shoot_panel()
    :photograph(:extra) => session.shoot_extra()
    :retake(earlier) => session.retake(earlier)
    :pickup(page) => session.pick_up(page)
    :mark(shot, leaf) => session.mark(shot, leaf)
    :missing(leaf) => session.add_missing(leaf)
    :skip => session.skip()
    :turn => session.turn()
    :reject(shot, reason) => session.reject(shot, reason)
    :keep(shot) => session.keep(shot)
  }
}

// Plays one more step to two sessions that are counted alike, as two are if they only differ by
// retakes. They stay alike, and a new shot shows the same thing in both. A mark is left out, since
// its shot has a different number in each.
pub fn later_shots_ignore_retakes(
  edit one: Session,
  edit other: Session,
  step: Step,
) -> ProofOnly<Bool> {
  proved require is_counted_alike(one, other) and step is not :retake(_) | :mark(..)
  claim if succeeds { result }

  play(edit one, step)
  play(edit other, step)
  proof_only(
    is_counted_alike(one, other)
      and (not step.has_image() or one.subjects.last() == other.subjects.last())
  )
}

spec fn is_counted_alike(one: Session, other: Session) -> Bool {
  identical(one.layout, other.layout) and one.side == other.side
}
