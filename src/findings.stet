// All that the new labeling finds in a session. The claims here carry rules 1 and 4 to 6 of
// NOTES.md to the report.
import ./counting { Walk }
import ./harms
import ./inserts { Unnamed }
import ./labels { Outcome, is_last_usable_pick }
import ./order { Row, Run }
import ./pages { Insert, Page, Sheet, Side }
import ./placement { Placement }
import ./session { Session }

pub type Findings {
  pub readonly placement: Placement,
  pub readonly outcomes: List<Outcome>,  // One for each shot.
  pub readonly rows: List<Row>,
}
  claim order.is_in_order(@rows)
  claim every row in @rows { row.is_true(@outcomes, @placement.volume) }
  claim order.has_every_choice(@rows, @outcomes)
    and order.has_leaves(@rows, @placement.volume.last_leaf)
  claim order.has_every_insert(@rows, @outcomes)
  claim every leaf in @placement.volume.missing { @rows.has(:missing(leaf)) }

pub fn Findings.new(session: Session) -> Findings {
  // It only refuses a log that Placement does, or one with a pickup that doesn't fit the volume.
  claim if Placement(session.layout) returns placed {
    succeeds == every subject in session.subjects {
      if subject is :named(page) { placed.volume.fits(page.sheet) }
    }
  }

  // It's about this session's log, and every shot has the label that counting gives it, if any.
  claim if succeeds {
    identical(result.placement.layout, session.layout)
      and session.layout.leaves == result.placement.volume.last_leaf
      and every leaf: Size {
        result.placement.volume.is_missing(leaf) == session.layout.missing.has(leaf)
      }
  }

  claim if succeeds {
    result.outcomes.size == session.subjects.size and every shot, subject in session.subjects {
      if result.outcomes[shot].page is some(page) {
        result.placement.rule().is_label(subject, page)
      } else {
        not result.placement.rule().has_label(subject)
      }
    }
  }

  // A shot is set aside exactly if it's an extra or is rejected.
  claim if succeeds {
    every shot, outcome in result.outcomes {
      (outcome.fate is :set_aside)
        == (session.subjects[shot] is :extra or session.rejections.has(shot))
    }
  }

  // Each page's last pick that isn't set aside is in the reading order, and no other shot is.
  claim if succeeds {
    every shot, outcome in result.outcomes {
      if outcome.page is some(page) and is_last_usable_pick(result.outcomes, session.picks, shot) {
        any row in result.rows { row.has(page.sheet) and row.image(page.side) == shot }
      }
    }
  }

  claim if succeeds {
    every row in result.rows {
      every side: Side {
        if row is :sheet(sheet, pair) and pair.on(side) is some(shot) {
          shot < result.outcomes.size
            and result.outcomes[shot].page == Page { sheet, side }
            and is_last_usable_pick(result.outcomes, session.picks, shot)
        }
      }
    }
  }

  // No row pairs a front with a back where the passes' counts disagree.
  claim if succeeds {
    every row in result.rows {
      if row is :sheet(sheet, pair) and pair.front is some(front) and pair.back is some(back) {
        harms.may_pair(
          result.placement.rule(),
          sheet,
          session.subjects[front],
          session.subjects[back],
        )
      }
    }
  }

  placement = Placement(session.layout)
  placement.check_pickups(session.subjects)
  outcomes = labels.outcomes(session, placement)
  rows = order.rows(outcomes, placement.volume)
  prove every row in rows {
    if row is :sheet(sheet, pair) and pair.front is some(front) and pair.back is some(back) {
      harms.may_pair(placement.rule(), sheet, session.subjects[front], session.subjects[back])
    }
  } by {
    if row is :sheet(sheet, pair) and pair.front is some(front) and pair.back is some(back) {
      harms.pairs_have_equal_counts(
        placement.rule(),
        sheet,
        session.subjects[front],
        session.subjects[back],
      )
    }
  }

  Findings { placement, outcomes, rows }
}

// The sheets that need another photograph of this side.
pub fn Findings.needed(self, side: Side) -> List<Run> {
  claim every run in result { run.is_valid() }

  // A side is needed exactly if it has no image, and is of a leaf that's there or of a slip or a
  // panel that some shot is labeled as.
  claim every sheet: Sheet {
    (any run in result { run.has(sheet) })
      == (not @has_image(Page { sheet, side })
        and ((sheet.part is :leaf and @placement.volume.is_present(sheet.leaf))
          or order.is_labeled_insert(@outcomes, sheet)))
  }

  order.lacking(@rows, side)
}

// The slips and panels that this side's pass couldn't place, less as many as the reading order has
// in the same stretch.
pub fn Findings.needed_unnamed(self, side: Side) -> List<Unnamed> {
  spec walk = @placement.rule().walk(side)

  // Each stretch that disagrees asks for exactly as many as are left, and no other asks.
  claim every start: Int {
    every kind: Insert {
      if walk.loses_count(start) and @left_to_pick_up(walk, start, kind) > 0 {
        any each in result {
          each.kind == kind
            and each.is_after(start, walk)
            and each.count == @left_to_pick_up(walk, start, kind)
        }
      }
    }
  }

  claim every each in result {
    each.count > 0 and any start: Int {
      each.is_after(start, walk) and each.count == @left_to_pick_up(walk, start, each.kind)
    }
  }

  inserts.unnamed(@placement.layout.pass(side), @placement.pass(side).leaves, @placement.volume)
    .filter_map(seen => @still_needed(seen))
}

// How many more the pass shot than the reading order has, in the stretch that starts at this stop.
spec fn Findings.left_to_pick_up(self, walk: Walk, start: Int, kind: Insert) -> Int {
  from = walk.known_leaf(start)
  to = walk.known_leaf(walk.end(start + 1))
  walk.seen_in(start, kind) - order.count_between(@rows, kind, min(from, to), max(from, to))
}

fn Findings.still_needed(self, seen: Unnamed) -> Unnamed? {
  placed = order.inserts_between(@rows, seen.kind, min(seen.from, seen.to), max(seen.from, seen.to))
  if seen.count > placed { Unnamed { ..seen, count: seen.count - placed } } else { none }
}

// Whether the reading order shows an image for this page.
spec fn Findings.has_image(self, page: Page) -> Bool {
  any row in @rows { row.has(page.sheet) and row.image(page.side) is not none }
}

pub proof fn no_sheet_has_two_rows(found: Findings, sheet: Sheet, one: Size, other: Size) {
  require one < other < found.rows.size
  claim not (found.rows[one].has(sheet) and found.rows[other].has(sheet))
}
