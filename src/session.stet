// What the photographer has logged. Nothing is labeled until the log ends, so a correction applies
// to the shots before it too.
import ./capture { Shot }
import ./events { Mistake }
import ./pages { Insert, LeafNumber, Page, Side }

// What a shot shows, by where it came in its pass. Stop 0 is the cover that the pass starts at.
pub type Subject =
  | leaf(Side, stop: Size)
  | insert(Side, stop: Size, Insert, nth: Size)  // The nth of its kind since that stop, from 1.
  | named(Page)                                  // A pickup, which isn't part of either pass.
  | extra                                        // Something that isn't counted at all.

// All that decides which page a subject is.
pub data Layout {
  leaves: LeafNumber? = none,
  missing: Set<Size> = Set(),
  fronts: Pass = Pass {},
  backs: Pass = Pass {},
}

pub data Pass {
  last_stop: Size = 0,
  marks: Map<Size, Size> = Map(),              // The leaf number that was read at a stop.
  inserts: Map<(Size, Insert), Size> = Map(),  // How many of each kind were shot after each stop.
}

pub type Session {
  pub readonly layout: Layout = Layout {},
  pub readonly subjects: List<Subject> = [],         // One for each shot.
  pub readonly rejections: Map<Shot, Text> = Map(),  // Why each rejected image is unusable.
  pub readonly side: Side = :front,

  // Each shot as it's taken, and again at each `keep` of it. A page's last usable pick is chosen.
  pub readonly picks: List<Shot> = [],

  // Whether there's been a pickup since the latest `shot`, `skip` or `turn`.
  pub readonly has_left_pass: Bool = false,
}
  claim @layout.fronts.is_consistent() and @layout.backs.is_consistent()
  claim every subject in @subjects { @layout.has_counted(subject) }
  claim every shot in @picks { shot < @subjects.size }
  claim every shot in 0..@subjects.size { @picks.has(shot) }

// Whether each shot was only picked as it was taken, as in a log without `keep`.
pub spec fn Session.has_no_keeps(self) -> Bool {
  @picks.size == @subjects.size and every at, shot in @picks { shot == at }
}

// Marks and panels are at leaves that the pass has reached. A slip may also be inside its cover.
pub spec fn Pass.is_consistent(self) -> Bool {
  (every stop, _ in @marks { 1 <= stop <= @last_stop })
    and every (stop, kind), _ in @inserts { stop <= @last_stop and (stop > 0 or kind == :slip) }
}

pub spec fn Layout.has_counted(self, subject: Subject) -> Bool {
  match subject {
    :leaf(side, stop) => 1 <= stop <= @pass(side).last_stop
    :insert(side, stop, kind, nth) =>
      @pass(side).inserts.get((stop, kind)) is some(count) and 1 <= nth <= count
    :named(_) | :extra => true
  }
}

pub fn Session.new() -> Session { Session {} }

pub fn Layout.pass(self, side: Side) -> edit Pass {
  match side {
    :front => @fronts
    :back => @backs
  }
}

pub fn Session.set_leaves(edit self, count: LeafNumber) { @layout.leaves = count }

pub fn Session.add_missing(edit self, leaf: Size) { _ = @layout.missing.add(leaf) }

// A later mark on the same side of a leaf corrects an earlier one. One on an extra is ignored.
pub fn Session.mark(edit self, shot: Shot, leaf: Size) {
  claim if @subjects.get(shot) is some(:extra) {
    succeeds and identical(self, old self)
  } else if succeeds {
    @subjects[shot] is :leaf(side, stop) and @layout.pass(side).marks.get(stop) == leaf
  }

  if @subjects[shot] is :extra { return }
  :leaf(side, stop) = @subjects[shot]
    else fail Mistake { message: "only a `shot` or a retake of one can be marked" }
  @layout.pass(side).marks[stop] = leaf
}

pub fn Session.reject(edit self, shot: Shot, reason: Str) { @rejections[shot] = reason }

// Which page it's of, and whether it's usable, aren't known until the log ends.
pub fn Session.keep(edit self, shot: Shot) {
  require shot < @subjects.size

  @picks.push(shot)
}

pub fn Session.is_set_aside(self, shot: Shot) -> Bool {
  @subjects[shot] is :extra or @rejections.has(shot)
}

pub fn Session.shoot_leaf(edit self) { @record(:leaf(@side, @advance())) }

pub fn Session.shoot_slip(edit self) {
  @check_in_pass()
  @shoot_insert(:slip)
}

pub fn Session.shoot_panel(edit self) {
  @check_in_pass()
  pass = @layout.pass(@side)
  if pass.last_stop == 0 or pass.inserts.has((pass.last_stop, :slip)) {
    fail Mistake { message: "a foldout has to follow its leaf, with no slip between them" }
  }

  @shoot_insert(:panel)
}

pub fn Session.shoot_extra(edit self) { @record(:extra) }

pub fn Session.pick_up(edit self, page: Page) {
  @has_left_pass = true
  @record(:named(page))
}

pub fn Session.skip(edit self) { _ = @advance() }

pub fn Session.turn(edit self) {
  if @side == :back {
    fail Mistake { message: "the volume has already been turned" }
  }

  @side = :back
  @has_left_pass = false
}

pub fn Session.retake(edit self, earlier: Shot) {
  require earlier < @subjects.size

  // The shots that follow are counted from these two, so their labels can't shift.
  claim identical(@layout, old @layout) and @side == old @side
  claim @subjects == old @subjects + [(old @subjects)[earlier]]

  @record(@subjects[earlier])
}

// Moves to the next leaf, and returns its stop.
fn Session.advance(edit self) -> Size {
  @has_left_pass = false
  edit pass = @layout.pass(@side)
  pass.last_stop += 1
  pass.last_stop
}

// After a pickup, a slip or a panel could be at the pickup's leaf or at the pass's latest.
fn Session.check_in_pass(self) {
  if @has_left_pass {
    fail Mistake {
      message: "after a pickup, log this image as a `pickup` of its own or, if it belongs to "
        + "the pass, above the pickup",
    }
  }
}

fn Session.shoot_insert(edit self, kind: Insert) {
  proved require not @has_left_pass
  proved require kind == :slip or @layout.pass(@side).last_stop > 0

  edit pass = @layout.pass(@side)
  stop = pass.last_stop
  nth = (pass.inserts.get((stop, kind)) else 0) + 1
  pass.inserts[(stop, kind)] = nth
  @record(:insert(@side, stop, kind, nth))
}

fn Session.record(edit self, subject: Subject) {
  proved require @layout.has_counted(subject)

  @picks.push(@subjects.size)
  @subjects.push(subject)
}
