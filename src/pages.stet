// The names of the things that get photographed.

// The back cover is counted after the last leaf, so it needs a number too.
pub type LeafNumber = Size where it < Size.largest()

pub table Side | letter: Str | plural: Str {
  front        | "r"         | "fronts"
  back         | "v"         | "backs"
}

pub fn Side.other(self) -> Side {
  if self == :front { :back } else { :front }
}

// What a volume has besides its numbered leaves.
pub table Insert | tag: Str {
  panel          | "fold"
  slip           | "slip"
}

// A stretch from leaf `first` to leaf `last` has the slips or panels of `first..range_end(last)`,
// and the same goes for stops and positions. So it has the panels at both of its ends, since a
// panel with no place may belong to either of those leaves, if that was shot twice. The slips after
// its last leaf lie in the next stretch.
pub fn Insert.range_end(self, last: Size) -> Int {
  match self {
    :panel => last + 1
    :slip => last
  }
}

// Something with a front and a back: a leaf, a panel that folds out of it, or a slip after it.
// Panels and slips are numbered from 1 in reading order, and slips before the first leaf have
// leaf 0.
pub data Sheet { leaf: Size, part: Part = :leaf }
pub type Part = leaf | insert(Insert, number: Size)

pub data Page { sheet: Sheet, side: Side }

pub fn Sheet.name(self) -> Text {
  match @part {
    :leaf => "{@leaf}"
    :insert(kind, number) => "{@leaf}.{kind.tag}{number}"
  }
}

pub fn Sheet.reading_key(self) -> (Int, Int, Int) {
  match @part {
    :leaf => (@leaf, 0, 0)
    :insert(:panel, number) => (@leaf, 1, number)
    :insert(:slip, number) => (@leaf, 2, number)
  }
}

pub fn Sheet.is_leaf_before(self, next: Sheet) -> Bool {
  @part is :leaf and next.part is :leaf and @leaf + 1 == next.leaf
}

pub fn Page.label(self) -> Text { "{@sheet.name()}{@side.letter}" }

pub fn Page.from_label(label: Str) -> Page? {
  side = try Side.all.first_where(each => label.ends_with(each.letter))
  (leaf, insert) = label.trim_suffix(side.letter).cut('.')
  part = if insert is some(name) { try parse_insert(name) } else { Part.leaf }
  Page { sheet: Sheet { leaf: try parse_number(leaf), part }, side }
}

fn parse_insert(name: Str) -> Part? {
  kind = try Insert.all.first_where(each => name.starts_with(each.tag))
  number = try parse_number(name.trim_prefix(kind.tag))
  if number == 0 { none } else { :insert(kind, number) }
}

pub fn parse_number(digits: Str) -> LeafNumber? { LeafNumber.of(try digits.parse_digits(10)) }
