type InsertNumber = LeafNumber where it >= 1

// The proofs stop at pages, so this is what shows that no two are printed alike.
test "a label reads back as its page" (
  leaf: LeafNumber,
  insert: (Insert, InsertNumber)?,
  side: Side,
) {
  part = if insert is some((kind, number)) { Part.insert(kind, number) } else { Part.leaf }
  page = Page { sheet: Sheet { leaf, part }, side }
  expect Page.from_label(page.label()) == page
}
