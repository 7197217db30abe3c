# Notes

## Rules that must always hold
1. A page side has at most one chosen image. Of its shots that aren't rejected or extra, that's the
   one that was last photographed or named by a `keep`.
2. No shot drops off the record. Each is in exactly one of the new reading order, "Replaced shots",
   "Shots set aside" and "Shots with no label".
3. A retake never shifts another shot's label. A rejection or a `keep` changes no label and no
   count.
4. Fronts and backs aren't paired across a stretch where their counts disagree. A pass that kept
   count there, but shot fewer slips or panels than the other, labels none of them.
5. Each side of each leaf in the volume either has a chosen image or is listed as needing one.
6. Slips and panels with no place are asked for until the reading order has as many in their
   stretch. For panels, both counts include those of the marked leaves at its ends.
7. Amendments and late skips give the same new labels, disagreements and needed pages as logging it
   right at first.
8. A rejection, an amendment, a late skip or a `keep` never changes the old reading order.

## Other rules
These are the ones that neither SPEC.md nor README.md gives.

### Which logs are refused
- The log is UTF-8, and its lines end with LF or CR LF. Any other line break within a line is
  refused, even in a comment.
- A word with a control character outside a comment is refused, and so is a number from 2^56 up.
- A log that contradicts itself gets no report. That covers marks out of order, a second `turn`, and
  a mark, a pickup or a missing leaf that doesn't fit the final count.
- Two shots in a pass that are marked as the same leaf get the log refused, even if the leaf really
  was shot twice. A mistyped mark would otherwise replace a good image.
- After a `skip` or the `turn`, a retake has to name the image that it replaces.
- A `foldout` is refused before a pass's first leaf, or after a slip.
- Only one mistake is reported, and it's the first that's found. A line that's wrong in itself
  doesn't hide the corrections below it from a line above that needs them. If the lines above it fit
  as they stand, the rest of the log isn't read.
- Marks, pickups and missing leaves are checked against the count last, so another mistake below
  them is reported first.

### Labels and choices
- If the fronts and backs agree with each other, but not with the count of leaves, neither is
  labeled, since each pass may have missed a different leaf. Correcting the count labels both.
- A mark in one pass is enough even if the passes' totals differ, since a second set of marks would
  burden the common case.
- An unfinished pass is a stretch that disagrees. Marking its last shot labels the part that's done.
- A later mark on the same shot, or on a retake of it, replaces an earlier one.
- A marked shot's panels keep their labels between stretches that disagree, unless the other pass
  shot more on that leaf, or rule 4 applies.
- A slip is named for the last leaf before it that isn't missing, or for leaf 0 if there's none.
- An extra has no part in the corrected log. So it doesn't take up the pass again after a pickup,
  come between a `foldout` and its leaf, or get refused for where it stands.
- Rejecting a kept image undoes only that image's `keep`, so an earlier `keep` of the page can count
  again. One also counts again if the photograph that replaced its image is rejected.

### The report
- Consecutive leaves with no images, or that need the same side, are printed as a range.
- A slip or a panel with no label stays under "Shots with no label" after a pickup.
- A pass that saw fewer slips or panels than the other, or none, has a row in "Counts that
  disagree". Where it lost count of the leaves, only that stretch has a row.
- A side's rows in "Counts that disagree" are its stretches, then its slips and panels at single
  leaves, and then those in the other pass's stretches. Those come in the order that its own pass
  met them, with each stretch's panels before its slips.
- Slips and panels that are asked for by number follow their side's named pages, in the order that
  the pass met their stretches. A stretch's panels come before its slips.

### The old module
- It takes a pickup for the next leaf, and never hears of missing leaves.
- A retake is late unless it and the latest shot are takes of one line, or pickups of one page.
  Labels play no part, and nor do amendments.
