# Notes

## Open questions
- **Should two stretches that meet at a marked leaf share its panels?** Here each counts them, so if
  both have a panel with no place, one panel of that leaf can satisfy both. In `leaves 2; shot f1;
  foldout p1; shot again; foldout p2; shot f2; shot twice; foldout r; mark f1 1; mark f2 2; turn;
  shot b2; foldout s; shot b1; foldout q2; pickup x 2.fold1r`, with `;` for a new line, the fronts
  shot three panels. The reading order has two, pairs p1 with q2, and needs nothing.
- **Should a marked leaf's panels keep their labels beside a panel with no place?** Here they do,
  and are numbered as if there were no others. In `leaves 1; shot f1; foldout p1; shot again;
  foldout p2; mark again 1; turn; shot b1; foldout q2`, the second panel's p2 is `1.fold1r`.

## Rules that must always hold
1. A page side has at most one chosen image. Of its shots that aren't rejected, that's the one that
   was last photographed or named by a `keep`.
2. No shot drops off the record. Each is in exactly one of the new reading order, "Replaced shots",
   "Shots set aside" and "Shots with no label".
3. A retake never shifts another shot's label.
4. Fronts and backs aren't paired across a stretch where their counts disagree.
5. Each side of each leaf in the volume either has a chosen image or is listed as needing one.
6. Slips and panels with no place are asked for until the reading order has as many in their
   stretch. For panels, both counts include those of the marked leaves at its ends.
7. A rejected or extra image is never chosen, and a rejection changes no label.
8. Amendments and late skips give the same new labels, disagreements and needed pages as logging it
   right at first.
9. A rejection, an amendment or a late skip never changes the old reading order.
10. A `keep` changes no label, no count and nothing in the old reading order.
11. In a log without `keep`, a page's chosen image is its latest shot that isn't rejected.
12. A pass that kept count, but shot fewer slips or panels where the other lost count, labels none
    of them.

## Other rules
- "Both reading orders" in SPEC.md are the old module's and the new one's. Each shows fronts and
  backs side by side.
- A session log has the format that README.md defines.
- A missing leaf is lost from the volume, and needs no photograph. A skipped one is there, and does.
- If the fronts and backs agree with each other, but not with the count of leaves, neither is
  labeled, since each pass may have missed a different leaf. Correcting the count labels both.
- A mark in one pass is enough for pairing, even if the passes' totals differ. The log can't tell a
  wrong count from a mistake in one pass, and a second set of marks would burden the common case.
- Two shots in a pass that are marked as the same leaf get the log refused, even if the leaf really
  was shot twice. A mistyped mark would otherwise replace a good image.
- A log that contradicts itself gets no report. That covers marks out of order, a second `turn`, and
  a mark, a pickup or a missing leaf that doesn't fit the final count.
- After a `skip` or the `turn`, a retake has to name the image that it replaces.
- A `foldout` is refused before a pass's first leaf, or after a slip.
- A `foldout` or a `slip` after a late retake belongs to the pass, and not to the retaken leaf.
- An extra has no part in the corrected log. So it doesn't take up the pass again after a pickup,
  come between a `foldout` and its leaf, or get refused for where it stands.
- A `keep` doesn't take back a rejection, whichever line comes first. So a mistaken `reject` is put
  right by editing its line.
- Rejecting a kept image undoes only that image's `keep`, so an earlier `keep` of the page can count
  again. One also counts again if the photograph that replaced its image is rejected.
- A rejected pickup still names its slip or panel, since a blurred photograph is usually of a real
  sheet. A pickup with a mistyped page is put right by editing its line.
- Only one mistake is reported, and it's the first that's found. A line that's wrong in itself
  doesn't hide the corrections below it from a line above that needs them. If the lines above it fit
  as they stand, the rest of the log isn't read.
- Marks, pickups and missing leaves are checked against the count last, so another mistake below
  them is reported first.
- A later mark on the same shot, or on a retake of it, replaces an earlier one.
- A marked shot keeps its label, even between stretches that disagree. So do its panels, unless the
  other pass shot more on that leaf, or rule 12 applies.
- An unfinished pass is a stretch that disagrees. Marking its last shot labels the part that's done.
- A slip is named for the last leaf before it that isn't missing, or for leaf 0 if there's none.
- A pass that saw fewer slips or panels than the other, or none, has a row in "Counts that
  disagree". Where it lost count of the leaves, only that stretch has a row.
- A side's rows in "Counts that disagree" are its stretches, then its slips and panels at single
  leaves, and then those of rule 12. Those come in the order that its own pass met the other's
  stretches, with each stretch's panels before its slips.
- Slips and panels that are asked for by number follow their side's named pages, in the order that
  the pass met their stretches. A stretch's panels come before its slips.
- A slip or a panel with no label stays under "Shots with no label" after a pickup.
- Consecutive leaves with no images, or that need the same side, are printed as a range.
- A retake is late unless it and the latest shot are takes of one line, or pickups of one page.
  Labels play no part, and nor do amendments.
- The old module takes a pickup for the next leaf, and never hears of marks or missing leaves.
- The log is UTF-8, and its lines end with LF or CR LF. Any other line break within a line is
  refused, even in a comment.
- A word with a control character outside a comment is refused, and so is a number from 2^56 up.
