# Notes

## Open questions
SPEC.md is a short brief, so these were decided without the lab.
- **Are "both reading orders" the old module's and the new one's?** They're taken to be. The other
  reading is fronts and backs, and each order shows those side by side.
- **What does a session log look like?** No sample was given, so README.md defines one.
- **Is a missing leaf the same as a skipped one?** Here it isn't. A missing leaf is lost from the
  volume, and needs no photograph. A skipped one is there, and does.
- **What if the fronts and backs agree with each other, but not with the count of leaves?** Neither
  is labeled, since each pass may have missed a different leaf. Correcting the count labels both.

## Rules that must always hold
1. A page side has at most one chosen image, which is the latest shot of it.
2. No shot drops off the record, even if it's replaced or can't be labeled.
3. A retake never shifts another shot's label.
4. Fronts and backs aren't paired across a stretch where their counts disagree.
5. Each side of each leaf in the volume either has an image or is listed as needing one.
