# Reviews

## 2027-01-07, at 08199aa
One bug, which doesn't involve `keep`. In the logs below, `;` stands for a new line.

### What was tried
- 20,000 random logs with every kind of line, against a separate model that was written after
  reading the code. All 17,228 reports matched, and both refused the other 2,772 logs. The model
  shares the bug below, which was found by hand. The 24 given cases match too.
- By hand: counts of 0 and 2^56 - 1, images named like commands, non-ASCII names, a byte-order mark,
  CR LF, UTF-16, a log cut at every byte, the same log twice, a report as input, links and pipes.
- Size: a million shots took 4 s. 200,000 each of retakes, keeps, slips, marks, late skips and
  missing leaves took under 2 s, as did a name of 5 MB. Nothing panicked.

### Bug: the pass that saw fewer slips is labeled, if the other pass lost count of the leaves
There are two slips between leaves 1 and 2. The fronts have both, but shoot leaf 1 twice. The backs
have only the second slip, as t2.

    leaves 2; shot f1; shot again; slip s1; slip s2; shot f2; mark f1 1; mark f2 2;
    turn; shot b2; slip t2; shot b1

**The right answer:** t2 has no label, and "Counts that disagree" has the row
`backs of the slips after leaf 1  1  2`. The marks leave just one place for the slips. README.md
says that where the passes saw different numbers "only the pass that saw more is labeled", and
NOTES.md that a pass that saw fewer has a row, unless it lost count itself.

**What it did:** it labeled t2 as `1.slip1v`, with no row for the backs. It asked for `1.slip1r` and
1 more slip, and after those pickups, for `1.slip2v`. With
`pickup p1 1.slip1r; pickup p2 1.slip2r; pickup p3 1.slip2v` added, it needs nothing more, and has:

    1.slip1  p1     t2
    1.slip2  p2     p3

So the first slip's front is paired with the second's back, and its own back is never photographed.
Panels do the same: `leaves 1; shot f1; shot again; foldout p1; foldout p2; turn; shot b1;
foldout q2` labels q2 as `1.fold1v`. The claims allow this, since they only compare slips and panels
that both passes could place.

### For the owner to decide
These follow the rules as written, and each was seen. They could still hurt a user.
1. **`skip after` a leaf with a foldout gives its panels to the missed leaf.** In `leaves 3;
   shot f1; foldout p; shot f3; turn; shot b3; shot b2; shot b1; foldout q; skip after f1`, p
   becomes `2.fold1r`, and `2.fold1v` is asked for, which doesn't exist. The counts do disagree.
   Should the skip go after the leaf's panels?
2. **A line that was wrongly logged as `retake` can't be amended.** In `leaves 1; shot f1;
   retake chart; turn; shot b1; amend chart extra`, the good f1 is set aside too. And
   `amend f2 shot` after `shot f1; retake f2` is accepted and does nothing.
3. **A `keep` can do nothing, with no warning.** That's so for a rejected image, which is the open
   question in NOTES.md. Nor does a kept image with no label replace a pickup of its real page.
4. **A pickup's number isn't checked.** `leaves 1; shot a; turn; shot b; pickup p 1.fold3r;
   pickup q 1.fold3v` needs nothing, though it has no panel 1 or 2.
5. **A reason ends at a word that starts with `#`.** `reject a see frame #3` records "see frame".
6. **The mistake that's reported isn't always the first,** as NOTES.md has it. Marks out of order,
   or a pickup that doesn't fit, give way to a mistyped line below, and have no line number.

The limits that README.md already gives were seen too. The first two give a wrong pair.
- A mark in one pass, with a wrong count: `leaves 3; shot f1; shot f3; shot f4; turn; shot b4;
  shot b3; shot b2; shot b1; mark b2 2` pairs f3 with b2, and only asks for `3v`.
- Mistakes that cancel: `leaves 3; shot f1; shot f1b; shot f3; turn; shot b3; shot b2; shot b1`
  pairs f1b with b2, and needs nothing.
- Slips that are asked for by number: if each pass saw a different one, one pickup satisfies both.
- A panel between marks on neighboring leaves is never asked for: `leaves 2; shot a; shot a2;
  foldout p; shot b; mark a 1; mark b 2; turn; shot c; shot d` needs nothing, and p has no label.
- A rejected pickup with a mistyped page goes on asking for a slip that doesn't exist.
