# Reviews

## 2027-01-07, at 08199aa
One bug, which doesn't involve `keep`. In the logs below, `;` stands for a new line.

### What was tried
- 20,000 random logs with every kind of line, against a separate model that was written after
  reading the code. All 17,228 reports matched, and both refused the other 2,772 logs. The model
  shares the bug below, which was found by hand. The 24 given cases match too.
- By hand: counts of 0 and 2^56 - 1, images named like commands, non-ASCII names, a byte-order mark,
  CR LF, UTF-16, a log cut at every byte, the same log twice, a report as input, links and pipes.
- Size: a million shots took 4 s. 200,000 each of retakes, keeps, slips, marks, late skips and
  missing leaves took under 2 s, as did a name of 5 MB. Nothing panicked.

### Bug: the pass that saw fewer slips is labeled, if the other pass lost count of the leaves
There are two slips between leaves 1 and 2. The fronts have both, but shoot leaf 1 twice. The backs
have only the second slip, as t2.

    leaves 2; shot f1; shot again; slip s1; slip s2; shot f2; mark f1 1; mark f2 2;
    turn; shot b2; slip t2; shot b1

**The right answer:** t2 has no label, and "Counts that disagree" has the row
`backs of the slips after leaf 1  1  2`. The marks leave just one place for the slips. README.md
says that where the passes saw different numbers "only the pass that saw more is labeled", and
NOTES.md that a pass that saw fewer has a row, unless it lost count itself.

**What it did:** it labeled t2 as `1.slip1v`, with no row for the backs. It asked for `1.slip1r` and
1 more slip, and after those pickups, for `1.slip2v`. With
`pickup p1 1.slip1r; pickup p2 1.slip2r; pickup p3 1.slip2v` added, it needs nothing more, and has:

    1.slip1  p1     t2
    1.slip2  p2     p3

So the first slip's front is paired with the second's back, and its own back is never photographed.
Panels do the same: `leaves 1; shot f1; shot again; foldout p1; foldout p2; turn; shot b1;
foldout q2` labels q2 as `1.fold1v`. The claims allow this, since they only compare slips and panels
that both passes could place.

### For the owner to decide
These follow the rules as written, and each was seen. They could still hurt a user.
1. **`skip after` a leaf with a foldout gives its panels to the missed leaf.** In `leaves 3;
   shot f1; foldout p; shot f3; turn; shot b3; shot b2; shot b1; foldout q; skip after f1`, p
   becomes `2.fold1r`, and `2.fold1v` is asked for, which doesn't exist. The counts do disagree.
   Should the skip go after the leaf's panels?
2. **A line that was wrongly logged as `retake` can't be amended.** In `leaves 1; shot f1;
   retake chart; turn; shot b1; amend chart extra`, the good f1 is set aside too. And
   `amend f2 shot` after `shot f1; retake f2` is accepted and does nothing.
3. **A `keep` can do nothing, with no warning.** That's so for a rejected image, which is the open
   question in NOTES.md. Nor does a kept image with no label replace a pickup of its real page.
4. **A pickup's number isn't checked.** `leaves 1; shot a; turn; shot b; pickup p 1.fold3r;
   pickup q 1.fold3v` needs nothing, though it has no panel 1 or 2.
5. **A reason ends at a word that starts with `#`.** `reject a see frame #3` records "see frame".
6. **The mistake that's reported isn't always the first,** as NOTES.md has it. Marks out of order,
   or a pickup that doesn't fit, give way to a mistyped line below, and have no line number.

The limits that README.md already gives were seen too. The first two give a wrong pair.
- A mark in one pass, with a wrong count: `leaves 3; shot f1; shot f3; shot f4; turn; shot b4;
  shot b3; shot b2; shot b1; mark b2 2` pairs f3 with b2, and only asks for `3v`.
- Mistakes that cancel: `leaves 3; shot f1; shot f1b; shot f3; turn; shot b3; shot b2; shot b1`
  pairs f1b with b2, and needs nothing.
- Slips that are asked for by number: if each pass saw a different one, one pickup satisfies both.
- A panel between marks on neighboring leaves is never asked for: `leaves 2; shot a; shot a2;
  foldout p; shot b; mark a 1; mark b 2; turn; shot c; shot d` needs nothing, and p has no label.
- A rejected pickup with a mistyped page goes on asking for a slip that doesn't exist.

## 2027-01-07, second review, at 3f5062d
One new bug, a small one in the old reading order. The bug above is still there, and is the worse
of the two. In the logs below, `;` stands for a new line.

### What was tried
- 20,000 made-up volumes of up to 6 leaves, with slips, panels and missing leaves. Each was shot
  with at most one mistake in each pass. What its report asked for was then picked up, round after
  round, and the last reading order was compared with the volume itself. With a mistake in only one
  pass, no wrong order ever ended by needing nothing. With one in both, some did. The shortest log
  of each such kind was read, and came down to the bug above, to a sheet that neither pass logged,
  to mistakes that cancel, or to a limit or a case that's listed in this file.
- The C module alone, with 2 million random calls under the address and undefined-behavior
  sanitizers. Its register was right throughout.
- The program through a link, on the PATH, in a folder with an odd name, with no environment, with
  its input or output closed, 40 at once, and with a pause of 70 s in its input. Without
  main.foreign it exits with 2. If its C process is killed, it exits with 101, which README.md
  doesn't list. Both say why, and print no report.
- Mistyped labels and numbers, no-break spaces, and invisible characters in names and reasons.
- Size: 200,000 each of long names, changes to the count, panels of one leaf, chained late retakes,
  scattered pickups and mistakes below a line that doesn't fit. Each took under 4 s.

### The bug above can also pair the wrong panels with no pickup at all
    leaves 1; shot f1; foldout p1; shot again; foldout p2; mark f1 1; turn; shot b1; foldout q2

The fronts saw two panels and the backs only the second, so they shouldn't be paired. The report has
the row `1.fold1  p1  q2`, and needs nothing. Here the marked leaf's panel is labeled, and the other
is under README.md's limit for a stretch with no leaf between its ends. Try a fix on this log too.

### Bug: after a pickup, a retake of the same page counts as late if it names the page's `shot`
    leaves 2; shot f1; pickup p 1r; retake r of f1; shot f2; turn; shot b2; shot b1

**The right answer:** the old module redoes p, so the old reading order is as on the left. NOTES.md
says "A retake is late unless it shows the same thing as the latest shot, whichever image it names",
and the report itself labels f1, p and r all `1r`. With `retake r of p`, it does print this.

**What it did:** it took r for one more leaf, as on the right.

    1  f1  -             1  f1  -
    2  r   b1            2  p   -
    3  f2  b2            3  r   b1
                         4  f2  b2

So "Images with different names" has the wrong old name for r and each image after it. It's the same
the other way around, in `leaves 2; shot f1; pickup p 2r; shot f2; retake r of p`. The new reading
order isn't affected.

### For the owner to decide
These follow the rules as written, and each was seen. They could still hurt a user.
1. **A slip that both passes missed can't be picked up ahead of another.** In `leaves 1; shot f1;
   slip s2; turn; slip t2; shot b1`, the second of two slips is labeled `1.slip1`. Logging the first
   with `pickup p 1.slip1r` replaces the good s2 and pairs p with t2. No count disagrees, and
   nothing is needed. Should a missed slip or panel have a late line, as a missed leaf does?
2. **A sheet that both passes photographed can end up in no reading order, with nothing needed.**
   `leaves 1; shot f1; shot s; turn; shot t; shot b1` has a slip logged as `shot`, or a count that's
   too low. It asks for `1r` and `1v`, and after those pickups for nothing. The counts still
   disagree, but that's also so after any stretch is settled by pickups.
3. **Making a leaf's first shot the extra gives its panels to the leaf before.** In `leaves 2;
   shot f1; shot f2; foldout p; shot again; turn; shot b2; foldout q; shot b1; amend f2 extra`, p
   becomes `1.fold1r`, and `1.fold1v` is asked for, which doesn't exist. Amending `again` avoids it,
   but then that image can't be chosen, even if it's the better one.
4. **A panel can be asked for that no true pickup satisfies.** End that log with `mark again 2;
   pickup x 1r; pickup y 2.fold1r` in place of the amendment. The reading order is then whole and
   right, but `1 panel between the front cover and leaf 2` is still needed, until `amend p extra`.
5. **A slip that's logged twice makes the pass that was right look wrong.** `leaves 1; shot f1;
   slip s1; slip again; slip s2; turn; slip t2; slip t1; shot b1` labels three slips, reports the
   backs as short, and asks for three backs. A true pickup of `1.slip2v` is then paired with the
   first slip's front. Only the request for `1.slip3v` shows it, and `amend again extra` mends it.
