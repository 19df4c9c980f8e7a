# Notes

## Rules that must always hold
1. A cell that was hidden in a screenshot never counts as agreement or as conflict.
2. A gap is never filled by guessing: each tile on the map was seen at that spot in some scrap.
3. Scraps from different game versions never outvote each other.
4. Moving a group keeps every offset within it exactly, and moves nothing else.
5. Any cell of the exported map can be traced to its sources, even those that were outvoted.
6. A rare tile counts for more in a suggestion than endless grass.
7. My work is never lost: the archive opens as I left it, even if an older release saved it.
8. Two scraps are never suggested or locked at an offset that I've ruled out, until I take the
   ruling back.
9. `a` locks only fits that are sure at that moment, and never bends or splits a group.
10. A correction changes one cell of one scrap, and moves nothing.
11. Adding scraps never makes a second name or version that looks like another.
12. If agreeing cells hold every group together when I open the archive, they still do whatever I
    press.

## Other rules
These are the rules that neither SPEC.md nor README.md gives.

### Files of scraps
- A scrap's rows all have the same width, and have no other lines between them. A line that starts
  with a keyword and its colon is never a row, and refuses the file if that word has any capitals.
- Spaces of any kind around a name, a version or a source are dropped. A control character in one
  refuses the file, even if it otherwise looks like an earlier one. That includes a tab inside it,
  and a mark of text direction such as U+200E.
- For names and versions that look alike, the invisible characters are the soft hyphen and Unicode's
  default ignorable ones of no width, and encodings are the same if their NFC forms are. Sources and
  tiles' names are compared exactly.
- Scraps are known by name. One that's given again is skipped, and a different one with that name is
  refused. A tile can't be given a second name. If any file is refused, nothing is added.

### The canvas and its groups
- The canvas reaches a billion cells in each direction, and an archive has no size limit.
- In the view of one version, a cell that only other versions cover is shaded, and left blank.
- The record of disagreements covers locked scraps only, and keeps a conflict that a majority has
  settled. The canvas marks loose overlaps too.
- A lock joins two groups, and needs at least one known cell that agrees, so scraps that only touch
  can't be locked. Conflicts don't stop a lock.
- Unlocking or removing a scrap splits the rest of its group wherever no agreeing cell joins it,
  even if none did before. `u` and `X` then both say how many groups it came apart into.
- The warning that no agreeing cells join two scraps stays until the first key. It names one pair:
  the earliest added scrap of the largest such group, and the earliest that no chain joins to it.

### Fits
- A fit is an offset between two groups that scores above 0, and isn't ruled out. A tile agrees
  whatever versions the two sides saw it in. One that fills 70% of the known cells weighs 2, and one
  that fills 0.1% weighs 307.
- `f` lists nine fits at most: the sure ones, the likely ones and then the rest, each by falling
  score. Equal ones go by the other group's earliest added scrap, and then in reading order.
- When a fit is taken, the group with fewer scraps moves, and any group in its way is set aside.
- A run of `a` also stops at a fit that would go past the edge of the canvas. Esc, `q` and Ctrl-C
  stop it, at the latest when the current search ends, and keep its locks. It then says how many it
  made, which may be 0. Other keys do nothing during a run, even Ctrl-Z.

### Rulings
- `n` names the two scraps, one from each group, that share the most cells in the fit, hidden or
  not. A tie goes to the earliest added in the selected group, and then in the other. The list of
  fits is then searched afresh and starts at its top, or closes if nothing is left.
- The two scraps can still be slid to that offset, but Enter refuses the lock, and names them. It
  doesn't fall back on a worse match.
- `r` lists the oldest ruling first, and stays open until Esc, or until the last one is taken back.
  Making a ruling or taking one back is a step for undo, and removing a scrap drops its rulings.

### Corrections
- After `c`, the next key answers, even if it's otherwise a command, and the inspector stays on that
  cell. An answer that changes nothing, such as the tile that's already there, is no step for undo.
  Keys with Ctrl or Alt, Page Up, Page Down and pasted text are no answer, and the question stays,
  apart from README.md's limit on Alt with a character.
- Once a scrap is corrected, everything is as if it had been typed that way.

### Saving and exporting
- Changes are saved about half a second after they're made. If saving fails, `q` doesn't quit until
  a save has worked, even if the change is undone, and after Ctrl-C the archive is printed.
- Undo reaches back to when the archive was opened.
- Only one window can have an archive open. A damaged archive is refused, and left as it is.
- Each group is exported as a region of its own, wherever it lies on the canvas.
- An export is refused if map.txt or sources.jsonl is a link, or is neither empty nor an earlier
  export. A map.txt is an earlier export if its first three lines are exactly an export's, so not if
  they end in CR LF. A sources.jsonl is one if its first line is a cell of region 1, in just the
  form that an export writes.
- If either file of an export can't be written, both stay as they were. If it's cut off while it
  swaps them in, map.txt may be missing, but is never beside other sources.
