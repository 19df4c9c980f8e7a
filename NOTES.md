# Notes

## Rules that must always hold
1. A cell that was hidden in a screenshot never counts as agreement or as conflict.
2. A gap is never filled by guessing: each tile on the map was seen at that spot in some scrap.
3. Scraps from different game versions never outvote each other.
4. Moving a group keeps every offset within it exactly, and moves nothing else.
5. Any cell of the exported map can be traced to its sources, even those that were outvoted.
6. A rare tile counts for more in a suggestion than endless grass.
7. My work is never lost: the archive opens as I left it, even if an older release saved it.
8. Two scraps are never suggested or locked at an offset that I've ruled out, until I take the
   ruling back.
9. `a` locks only fits that are sure at that moment, and never bends or splits a group.
10. A correction changes one cell of one scrap, and moves nothing.
11. Adding scraps never makes a second name or version that looks like another.
12. If agreeing cells hold every group together when I open the archive, they still do whatever I
    press.

## Other rules
- The tile that most scraps of a version show goes on that version's map, and the dispute stays on
  record. A tie shows no tile.
- Where versions differ, the combined map shows no tile. Each version gets a map of its own.
- Each group is exported as a region of its own, wherever it lies on the canvas.
- A cell that only one version saw shows that version's tile on the combined map, and never on
  another version's map. A tie in any version is a tie on the combined map.
- In the view of one version, a cell that only other versions cover is shaded, and left blank.
- Versions are compared as text, so `1.0` and `v1.0` are different versions. Spaces of any kind
  around a name, a version or a source in a file are dropped.
- A tab or a mark of text direction, such as U+200E, in a name or version refuses the file, as any
  control character does, even if it otherwise looks like an earlier one.
- For names and versions that look alike, the invisible characters are the soft hyphen and Unicode's
  default ignorable ones of no width, and encodings are the same if their NFC forms are. Sources and
  tiles' names are compared exactly.
- A fit's score adds the weight of each tile that agrees, in any versions, and takes off 40 for a
  conflict and 20 for a difference between versions. A tile that fills 70% of the known cells weighs
  2, and one that fills 0.1% weighs 307.
- A fit is an offset between two groups that scores above 0, and isn't ruled out. An archive has no
  size limit, and a search tries every offset.
- A fit is *clean* if it has at least 30 agreeing cells for each conflict or difference between
  versions. It's *likely* if it's clean, has at least 10 agreeing cells, and scores more than twice
  as much as every other clean fit between the same two groups, listed or not. It's *sure* if it's
  likely and has at least 40 agreeing cells.
- `f` lists nine fits at most: the sure ones, the likely ones and then the rest, each by falling
  score. Equal ones go by the other group's earliest added scrap, and then in reading order.
- A ruling names the two scraps, one from each group, that share the most cells in the fit, hidden
  or not. A tie goes to the earliest added in the selected group, and then in the other. Its offset
  is from the second scrap's top left cell to the first's.
- A ruling holds from either side, however the groups grow or split. The two scraps can still be
  slid there, but Enter refuses the lock, and names them. It doesn't fall back on a worse match.
- After `n`, the list is searched afresh and starts at its top, or closes if nothing is left. `r`
  lists the oldest ruling first, and stays open until Esc, or until the last one is taken back.
- Rulings are saved with the work. Making one or taking one back is a step for undo, and removing a
  scrap drops its rulings. An archive is damaged if a ruling doesn't name two of its scraps, or if
  those are locked at that offset.
- `a` locks the first fit that `f` would list for as long as that's sure, and one `z` undoes the
  run. It also stops at a fit that would go past the edge of the canvas.
- Esc, `q` and Ctrl-C stop a run, at the latest when the current search ends, and keep its locks.
  It then says how many it made, which may be 0. Other keys do nothing during a run, even Ctrl-Z.
- When a fit is taken, the group with fewer scraps moves, and any group in its way is set aside.
- A lock needs at least one known cell that agrees, so scraps that only touch can't be locked.
  Conflicts don't stop a lock. Each lock joins two groups.
- Unlocking or removing a scrap splits the rest of its group wherever no agreeing cell joins it,
  even if none did before. `u` and `X` then both say how many groups it came apart into.
- The warning that no agreeing cells join two scraps stays until the first key. It names one pair:
  the earliest added scrap of the largest such group, and the earliest that no chain joins to it.
- The record of disagreements covers locked scraps only. The canvas marks loose overlaps too.
- A scrap's rows all have the same width, and have no other lines between them.
- A line that starts with `note:`, `tile:`, `scrap:`, `version:` or `source:` is never a row. If
  that word has any letter in capitals, the file is refused.
- Scraps are known by name. One that's given again is skipped, and a different one with that name is
  refused. It's compared with the scrap as corrected. A tile can't be given a second name.
- After `c` in the inspector, the next key answers, even if it's otherwise a command, and the
  inspector stays on that cell. `?` or a tile that a file allows becomes the cell, and Esc cancels.
  One that would break a chain of agreeing cells, what the cell already has, or any other key,
  changes nothing and is no step for undo.
- Keys with Ctrl or Alt, Page Up, Page Down and pasted text are no answer to `c`, and the question
  stays. But a terminal sends Alt with a character as Esc and that character, so that cancels.
- A corrected scrap keeps its locks and rulings, and all else is as if it had been typed that way. A
  correction is saved like any change, and is one step for undo.
- If any file is refused, nothing is added.
- Changes are saved about half a second after they're made, before a search, an export or Ctrl-Z,
  and at the end. If saving fails, `q` doesn't quit until a save has worked, even if the change is
  undone, and after Ctrl-C the archive is printed. Undo reaches back to the start of the run.
- Only one window can have an archive open. A damaged archive is refused, and left as it is.
- An edit to archive.json while the archive is open isn't noticed, and the next save overwrites it.
- A map.txt is an earlier export only if its first three lines are exactly an export's, so not if
  they end in CR LF. A sources.jsonl is one only if its first line is a cell of region 1, in just
  the form that an export writes.
- An export replaces an earlier one, even if that's been edited below those lines. It's refused if
  map.txt or sources.jsonl is a link, or any other file that isn't empty.
- If either file of an export can't be written, both stay as they were. If it's cut off while it
  swaps them in, map.txt may be missing, but is never beside other sources.
- The canvas reaches a billion cells in each direction.
