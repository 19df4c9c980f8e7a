# Notes

## Open questions
- **May scraps of the same version outvote each other?** The spec only forbids it across versions.
  Here the tile that most scraps of a version show goes on that version's map, and the dispute stays
  on record. A tie shows no tile.
- **What does the combined map show where versions differ?** Here it shows no tile, and each version
  gets a map of its own.
- **What is exported while some groups are still apart?** Here each group is a region of its own,
  since where loose groups lie on the canvas is no evidence of anything.
- **How large can an archive get?** The spec gives no size. Here a search tries every offset and
  can't be called off, which is slow for a large group (see Speed in README.md). A search that skips
  unlikely offsets would be quicker, but could miss a fit.
- **Should an edit to archive.json be noticed while the archive is open?** Here it isn't, and the
  next save overwrites it. Refusing to save would keep the edit, and put the session's work at risk.

## Rules that must always hold
1. A cell that was hidden in a screenshot never counts as agreement or as conflict.
2. A gap is never filled by guessing: each tile on the map was seen at that spot in some scrap.
3. Scraps from different game versions never outvote each other.
4. Moving a group keeps every offset within it exactly, and moves nothing else.
5. Any cell of the exported map can be traced to its sources, even those that were outvoted.
6. A rare tile counts for more in a suggestion than endless grass.
7. My work is never lost: the archive opens as I left it.

## Other rules
- A cell that only one version saw shows that version's tile on the combined map, and never on
  another version's map. A tie in any version is a tie on the combined map.
- In the view of one version, a cell that only other versions cover is shaded, and left blank.
- Versions are compared as text, so `1.0` and `v1.0` are different versions. Spaces of any kind
  around a name, a version or a source in a file are dropped.
- A fit's score adds the weight of each tile that agrees, in any versions, and takes off 40 for a
  conflict and 20 for a difference between versions. A tile that fills 70% of the known cells weighs
  2, and one that fills 0.1% weighs 307. The nine best scores above 0 are suggested.
- When a fit is taken, the group with fewer scraps moves, and any group in its way is set aside.
- A lock needs at least one known cell that agrees, so scraps that only touch can't be locked.
  Conflicts don't stop a lock. Each lock joins two groups.
- Unlocking or removing a scrap splits its group if nothing else holds the parts together.
- The record of disagreements covers locked scraps only. The canvas marks loose overlaps too.
- A scrap's rows all have the same width, and have no other lines between them.
- A line that starts with `note:`, `tile:`, `scrap:`, `version:` or `source:` is never a row.
- Scraps are known by name. One that's given again is skipped, and a different one with that name is
  refused, so to correct a scrap, remove it and add it again. A tile can't be given a second name.
- If any file is refused, nothing is added.
- Changes are saved about half a second after they're made, before a search, an export or Ctrl-Z,
  and at the end. If saving fails, `q` doesn't quit until a save has worked, even if the change is
  undone, and after Ctrl-C the archive is printed. Undo reaches back to the start of the run.
- Only one window can have an archive open. A damaged archive is refused, and left as it is.
- An export replaces the previous one, even if that's been edited below its start. It's refused if
  map.txt or sources.jsonl is a link, or any other file that isn't empty.
- If either file of an export can't be written, both stay as they were. If it's cut off while it
  swaps them in, map.txt may be missing, but is never beside other sources.
- The canvas reaches a billion cells in each direction.
