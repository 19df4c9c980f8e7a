# Notes

## Open questions
- **May scraps of the same version outvote each other?** The spec only forbids it across versions.
  Here the tile that most scraps of a version show goes on that version's map, and the dispute stays
  on record. A tie shows no tile.
- **What does the combined map show where versions differ?** Here it shows no tile, and each version
  gets a map of its own.
- **What is exported while some groups are still apart?** Here each group is a region of its own,
  since where loose groups lie on the canvas is no evidence of anything.

## Rules that must always hold
1. A cell that was hidden in a screenshot never counts as agreement or as conflict.
2. A gap is never filled by guessing: each tile on the map was seen at that spot in some scrap.
3. Scraps from different game versions never outvote each other.
4. Moving a group keeps every offset within it exactly, and moves nothing else.
5. Any cell of the exported map can be traced to its sources, even those that were outvoted.
6. A rare tile counts for more in a suggestion than endless grass.
7. My work is never lost: the archive opens as I left it.
