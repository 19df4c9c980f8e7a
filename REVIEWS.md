# Reviews

## 2027-01-07, at b9aebcb
Two bugs, both on rare input. I found none in corrections, fits, rulings or the exported cells.

### What I tried
All of it was on the built program, in a terminal.
- 45 answers to `c`, a correction and then a closed terminal, and screens down to 10 by 3.
- About 1,000 corrections, fits, rulings and unlocks on 80 generated archives, with a restart after
  each. The chosen fits and sources.jsonl matched a separate model that I wrote from NOTES.md.
- Files of scraps that were odd, repeated, piped or cut short. An archive that was cut short,
  linked, opened twice, and edited, moved or replaced while open.
- 6,400 scraps in one group, and 300 on one spot. The slowest key was `e`, at 2.3 s. `a` put 64
  scraps with typing slips at their true offsets in 7 s. I didn't time two large groups again.

### Bugs
1. **`e` overwrites someone's own map.txt if it begins with the words `LOST GAME MAP`.**
   - Input: in an archive that was never exported, write a map.txt with the lines
     `LOST GAME MAPS: my notes` and `Ann has the pier shots`. Press `e`. A first line of
     `LOST GAME MAP PROJECT - to do` does the same.
   - Right answer: the export is refused, and the file stays. NOTES.md refuses "any other file that
     isn't empty", and no export has such a first line.
   - It said "Exported 1 region…", and the notes were gone, with no copy.
2. **A zero-width space beside a version makes a second version that looks like the first.**
   - Input: A and B are the row `~T#o=SF`, of version `1.0`. C is `~T*o=SF`, and its version is
     `1.0` and then U+200B, as text that's copied from a web page can be. Press `f` and Enter twice,
     and then `e`. U+FEFF does the same.
   - Right answer: one version, a conflict at 3,1 and the map `~T#o=SF`, as with a no-break space
     there. NOTES.md says that "spaces of any kind" around a version are dropped. Refusing the file,
     as it does for U+200E, would at least not mislead.
   - It took the file without a word, and exported `~T≠o=SF`, with "the versions differ" and two
     maps headed "Version 1.0 alone". `d` shows `1.0 [#] 1.0 [*]`. So a typing slip goes on record
     as a change in the game.

### For the owner to decide
NOTES.md names or allows each of these. I tried them, and each could hurt a user.
- **Removing one scrap can undo another's lock without a word.** Lock A `~T#` at 0, B `#oS` at 2 and
  C `S==` at 4. Correct A's `#` to `*`, and remove C. A and B come apart, though C never touched A,
  and it says only "Removed C." `u` splits them too, but says so.
- **A change to the folder while it's open is lost.** The next save overwrites an edit to
  archive.json. And if the folder is moved away and a copy is put in its place, a second window
  opens on it. A correction that was saved there was overwritten by the first window.
- **Alt with a character cancels `c`, and then acts as that key,** though the ticket calls it no
  answer. Alt-z there undid the previous correction, and Alt-q quit.
- **What starts with `note:` is skipped, even if it's part of a scrap.** A first row of `note:~` is
  dropped. A file whose lines end in a bare CR, and which starts with a note, adds nothing. Neither
  gives a message.
- **Notes that were added at the end of an exported map.txt are lost** at the next `e`.
