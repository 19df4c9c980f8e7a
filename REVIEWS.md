# Reviews

## 2027-01-07, at b9aebcb
Two bugs, both on rare input. I found none in corrections, fits, rulings or the exported cells.

### What I tried
All of it was on the built program, in a terminal.
- 45 answers to `c`, a correction and then a closed terminal, and screens down to 10 by 3.
- About 1,000 corrections, fits, rulings and unlocks on 80 generated archives, with a restart after
  each. The chosen fits and sources.jsonl matched a separate model that I wrote from NOTES.md.
- Files of scraps that were odd, repeated, piped or cut short. An archive that was cut short,
  linked, opened twice, and edited, moved or replaced while open.
- 6,400 scraps in one group, and 300 on one spot. The slowest key was `e`, at 2.3 s. `a` put 64
  scraps with typing slips at their true offsets in 7 s. I didn't time two large groups again.

### Bugs
1. **`e` overwrites someone's own map.txt if it begins with the words `LOST GAME MAP`.**
   - Input: in an archive that was never exported, write a map.txt with the lines
     `LOST GAME MAPS: my notes` and `Ann has the pier shots`. Press `e`. A first line of
     `LOST GAME MAP PROJECT - to do` does the same.
   - Right answer: the export is refused, and the file stays. NOTES.md refuses "any other file that
     isn't empty", and no export has such a first line.
   - It said "Exported 1 region…", and the notes were gone, with no copy.
2. **A zero-width space beside a version makes a second version that looks like the first.**
   - Input: A and B are the row `~T#o=SF`, of version `1.0`. C is `~T*o=SF`, and its version is
     `1.0` and then U+200B, as text that's copied from a web page can be. Press `f` and Enter twice,
     and then `e`. U+FEFF does the same.
   - Right answer: one version, a conflict at 3,1 and the map `~T#o=SF`, as with a no-break space
     there. NOTES.md says that "spaces of any kind" around a version are dropped. Refusing the file,
     as it does for U+200E, would at least not mislead.
   - It took the file without a word, and exported `~T≠o=SF`, with "the versions differ" and two
     maps headed "Version 1.0 alone". `d` shows `1.0 [#] 1.0 [*]`. So a typing slip goes on record
     as a change in the game.

### For the owner to decide
NOTES.md names or allows each of these. I tried them, and each could hurt a user.
- **Removing one scrap can undo another's lock without a word.** Lock A `~T#` at 0, B `#oS` at 2 and
  C `S==` at 4. Correct A's `#` to `*`, and remove C. A and B come apart, though C never touched A,
  and it says only "Removed C." `u` splits them too, but says so.
- **A change to the folder while it's open is lost.** The next save overwrites an edit to
  archive.json. And if the folder is moved away and a copy is put in its place, a second window
  opens on it. A correction that was saved there was overwritten by the first window.
- **Alt with a character cancels `c`, and then acts as that key,** though the ticket calls it no
  answer. Alt-z there undid the previous correction, and Alt-q quit.
- **What starts with `note:` is skipped, even if it's part of a scrap.** A first row of `note:~` is
  dropped. A file whose lines end in a bare CR, and which starts with a note, adds nothing. Neither
  gives a message.
- **Notes that were added at the end of an exported map.txt are lost** at the next `e`.

## 2027-01-07, second review, at 59e0e25
I found no new bug. The code hasn't changed since the review above, so its two bugs are still open.

### What I tried
I looked where that review didn't, on the built program, in a terminal.
- 180 runs of `a`, with 590 locks, on 60 generated worlds with a repeated area, three versions,
  slips, hidden cells and rulings. The counts, groups and offsets matched a separate model of the
  rules, and undo put every scrap back where it began.
- A run that was stopped, started again, undone and redone, resized, or ended by a signal. Keys
  typed ahead, a paste, Ctrl-Z at `c`'s question, and a folder that was away during a run.
- Long lists of rulings and sources, an emptied archive, JSON's own characters in names and rows,
  UTF-16, and odd spellings of the folder. A second window by a link to the folder, or to
  archive.json, was refused.
- 6,400 loose scraps, where the slowest key was `e`, at 1.2 s. With two groups of 800, in 2 versions
  with 9 tiles, `f` took 8 s, and a slide of one over the other took under 0.1 s.

### For the owner to decide
The rules allow each of these. I saw them all, and each could hurt a user. The likeliest come first.
- **`z` in the inspector also leaves it.** Correct a cell, press `z`, and then press Left to move
  the cursor. The group slides instead, and `Z` then says "There's nothing to redo."
- **`d` changes which scrap `c` corrects.** Lock A `~T?o`, B `~T*o` and C `~T#o` on one spot, and
  select B. Then `d`, Enter, `c` and `#` fills in A's hidden cell, and leaves B's slip. The question
  does name A, but the Sources panel doesn't mark the selected scrap.
- **A removed scrap comes back without a word.** Start the sample, press `X` and `q`, and run the
  same command again, with the file. There are 15 scraps again.
- **Long names can't be told apart in the sidebar,** even at 200 columns. Scraps called
  `Screenshot 2004-05-12 at 18.22.00.png` and `…01.png` are both "Screenshot 2004-05-12…" in
  Sources, so it doesn't show which one has the slip. At 80 columns, a refused lock shows two such
  names, and cuts off "is ruled out". Groups 100 to 105 were all listed as `#1…`.
- **Labels that look the same can differ,** much as in bug 2 above. The versions `bêta` with U+00EA
  and with `e` and U+0302 export a slip as `≠`. So do `Beta 2` with a space and with a no-break
  space. One scrap given as `Café` in both spellings is added twice, and outvotes another.
- **A misplaced or mistyped source is taken without a word.** `source: Bob's photo` just above
  `scrap: B`, after a blank line, is credited to the scrap before, if that has no source. And
  `Source:Ann` above rows that are 10 wide becomes the first row of the map.
