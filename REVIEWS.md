# Reviews

## 2027-01-08, at aa66448
One bug, in `--anywhere`. No attempt or answer got the wrong verdict.

### Bug: `--anywhere` slides a view off its place if its styles are swapped
The solid, `s`:

    .##.
    ####
    ##..

The attempt, `a`, has every line of the front view exactly where it belongs and no other, but with solid and dashed the wrong way round:

    front hidden 0,0 4,0 4,1 0,1 0,0
    front hidden 2,0 2,1
    front visible 1,0 1,1
    front visible 3,0 3,1

Run `threeview mark s a --given top --given side --anywhere`, and the same with `class`.

**The right answer** is the one without `--anywhere`: 0 of 13, seven corrections of style, Hidden 0/2, and no "marked from" line. The ticket says that a view is marked "as if it had been drawn in the right place", and this one was. NOTES.md's rule 4 says that every correction is a real mistake.

**The program** marks it from -1,0 and gives 4 of 16. It calls three lines missing that the student drew, and three extra that are real edges. It never says that the two hidden edges should be dashed, and `class` gives **Hidden 2/2** to a student who drew both of them solid.

This does follow README.md's "fewest units are wrong" (12 against 13), so it bears on NOTES.md's open question. It happened to 84 of 4,500 views of random solids up to 4 cubes each way, with every style swapped. With the outline right and only the inner lines swapped, it was 4 of 7,480, up to 5 each way. Drawing every line solid, or leaving out the hidden ones, never caused it in 6,242 views.

### For the owner to decide
- **With `--anywhere`, a second slip can hide a shared one.** For a block of 2 cubes each way, one student draws `front visible 0,0 3,0 3,2 0,2 0,0`, a unit too wide. Another draws the same, but stops at `0,1`. With top and side given, `class` lists four common mistakes. With `--anywhere` it lists none, since the second view fits better from 1,0, and so is too wide on the left. Is that close enough to "two students who make the same slip share a mistake"?
- **The CSV guard looks only at a name's first character,** as the ticket asks. A name with a space, a tab or a CR before its `=` gets no `./`, and `a;=1+1;` isn't quoted. A spreadsheet that trims fields or splits at `;` might run those. I had none to try.
- **A file that's cut short at the end of a line or a layer can't be told from a whole one.** A solid is read without its upper layers, and an empty attempt is marked 0 and counts as a student.

### What I tried
- 2,400 random attempts and answers on 600 solids, against a separate model that tries every place. That covered `--anywhere`, `--puzzle`, `--given` and both layouts. Scores, exit codes, corrections, the sheets' letters, the SVG's highlights, CSV rows and common mistakes all agreed, including 702 grown grids. Moving the views changed only the "marked from" lines.
- `ambiguity` and `puzzle` against brute force, on 150 solids up to 3 cubes each way, of which just one was ambiguous.
- Names with formulas, quotes, line breaks, wide characters and bytes that aren't UTF-8. Links, folders, UTF-16, files that are missing, cut short or named twice, points on and off the grid's edge, a full output device, and `lines` and `--bare` piped into `mark`.
- Seven kinds of solid up to 30 cubes each way. The slowest search took 1.2 s, and a class of 30 with `--anywhere` took 1 s.

### What's called proved
README.md called every file's scores proved, but no claim covers the right units of a puzzle's answer. In a scratch copy that gave every answer a score of 0, all 97 claims were still proved, though six tests failed. README.md now says that those scores are only tested.
