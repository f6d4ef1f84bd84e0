# Reviews
Both bugs below have since been fixed, and README.md has the owner's answers to the three questions.

## 2027-01-08, at aa66448
One bug, in `--anywhere`. No attempt or answer got the wrong verdict.

### Bug: `--anywhere` slides a view off its place if its styles are swapped
The solid, `s`:

    .##.
    ####
    ##..

The attempt, `a`, has every line of the front view exactly where it belongs and no other, but with solid and dashed the wrong way round:

    front hidden 0,0 4,0 4,1 0,1 0,0
    front hidden 2,0 2,1
    front visible 1,0 1,1
    front visible 3,0 3,1

Run `threeview mark s a --given top --given side --anywhere`, and the same with `class`.

**The right answer** is the one without `--anywhere`: 0 of 13, seven corrections of style, Hidden 0/2, and no "marked from" line. The ticket says that a view is marked "as if it had been drawn in the right place", and this one was. NOTES.md's rule 4 says that every correction is a real mistake.

**The program** marks it from -1,0 and gives 4 of 16. It calls three lines missing that the student drew, and three extra that are real edges. It never says that the two hidden edges should be dashed, and `class` gives **Hidden 2/2** to a student who drew both of them solid.

This does follow README.md's "fewest units are wrong" (12 against 13), so it bears on NOTES.md's open question. It happened to 84 of 4,500 views of random solids up to 4 cubes each way, with every style swapped. With the outline right and only the inner lines swapped, it was 4 of 7,480, up to 5 each way. Drawing every line solid, or leaving out the hidden ones, never caused it in 6,242 views.

### For the owner to decide
- **With `--anywhere`, a second slip can hide a shared one.** For a block of 2 cubes each way, one student draws `front visible 0,0 3,0 3,2 0,2 0,0`, a unit too wide. Another draws the same, but stops at `0,1`. With top and side given, `class` lists four common mistakes. With `--anywhere` it lists none, since the second view fits better from 1,0, and so is too wide on the left. Is that close enough to "two students who make the same slip share a mistake"?
- **The CSV guard looks only at a name's first character,** as the ticket asks. A name with a space, a tab or a CR before its `=` gets no `./`, and `a;=1+1;` isn't quoted. A spreadsheet that trims fields or splits at `;` might run those. I had none to try.
- **A file that's cut short at the end of a line or a layer can't be told from a whole one.** A solid is read without its upper layers, and an empty attempt is marked 0 and counts as a student.

### What I tried
- 2,400 random attempts and answers on 600 solids, against a separate model that tries every place. That covered `--anywhere`, `--puzzle`, `--given` and both layouts. Scores, exit codes, corrections, the sheets' letters, the SVG's highlights, CSV rows and common mistakes all agreed, including 702 grown grids. Moving the views changed only the "marked from" lines.
- `ambiguity` and `puzzle` against brute force, on 150 solids up to 3 cubes each way, of which just one was ambiguous.
- Names with formulas, quotes, line breaks, wide characters and bytes that aren't UTF-8. Links, folders, UTF-16, files that are missing, cut short or named twice, points on and off the grid's edge, a full output device, and `lines` and `--bare` piped into `mark`.
- Seven kinds of solid up to 30 cubes each way. The slowest search took 1.2 s, and a class of 30 with `--anywhere` took 1 s.

### What's called proved
README.md called every file's scores proved, but no claim covers the right units of a puzzle's answer. In a scratch copy that gave every answer a score of 0, all 97 claims were still proved, though six tests failed. README.md now says that those scores are only tested.

## 2027-01-08, a second review, at 502d6d1
One new bug, in the search's time. I saw no wrong answer. The code hasn't changed since the review above, so its bug and its questions are still open.

### Bug: `puzzle` and `ambiguity` take minutes on a corner bracket with holes
The solid is a floor and two walls, one cube thick, each with 6 by 6 holes. It's 14 cubes each way and has 439 cubes. This prints it:

    n = 14
    holes, span = range(2, n - 1, 2), range(n)
    def plate(a, b, c): return a == 0 and not (b in holes and c in holes)
    for z in span:
        for y in span:
            print("".join(".#"[plate(x, y, z) or plate(y, x, z) or plate(z, x, y)] for x in span))
        print()

Save that output as `corner`, and run `threeview puzzle corner` or `threeview ambiguity corner`, with no options.

**The right answer** is the sheet, or "No second solid found", within seconds. README.md says that "three changes take a second or two on a solid of 30 cubes each way", and warns only of asking for more changes. NOTES.md says that a search never gives up, but that doesn't excuse the time on a solid this much smaller. The same bracket takes 0.05 s without its holes, and 1.4 s if it's also 30 each way.

**The program** prints nothing, not even the puzzle's sheet, for over a minute. Each run that finished found no second solid.

| `n` | `holes` | Time |
|-|-|-|
| 10 | as above | 1.5 s |
| 12 | as above | 11 s |
| 14 | as above | 67 s for `puzzle`, and 93 s for `ambiguity` |
| 16 | as above | 390 s for `puzzle` |
| 20 | `range(3, 18, 3)` | 88 s |
| 30 | `range(3, 28, 4)` | stopped after 300 s |

The others are for `ambiguity`. Each is a single run, some with other work going on. With `--changes 2`, the bracket of 14 takes 0.9 s.

### What I tried
- The search's time on other shapes of 14 to 30 cubes across: a ball, a shell, a pipe, a pyramid, stairs, a comb, a pegboard, a Menger sponge, and a crate and a basket with holes. Each took 0.2 s or less.
- 1,000 random solids up to 13 cubes long, against a separate model of the edges. I read the text of `views`, `worksheet` and `puzzle` back, in both layouts and with `--given`. The lines, the alignment of the views, and the layers of `views` and `puzzle` all agreed.
- 125 of those were ambiguous, by one to three cubes. Each second solid was in one piece with the same views, and had the right `+`, `-` and count. Its `--bare` file passed `mark --puzzle`, and was itself found ambiguous. `puzzle` warned for just those 125.
- Four SVG pages, which I looked at: a first-angle worksheet, an answer key, corrections and an ambiguity report. The pictures, layers, dashes and letters were clear and in place. My own rough renderer drew them, with no real font, so the fit of the words is still unchecked.
- 21 ways to separate two layers, such as odd spaces, form feeds, a byte order mark and labels. 13 odd ways to write a point. Repeated, misspelt and extreme options, `--`, and `/dev/stdin` named twice.
