# threeview

threeview is a command for drafting teachers. You describe a solid made of cubes, and it draws the front, top and side views, with dashes for hidden edges. It makes worksheets and puzzles, marks one student or a whole class, and looks for a second solid with the same views.

## From a solid to a marked attempt
Build the program first. Run this, and the commands that follow, from the project's folder.

    stet build -o tmp/threeview

### 1. Write a solid
A **solid** is its layers from the bottom up, with a blank line between them. Each is seen from above, so its last row is the front. `#` is a cube and `.` is a gap. The layers are all the same size, and the cubes are joined face to face in one piece. This is examples/channel.solid:

    // A channel, whose floor is hidden from the side.
    ###
    ###

    #.#
    #.#

Draw its views, to see that it's the solid you meant:

    tmp/threeview views examples/channel.solid

That prints your answer key. The side view is from the right, and its dashes are the channel's floor.

    Three views

    Layer 1 is the bottom. Each is seen from above, with its front edge lowest.

    Layer 1    Layer 2
    # # #      # . #
    # # #      # . #

      Top
    2 +---+---+---+
      |   |   |   |
    1 |   |   |   |
      |   |   |   |
    0 +---+---+---+
      0   1   2   3

      Front              Right side
    2 +---+   +---+    2 +-------+
      |   |   |   |      |       |
    1 |   +---+   |    1 + - - - +
      |           |      |       |
    0 +-----------+    0 +-------+
      0   1   2   3      0   1   2

    Third-angle projection. Visible: --- and |. Hidden: - - and :.

### 2. Print a worksheet
This saves a page with a picture of the solid, its layers, and a numbered grid for each view. Open it in a browser to print it.

    tmp/threeview worksheet examples/channel.solid --svg > tmp/worksheet.svg

The sheet asks the student to draw each view with its left and bottom edges on the 0 lines.

### 3. Write down the student's lines
An **attempt** has a line for each stroke of the pencil: `front`, `top` or `side`, then `visible` or `hidden`, then two or more points to join. A point is `across,up`, as numbered on the worksheet's grid. This is examples/class/bo.attempt:

    front visible 0,0 3,0 3,2 2,2 2,1 1,1 1,2 0,2 0,0
    top visible 0,0 3,0 3,2 0,2 0,0
    top visible 1,0 1,2
    top visible 2,0 2,2
    side visible 0,0 2,0 2,2 0,2 0,0
    front visible 0,1 1,1

### 4. Mark the attempt
Give `mark` the solid and then the attempt:

    tmp/threeview mark examples/channel.solid examples/class/bo.attempt

Bo drew the floor too long in the front view, and left it out of the side view.

    Corrections

    Not yet correct: 34 of 37 units of line are right.

    X  front 0,1 to 1,1: there's no edge here
    M  side 0,1 to 2,1: a hidden line is missing

    The correct views follow. M is missing, S is the wrong style and X is extra.

      Top
    5 .   .   .   .   .   .

    4 .   .   .   .   .   .

    3 .   .   .   .   .   .

    2 +---+---+---+   .   .
      |   |   |   |
    1 |   |   |   |   .   .
      |   |   |   |
    0 +---+---+---+   .   .
      0   1   2   3   4   5

      Front                      Right side
    5 .   .   .   .   .   .    5 .   .   .   .   .   .

    4 .   .   .   .   .   .    4 .   .   .   .   .   .

    3 .   .   .   .   .   .    3 .   .   .   .   .   .

    2 +---+   +---+   .   .    2 +-------+   .   .   .
      |   |   |   |              |       |
    1 | X +---+   |   .   .    1 + M - M +   .   .   .
      |           |              |       |
    0 +-----------+   .   .    0 +-------+   .   .   .
      0   1   2   3   4   5      0   1   2   3   4   5

    Third-angle projection. Visible: --- and |. Hidden: - - and :.

A *unit* is a piece of line one grid square long. The score is the units that are right, out of the correct drawing's units plus the student's extra ones. A unit in the wrong style earns nothing. Each view is marked where it's drawn on the grid, unless you pass `--anywhere`.

## All the commands
| Command | What it does |
|-|-|
| `views SOLID` | It prints the solid and its three views, as an answer key. |
| `lines SOLID` | It lists the views' lines, written as a correct attempt. |
| `worksheet SOLID` | It prints the solid, and grids to draw its views on. `--given front`, `top` or `side` draws that view for the student, and can be used twice. |
| `mark SOLID ATTEMPT` | It prints a score, each line that's missing, extra or in the wrong style, and the correct views. Pass the worksheet's `--given`, so that lines in those views are ignored. |
| `class SOLID FILE...` | It prints a table of a whole class's scores, and its common mistakes. |
| `puzzle SOLID` | It prints the three views, and empty layers to mark the cubes in. |
| `ambiguity SOLID` | It shows the nearest second solid that has the same views. |

Sheets are text, or with `--svg` a page to print, which adds a picture of the solid. `--first-angle` changes the layout from third angle.

The exit code is 1 if an attempt or an answer isn't correct or a second solid is found, 2 for bad input, 3 if the output couldn't be written, 141 if its reader closed the pipe, and otherwise 0.

## Marking a view wherever it's drawn
With `--anywhere`, `mark` and `class` mark each view as if it had been drawn in the right place. Each is slid as a whole, by whole units, and is never turned or mirrored. Every point of an attempt still has to be on the grid, and `--puzzle` is refused.

    tmp/threeview mark examples/bracket.solid examples/bracket.attempt --anywhere

A view is marked from the place where most of its units lie on the correct view's lines, in either style. Among such places it's the one with most units in the right style, and then the one that's nearest to the view's own bottom left corner, counting across plus up. After that it's the leftmost, and then the lowest. This holds even if another place would score more. A view with mistakes may be marked from another place than the student meant, so one more slip can keep a shared mistake out of the common ones.

Corrections, their letters on the sheet and common mistakes use the correct drawing's numbers, so an extra line to the left of a view or below it has negative ones. If such a line is off the grid, the grids all grow, and stay square, to show it. After the score, `mark` has a line for each view that was slid:

    Your front view is marked from 1,2, as if that were 0,0.

Finding the places takes about 0.04 seconds a file for a solid of 30 cubes each way with a line at every unit, and 6 seconds for one of 100.

## Marking a class
`class` marks each file as `mark` would with the same `--given`, `--anywhere` or `--puzzle`.

    tmp/threeview class examples/channel.solid examples/class/*.attempt

The table has a row for each file. Front, Top and Side are each view's own score, or `-` for a given view, and Total is `mark`'s. Hidden is the correct drawing's dashed units that the student has dashed, out of all of them in the marked views. Result is `correct`, `not yet`, `in pieces` or `refused`.

Common mistakes follow the table: the lines where two or more files have the same mistake, with the most files first, and ten at most. Units join into one line only if the very same files have that mistake at each.

A file that `mark` would refuse gets its message on standard error, and counts in neither the number marked nor the common mistakes. The others are still marked. `class` then exits with 2. The results are only text, so `--svg` is refused.

`--csv` prints only the table, for a gradebook, with two fields for each score. A name that starts with `=`, `+`, `-`, `@`, a space, a tab, CR or LF is written with `./` before it, inside any quotes, so that a spreadsheet doesn't run it as a formula. That's done even if the file was refused, and for no other kind of blank. The text table and the messages have the name as it was given. Import the table with only the comma as its separator, since a name isn't quoted for a semicolon, a tab or a space.

## Puzzles and second solids
In a puzzle, the student sees the views and works out the solid. With `--puzzle`, `mark` takes the student's solid in place of an attempt, and marks its views. It's correct if it's in one piece and has the puzzle's views, even if it isn't your solid.

    tmp/threeview puzzle examples/ambiguous.solid
    tmp/threeview mark examples/ambiguous.solid examples/ambiguous.answer --puzzle

An **answer** to a puzzle is written like a solid, with exactly the layers, rows and columns of the puzzle's sheet. Its cubes stay where they're put. Loose cubes, or none, are marked as a mistake.

`puzzle` warns you if a second answer is within three changes, as it is here. A change adds or removes one cube. `ambiguity` shows the nearest such solid, and with `--bare` prints just that solid, as a solid file. Both commands take `--changes N` to set another limit.

    tmp/threeview ambiguity examples/ambiguous.solid

Three changes take up to about three seconds on a solid of 30 cubes each way, such as a block or a bracket with holes, whichever way it's turned. Nothing is printed until the search ends, and it never gives up. It's known to be slow in three cases:
- **A long, thin, winding solid that can be cut in many places without changing a view.** A rod that's folded up and down to fill 30 cubes each way, between walls with holes, can take more than three minutes.
- **A much larger solid.** A bracket of 60 cubes each way, with a hole at every other place, takes about 45 seconds.
- **More changes.** Each multiplies the time. Four can take 20 seconds at 30 cubes each way, 12 can take 40 seconds at 5 each way, and many more may never finish.

## More about the files
Solids, attempts and answers are UTF-8 text whose lines end with LF or CR LF, and in which `//` starts a comment. An attempt may have comments anywhere, and any indents. A solid or an answer has two limits, and is refused if it breaks either:
- A line that's only a comment can't stand between two rows that have no blank line between them. Only a blank line separates layers.
- Every row is indented exactly like the file's first row, with the same spaces and tabs. Use `.` for a gap. The indent of a comment or a blank line doesn't matter.

An empty attempt is a blank paper: it scores 0 and counts as a student. A file that's cut short after a whole line or layer can't be told from a whole one.

## What is proved
These hold for every solid and every drawing. src/edges.stet, src/shape.stet and src/sliding.stet define the words that they use.
- **A solid file or an answer** that's accepted has all its rows indented alike, and no comment's line between two rows of one layer.
- **The solid.** The cubes that were read keep their shape, and are moved to touch all six sides of their bounds. A solid that's accepted is in one piece.
- **The views** have a line exactly where the solid has an edge, so there's none between cubes that form one flat face. The line is solid if any edge there is visible, and otherwise dashed.
- **Whole lines.** The lines that a view's units are joined into cover exactly those units, in their styles. No two of one style overlap or meet end to end. The text for `lines` has one row for each line, and nothing else.
- **A student's drawing** depends only on what its lines cover, so a line counts the same whole or in parts, and in any order. A visible line overrides a hidden one there too.
- **Marking.** In the views that are marked, a unit of line is a mistake exactly if it differs from the correct drawing, and the corrections cover each such unit once and no other. The score is the units that are right, out of the correct drawing's and the extra ones. It's full exactly when there's no mistake.
- **With `--anywhere`,** moving whole views changes neither the score nor the mistakes. An attempt is correct exactly when each marked view is the right one, wherever it sits. A view that has exactly the right lines, in whatever styles, gets only a correction of style for each unit in the wrong one.
- **Sliding.** A view is slid to where most of its units lie on the correct lines, and among such places, to where most are in the right style. Its mistakes are exactly its differences from the correct drawing there. A view that's given or left out isn't slid.
- **A puzzle's answer** is correct exactly when it's in one piece and has the puzzle's three views, whether or not it's your solid. Its mistakes are those of an attempt with its lines.
- **A file's scores** for the three views add up to its total, and a given view adds nothing. An attempt's Hidden score is the correct drawing's dashed units that the student dashed, out of all of them in the marked views.
- **Common mistakes.** A mistake is common exactly when two or more marked files have it at the same unit. A line's count is the number of files that have that mistake, at every one of its units. Units are joined exactly when they run end to end with the same mistake in the very same files. Lines with the most files come first.
- **A second solid** has the same three views, is in one piece, and differs by at least one cube and no more than you allowed. That's also checked on every call.
- **The search misses nothing.** If any such solid exists, within the first one's bounds or not, then one is found, and none is nearer.
- **A puzzle** has a warning exactly when `ambiguity` finds a second solid within the same number of changes.

The proofs are about calls that finish, and say nothing of how long they take. The one about a solid file or an answer starts once each of its lines has been cut into an indent, a row and a comment. The others start once a file's text has been turned into cubes or lines. They all stop before anything is worded or drawn.

## What is only tested
- The files' text is turned into the right cubes and lines, and a good file is accepted.
- Each command passes on the right solid, views and limit, and has the right exit code. A puzzle's warning is printed.
- With `--anywhere`, the grids grow to show every correction.
- An answer of the wrong size is refused. An answer's cubes stay where they were put, and its scores are those of an attempt with its lines.
- Each row of `class` has the score and verdict that `mark` gives that file alone, and a refused file isn't counted. Both commands mark a file with the same function.
- The class's table and CSV are written as described, with the `./` before a name that needs it. Common mistakes that tie are in order, and the list stops at ten.
- Each mistake is named as the right kind, and each row of `lines` has the right wording.
- The sheets are right, as text and as SVG. Tests read the views, the layers, the score and the corrections back from what's printed.
- Three changes take under ten seconds on brackets and crossed plates with holes, of up to 30 cubes each way.
- The picture of the solid shows what rays to the eye would.

The definitions that the proofs use could be wrong too, so the views are also compared with a model in space, sliding with trying every place, and the search with brute force. That includes every ambiguous solid that fits in 3 by 2 by 3 cubes, and about 100 solids of 4 or 5 cubes each way, some of them up to five changes from a second solid.

To check all of this, run `stet prove --thorough` and then `stet test --thorough --scripts`. A module's tests are beside it in src/, and each command's are in src/command_tests/. The scripts in test/ run the built program.
