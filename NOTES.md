# Notes

## Rules that must always hold
1. Every edge of the solid is in each view that sees it from the side, and no line is drawn between cubes that form one flat face.
2. An edge that I can see is solid, even if a hidden one lies behind it. A line is dashed only if all of its edges are hidden.
3. My line counts the same whether I draw it whole or in parts, once or twice, in any order and from either end.
4. I get full marks exactly when my lines are the right ones, and every correction is a real mistake of mine.
5. A second solid is really a different solid, in one piece, and has exactly the same three views.
6. If I'm told that no second solid is within some number of changes, there is none.
7. My solid file, or my answer to a puzzle, is refused if a comment's line stands between two rows of one layer, or if its rows aren't all indented alike. No other comment or indent changes the solid.
8. For the same solid and number of changes, `puzzle` warns me exactly when `ambiguity` finds a second solid.
9. My answer to a puzzle is correct exactly when it's in one piece and has the puzzle's three views, whether or not it's the teacher's solid.
10. My row in the class's table has the score and verdict that `mark` gives my file alone, whatever the other files hold, and my views' scores add up to my total.
11. A common mistake's count is exactly the number of marked files that have that mistake, at every unit of its line.
12. With `--anywhere`, moving a whole view to another place on the grid changes neither my score nor my corrections, and my attempt is correct exactly when each marked view is the right one, wherever it sits.
13. With `--anywhere`, if my view has exactly the right lines, in whatever styles and wherever it sits, I get only a correction of style for each unit in the wrong one.

## Other rules
### Solids and sheets
- A solid may have overhangs and sealed hollows.
- Empty rows, columns and layers around a solid are dropped, so its lowest cubes are always in layer 1. A puzzle's sheet has the size that's left.
- Where two cubes meet only along an edge, that edge is drawn.
- A student's grid is square, and two units larger than the solid's longest side, so that it doesn't show a view's proportions.
- A sheet needn't fit a page. Text may be over 80 columns wide, and an SVG sheet is one page that's scaled to fit, however small that prints.

### Attempts
- An attempt is refused, and not marked, if a line is slanted, has no length, or has a point that isn't one of the grid's, such as `0.5,0`. Its words can be in capitals.
- A view that an attempt leaves out is marked as all missing, unless it was given.
- With `--anywhere`, the point that a view is marked from may be off the grid, such as `-1,0` if the view's left part is missing.

### Puzzles and second solids
- A second solid is any other set of cubes in the same position, even if it's the first one turned or mirrored. Only one is shown, even if several are equally near.
- A puzzle that has a second answer is still printed, and its sheet is the same whatever `--changes` is. If that's more than three, the warning has `--changes N` with that number, to pass to `ambiguity`.
- The refusal of an answer of the wrong size gives the puzzle's size, even if just one row or layer is wrong, or the file is empty.
- An answer in several pieces is `in pieces` whether or not its lines are right. One with no cubes is `not yet`.

### Classes
- A file that's named twice has two rows, and counts as two students.
- Common mistakes of one view and count are in this order: missing visible, missing hidden, should be solid, should be dashed, extra. Then horizontals go from the bottom up, and verticals from left to right.
- The class's table lines up by width on a terminal. It shows a control character in a file's name, such as a line break, as U+FFFD, and leaves out invisible direction marks.
- `-` or an empty argument in place of a FILE is a mistake in the command line, so `class` marks nothing.
