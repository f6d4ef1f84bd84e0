# Notes

## Open questions
- **What counts as a solid?** SPEC.md doesn't say. Here it's one piece, whose cubes are joined face to face. It may have overhangs and sealed hollows. Loose cubes are refused as input, and are never offered as a second solid.
- **Which side, and which layout?** The side view is from the right. The layout is third-angle unless first-angle is asked for.
- **How many cubes are "a few"?** Three, unless the teacher asks `ambiguity` for another number. `puzzle` always uses three, so it gives no warning of a second answer that's four changes away. It could take `--changes` too.
- **Should a long search give up?** It runs until it's done, which for a large `--changes` may be never. It could stop after a set time, and say how far it got.
- **Does a correct view count if it's drawn in the wrong place?** No. Each view has its left and bottom edges on the grid's 0 lines, and the worksheet says so.
- **May a line be cut between two grid points?** No. `0,0 0.5,0 1,0` is refused, though SPEC.md says that parts count as the whole. Accepting it would need a rule for scoring a unit that's only partly drawn.
- **Does a sheet have to fit a page?** Not here. A text worksheet is over 80 columns wide once a side is 7 cubes long. An SVG sheet is one page that's scaled to fit, so a long list of corrections prints small. Both could be split into pages.

## Rules that must always hold
1. Every edge of the solid is in each view that sees it from the side, and no line is drawn between cubes that form one flat face.
2. An edge that I can see is solid, even if a hidden one lies behind it. A line is dashed only if all of its edges are hidden.
3. My line counts the same whether I draw it whole or in parts, in any order and from either end.
4. I get full marks exactly when my lines are the right ones, and every correction is a real mistake of mine.
5. A second solid is really a different solid, in one piece, and has exactly the same three views.
6. If I'm told that no second solid is within some number of changes, there is none.
7. My solid file is refused if a comment's line stands between two rows of one layer, or if its rows aren't all indented alike. No other comment or indent changes the solid.

## Other rules
- Empty rows, columns and layers around a solid are dropped, so its lowest cubes are always in layer 1.
- Where two cubes meet only along an edge, that edge is drawn.
- A student's grid is square, and two units larger than the solid's longest side, so that it doesn't show a view's proportions.
- An attempt is refused, and not marked, if a line is slanted, has no length, or has an end that isn't a point of that grid. Its words can be in capitals.
- If a student draws a line both solid and dashed, it counts as solid. Drawing a line twice changes nothing.
- The score is the units of line that are right, out of the correct drawing's units plus the student's extra ones. A unit in the wrong style earns nothing.
- A view that an attempt leaves out is marked as all missing, unless it was given. Lines in a given view are ignored.
- A second solid is any other set of cubes in the same position, even if it's the first one turned or mirrored. Only one is shown, even if several are equally near.
- A puzzle that has a second answer is still printed.
