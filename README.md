# threeview

Draws the front, top and side views of a solid made of cubes. SPEC.md has the brief.
