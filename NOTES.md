# Notes

## Open questions about the spec
None.

## Rules that must always hold
README.md explains the words that these use, and gives the limits that they mention.

1. A mesh is called watertight only if every edge joins exactly two faces that agree about which
   side is out.
2. A sealed hollow stays hollow, however many parts make up the wall around it, and even where that
   wall passes through itself. Sweeping takes a hollow only together with the solid around it.
3. The halves of a hinge are never joined across their gap, by a weld or by a patch, within the
   limits. Only a bridge that was asked for may join them, or open a hollow.
4. No input crashes or hangs the application.
5. Every change is in the report, each one there was made, and a mesh that isn't watertight comes
   with a reason.
6. No corner of the model moves farther than the welding distance.
7. A sound model comes back exactly as it was, but for its specks, and within the limit for slivers
   of no area. A buried part that touches nothing is made a hollow, and reported.
8. Undamaged parts come back as the same solid, however they touch and in whatever order their
   triangles come, unless that whole solid is a speck.
9. A model whose only damage is T-junctions comes back as the same solid, with its hinges free, at
   the default welding distance or any wider one, within the limits for slivers and for parts that
   touch.
10. Damaged parts that are held together by their own vertex numbers keep their own walls, within
    the limits.
11. The twins are right, and every number in the result is safe to index by.
12. A repair says so if it guesses at the walls of parts that touch, turns a shell relative to the
    solid around it or to the outer rim of its patch, lays one patch close over another, or lays one
    over the flush end of a part that its rim is clear of. If it gives up looking, it says that. A
    bridge is no guess, and a model with no changes gets none of these warnings.
13. The patch of a hole whose rims are flat covers what they enclose just once, and nothing else. One
    that lies between several rims never covers a bore, a mouth or a hinge's gap whose rim is within
    it, and never lies on faces that are there.
14. Each bridge that's asked for is either built between just its two rims, or reported and changes
    nothing else. The same model, welding distance and speck size give the same rims in the same
    order, whatever the bridges.
15. Nothing is swept away from a piece that reaches the speck size, so a size of 0 sweeps nothing.
    The pieces are those that the repair would give with no bridges. Each triangle of a speck is
    reported, and the speck has no patch, rim or problem in the result.

## Other rules

### The result
- The same model always gets the same repair. Each stage gives up after a number of steps in
  proportion to the triangles, and says so.
- Kept vertices and triangles stay in order, and new ones come after them. A cut triangle's pieces
  take its place.
- The welds, splits and cuts of a speck or a scrap aren't reported, so all of its own vertices are
  dropped. No triangle that's dropped is reported as cut.

### Welding
- Only open edges are welded, so a closed part is never joined to anything.
- A welded vertex takes the place of one of the caller's. Nothing is averaged or smoothed.
- An edge isn't welded across more than a quarter of its length, whatever the welding distance is.
- Open edges that lie right along each other and leave nothing over are cut at each other's
  vertices, however close together those are. They may be apart by 32-bit rounding, or under a wider
  weld by a quarter of the default distance. Any other vertex within twice the weld of an edge's end
  cuts nothing.
- A cut triangle's pieces are flipped together, so no weld may crowd an edge at their corners.

### Parts that touch
- A wall belongs to the part behind it, and each part that closes by that rule is kept whole. What's
  left is mended as one surface, in which walls at the same place count once.
- Rule 8 is for closed parts that face outward and touch at exactly the same coordinates. They may be
  split into triangles in any way, and be loose or numbered by part, by place or in patches. A space
  that they seal stays empty.
- A part that's given twice or with both sides of every face comes back once, if its triangles are
  loose or the two share their vertices. A model that has both sides throughout comes back once
  however it's numbered.
- Closed parts that touch keep their walls, and each gets its own copies of the vertices. Parts that
  also overlap may be joined.
- A set of touching parts that's wholly inside out is told apart as if it weren't.
- A core that exactly fills a hollow is kept if it's split into triangles differently, or is several
  parts.
- Holes in two numbered parts aren't welded if a wall is left between them, or if they have three
  edges or fewer in common and much of their rims is unmatched.
- Guessed walls are reported once for each mended shell that touches, and not for its sound
  neighbors. Cutting a T-junction or dropping a scrap counts as mending, but dropping a copy doesn't.
  They're left out only if the whole model is closed by its own numbers, or is merely inside out.
- For that warning, cracked parts touch if they're within three times as far as welding moved their
  corners there. So a near copy of a triangle touches its part, and so may slivers that are no wider
  than their cracks. Parts also touch if they share only a stretch of a crease or a rim.

### Specks
- A piece may be open or closed, and is measured after welding. The rest is patched as if the specks
  weren't there. A small post that a flat patch joins to its face stays, unless a speck was in the way
  of that patch.
- Small parts that touch or overlap are one piece, but a small sheet goes whatever it touches.
- A small part isn't loose if 32-bit rounding or the model's own cracks could have made its gap, up
  to a tenth of its diagonal.
- A small shell that's sealed in a solid stays whichever way it faces, even if it touches another.
  That includes a buried crumb, which is made a hollow.
- If welding gave up, every small shell stays, with `sweeping_gave_up`.
- A speck's triangles that were already dropped, as duplicates or scraps, keep that reason.

### Open sheets
- An open sheet's rims are listed too, with nothing that closed them.
- A nearly flat open sheet is dropped as a scrap only if each of its vertices is at one of a solid's,
  within the welding distance.
- A sheet that's joined to other shells is a sheet only if they make one together.

### Holes with one rim
- A long, narrow hole is closed across its width, however finely the wall is divided and however far
  it runs, unless it goes right round and so has two rims.
- A flat hole is left open if an edge of the model lies across it, and every patch would spill out.
  A flat rim that crosses itself has no one inside, and gets the patch of least area.
- A hole is left open if its patch would cut a surface that its rim doesn't already cut, within the
  limit for a large bite. But a slit that's left where a triangle was cut for nothing is patched,
  whatever it lies against.
- No patch is laid over a rim that a bridge or a flat patch has closed.
- If holes cut a model into pieces that touch only at vertices, each piece is closed by itself.
- Whether two patches are a pair is measured along the way that the smaller one faces on the whole.
  Its width is that of the narrowest strip that holds it, as it's seen from there.

### Flat holes with several rims
- Where rims lie in one plane, one patch goes between the outer rim and those directly inside it, and
  makes their shells one. A rim inside one of those starts a new patch, so a pin stays free in its
  knuckle.
- Such patches are laid before the others, and a patch that would cut one is the one that's refused.
- Rims are in one plane if a slab of twice the welding distance holds them, and the inner one comes
  within that distance of the outer one's plane. So no flat patch crosses a wider gap.
- Two rims touch if they're within the welding distance, or a thousandth of the outer one's size if
  that's less. They also do if they're farther out of one plane than they are apart within it.
- The rims are patched one by one, or left open as a ring, if each rim inside another touches it, or
  if it takes too long to find which are inside which.
- Of rims that lie on each other, such as a bore's and a tight pin's, a flat patch takes the one in
  its outer rim's shell, or else one that it needn't turn.
- A hole in a part's flat face isn't an inner rim of a larger hole that it lies in. Each part gets
  its own patch.
- A bore's rim isn't an outer rim if the face that was lost around it isn't flat, so it isn't patched
  to a flush pin. But a countersunk one looks like a pocket that has lost its floor, and is.
- All of a flat hole's rims stay open, and are reported, if its patch would cut a surface, lie on one
  or cover another rim, or if its inner rims cross or meet. That goes for a sheet's outline too, so an
  open part that stands on a sheet stays open.

### Bridges
- Bridges are tried in order, before any patch. Each has a triangle for each edge of its rims, and no
  new vertices. Between rims that match edge for edge, it's the wall that was lost.
- A bridge that would give an edge a third face, as between a plain tube's ends, is `tangled`.
- A bridge between convex rims is the band that bends least. Between unlike concave ones it joins
  the vertices that are nearest, as if the rims had one middle and size. It may lie against a surface.
- The bridges share one allowance of steps, and none may take more than half of what's left. So many
  costly ones, even if they're refused, can leave later ones `too_complex`.

### Solids and hollows
- A closed shell that's inside a solid and touches nothing is a hollow, whichever way it faces. It's
  reported if that turns it relative to the solid.
- A closed shell that touches others is buried if they cover it between them, however many and however
  small they are. It keeps its facing relative to them, and is reported. One that's partly out in the
  open is a solid.
- A shell that has a leaking wall around it keeps its facing relative to that wall, and is reported.
- A hollow that pokes out of its solid is filled, however little it pokes out, and is reported. A
  solid whose tip just pokes out of a larger one stays a solid, but may be reported as unsure.
- A shell that's mostly inside several solids is reported if it's turned relative to those that hold
  most of that. A face that only lies against a solid isn't inside it.
- A shell that's flush with the outside of one larger part counts as buried. One that takes several
  parts to cover has to be covered on both sides.
- If only some of those parts are inside out, a shell that faces inward is left so, and one that
  faces outward is turned if at least half of the parts that were sampled are.
- A gap between parts doesn't uncover a shell if 32-bit rounding or the model's own cracks could
  have made it.
- A loose shell in a hollow that runs through several parts is a solid. Where two of those parts
  overlap it could also be a bubble, so there it keeps its facing relative to them, and is reported.
