# Notes

## Open questions about the spec
None.

## Rules that must always hold
1. A mesh is called watertight only if every edge joins exactly two faces that agree about which
   side is out.
2. A sealed hollow stays hollow, however many parts make up the wall around it, and even where
   that wall passes through itself.
3. The halves of a hinge are never joined across their gap, by a weld or by a patch, within the
   limits that README.md gives. Only a bridge that was asked for may join them, or open a hollow.
4. No input crashes or hangs the application.
5. Every change is in the report, each one there was made, and a mesh that isn't watertight comes
   with a reason.
6. No corner of the model moves farther than the welding distance.
7. A sound model comes back exactly as it was, but for its specks. A buried part that touches
   nothing is made a hollow, and reported. README.md gives the limit for slivers of no area.
8. Undamaged parts come back as the same solid, however they touch and in whatever order their
   triangles come, unless that whole solid is a speck.
9. Damaged parts that are held together by their own vertex numbers keep their own walls, within the
   limits that README.md gives.
10. The twins are right, and every number in the result is safe to index by.
11. A repair says so if it guesses at the walls of parts that touch, turns a shell relative to the
    solid around it or to the outer rim of its patch, lays one patch close over another, or lays one
    over the flush end of a part that its rim is clear of. If it gives up looking, it says that. A
    bridge is no guess.
12. Those warnings change nothing else in the result, and a model with no changes gets none of them.
13. A flat patch never covers a bore, a mouth or a hinge's gap whose rim is within it, and never
    lies on faces that are there.
14. Each bridge that's asked for is either built between just its two rims, or reported and changes
    nothing else.
15. The same model, welding distance and speck size give the same rims in the same order, whatever
    the bridges.
16. A speck size of 0 sweeps nothing away, and changes nothing else.
17. Every triangle that's swept away is reported, and none of them is from a piece that reaches the
    speck size. The pieces are those that the repair would give with no bridges.
18. A speck has no patch, rim or problem in the result.
19. A model whose only damage is T-junctions comes back as the same solid, with its hinges free, at
    the default welding distance or any wider one. README.md gives the limits for slivers and for
    parts that touch.
20. The patch of a hole whose rims are flat covers what they enclose just once, and nothing else.
21. Sweeping never fills a hollow in a solid that stays.

## Other rules
- The welds, splits and cuts of a speck or a scrap aren't reported, so all of its own vertices are
  dropped. A speck's triangles that were already dropped, as duplicates or scraps, keep that reason.
  No triangle that's dropped is reported as cut.
- A small shell that's sealed in a solid stays whichever way it faces, even if it touches another. If
  there's no time to find what's around it, or welding gave up, it stays with `sweeping_gave_up`.
- A piece is measured after welding. The rest is patched as if the specks weren't there. But a small
  post goes too, if a speck was in the way of the flat patch that would have joined it.
- A small part isn't loose if 32-bit rounding or the model's own cracks could have made its gap, up
  to a tenth of its diagonal.
- Parts touch if they share only a stretch of an edge, but only if the edges are creases or rims.
- Touching parts of different sizes that have both sides of every face get guessed walls, though
  nothing was missing.
- Only open edges are welded, so a closed part is never joined to anything.
- A core that exactly fills a hollow with the very same triangles is dropped as duplicates, if they're
  loose or share the hollow's vertices. One that's split differently, or is several parts, is kept.
- A part that has lost about a quarter of its surface is welded to the parts that it touches.
- Guessed walls are reported once for each mended shell that touches, and not for its sound
  neighbors. Cutting a T-junction or dropping a scrap counts as mending, but dropping a copy doesn't.
- They're left out only if the whole model is closed by its own numbers, or is merely inside out.
- Cracked parts touch if they're within three times as far as welding moved their corners there. So
  a near copy of a triangle touches its part, and so may slivers that are no wider than their cracks.
- Holes in two numbered parts aren't welded if a wall is left between them, or if they have three
  edges or fewer in common and much of their rims is unmatched.
- A cut triangle's pieces are flipped together, so no weld may crowd an edge at their corners.
- Open edges that lie right along each other and leave nothing over are cut at each other's
  vertices, however close together those are. They may be apart by 32-bit rounding, or under a wider
  weld by a quarter of the default distance. Any other vertex within twice the weld of an edge's end
  cuts nothing.
- A welded vertex takes the place of one of the caller's. Nothing is averaged or smoothed.
- An edge isn't welded across more than a quarter of its length, whatever the welding distance is.
- Slivers that are no wider than the cracks between them may be left unmended, and reported.
- Closed parts that touch keep their walls, and each gets its own copies of the vertices. Parts that
  also overlap may be joined.
- A set of touching parts that's wholly inside out is told apart as if it weren't.
- Kept vertices and triangles stay in order, and new ones come after them. A cut triangle's pieces
  take its place.
- A patch adds no vertices, so it's flat across a hole in a curved surface.
- A long, narrow hole is closed across its width, unless it goes right round and so has two rims.
- A flat hole is left open if an edge of the model lies across it, and every patch would spill out.
  A flat rim that crosses itself has no one inside, and gets the patch of least area.
- A hole is left open if its patch would cut a surface that its rim doesn't already cut. README.md
  gives the limit for a large bite.
- A slit that's left where a triangle was cut for nothing is patched, whatever it lies against.
- Rims are in one plane if a slab of twice the welding distance holds them, and the inner one comes
  within that distance of the outer one's plane. So no flat patch crosses a wider gap.
- Two rims touch if they're within the welding distance, or a thousandth of the outer one's size if
  that's less. They also do if they're farther out of one plane than they are apart within it.
- If each rim inside another touches it, they're patched one by one or left open as a ring.
- Of rims that lie on each other, such as a bore's and a tight pin's, a flat patch takes the one in
  its outer rim's shell, or else one that it needn't turn.
- A hole in a part's flat face isn't an inner rim of a larger hole that it lies in. Each part gets
  its own patch.
- A bore's rim isn't an outer rim if the face that was lost around it isn't flat, so it isn't patched
  to a flush pin. But a countersunk one looks like a pocket that has lost its floor, and is.
- A flat hole stays open if its inner rims cross or meet each other, or another rim reaches into it.
  That goes for a sheet's outline too, so an open part that stands on a sheet stays open.
- Flat patches are laid before the others, and a patch that would cut one is the one that's refused.
- No patch is laid over a rim that a bridge or a flat patch has closed.
- A sheet that's joined to other shells is a sheet only if they make one together.
- If it takes too long to find which rims are inside which, they're all patched one by one, or left
  open as rings.
- A bridge between convex rims is the band that bends least. Between unlike concave ones it joins
  the vertices that are nearest, as if the rims had one middle and size. It may lie against a surface.
- A bridge that would give an edge a third face, as between a plain tube's ends, is `tangled`.
- The bridges share one allowance of steps, and none may take more than half of what's left. So many
  costly ones, even if they're refused, can leave later ones `too_complex`.
- A crack right round a part that's wider than the default welding distance is taken for a gap, even
  within the caller's distance. Both sides are capped, and reported if they're a pair.
- Two holes that face each other are capped, unless they're bridged. So a long pipe that has lost
  its whole bore is plugged with no warning, and one that has lost its outside comes back as its bore.
- Whether two patches are a pair is measured along the way that the smaller one faces on the whole.
  Its width is that of the narrowest strip that holds it, as it's seen from there.
- A nearly flat open sheet is kept and reported. It's dropped only if each of its vertices is at one
  of a solid's, within the welding distance.
- If holes cut a model into pieces that touch only at vertices, each piece is closed by itself.
- A shell that has a leaking wall around it keeps its facing relative to that wall, and is reported.
- A shell whose tip just pokes out of a larger one is a solid, but may be reported as unsure.
- A hollow that pokes out of its solid is filled, however little it pokes out, and is reported.
- A shell that's mostly inside several solids is reported if it's turned relative to those that hold
  most of that. A face that only lies against a solid isn't inside it.
- A shell that's flush with the outside of one larger part counts as buried. One that takes several
  parts to cover has to be covered on both sides.
- If only some of those parts are inside out, a shell that faces inward is left so, and one that
  faces outward is turned if at least half of the parts that were sampled are.
- A loose shell in a hollow that runs through several parts is a solid. Where two of those parts
  overlap it could also be a bubble, so there it keeps its facing relative to them, and is reported.
- A gap between parts doesn't uncover a shell if 32-bit rounding or the model's own cracks could
  have made it.
- Each stage gives up after a number of steps in proportion to the triangles, and says so. The same
  model always gets the same repair.
