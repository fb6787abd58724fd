# Notes

## Open questions about the spec
- **Do parts touch if they share only a stretch of an edge?** They're taken to, since a small block
  on the corner of a large one goes wrong as two cubes do. A stretch counts only if the edges are
  creases or rims, since searching along smooth ones would slow every repair.
- **Are touching parts undamaged if they have both sides of every face?** Where they differ in size,
  the repair often drops a wall as a duplicate and patches the hole, and now and then gets the wrong
  volume. That's reported as guessed walls, though nothing was missing.

## Rules that must always hold
1. A mesh is called watertight only if every edge joins exactly two faces that agree about which
   side is out.
2. A sealed hollow stays hollow, however many parts make up the wall around it, and even where
   that wall passes through itself.
3. The halves of a hinge are never joined across their gap, by a weld or by a patch, within the
   limits that README.md gives.
4. No input crashes or hangs the application.
5. Every change is in the report, and a mesh that isn't watertight comes with a reason.
6. No corner of the model moves farther than the welding distance.
7. A sound model comes back exactly as it was. But a buried part that touches nothing is made a
   hollow, and reported.
8. Undamaged parts come back as the same solid, however they touch and in whatever order their
   triangles come.
9. Damaged parts that are held together by their own vertex numbers keep their own walls, within the
   limits that README.md gives.
10. The twins are right, and every number in the result is safe to index by.
11. A repair says so if it guesses at the walls of parts that touch, turns a shell relative to the
    solid around it, or lays one patch close over another. If it gives up looking, it says that.
12. Those warnings change nothing else in the result, and a model with no changes gets none of them.

## Other rules
- Only open edges are welded, so a closed part is never joined to anything.
- A core that exactly fills a hollow with the very same triangles is dropped as duplicates, if they're
  loose or share the hollow's vertices. One that's split differently, or is several parts, is kept.
- A part that has lost about a quarter of its surface is welded to the parts that it touches.
- Guessed walls are reported once for each mended shell that touches, and not for its sound
  neighbors. Cutting a T-junction or dropping a scrap counts as mending, but dropping a copy doesn't.
- They're left out only if the whole model is closed by its own numbers, or is merely inside out.
- Cracked parts touch if they're within three times as far as welding moved their corners there. So
  a near copy of a triangle touches its part, and so may slivers that are no wider than their cracks.
- Holes in two numbered parts aren't welded if a wall is left between them, or if they have three
  edges or fewer in common and much of their rims is unmatched.
- A cut triangle's pieces are flipped together, so no weld may crowd an edge at their corners.
- A welded vertex takes the place of one of the caller's. Nothing is averaged or smoothed.
- An edge isn't welded across more than a quarter of its length, whatever the welding distance is.
- Slivers that are no wider than the cracks between them may be left unmended, and reported.
- Closed parts that touch keep their walls, and each gets its own copies of the vertices. Parts that
  also overlap may be joined.
- A set of touching parts that's wholly inside out is told apart as if it weren't.
- Kept vertices and triangles stay in order, and new ones come after them. A cut triangle's pieces
  take its place.
- A patch adds no vertices, so it's flat across a hole in a curved surface.
- A hole is left open if its patch would cut a surface that its rim doesn't already cut.
- A missing flat ring, such as the end of a pipe, is reported and not patched. But a post that it
  cuts loose from a face may be closed as a part of its own.
- A crack right round a part that's wider than the default welding distance is taken for a gap, even
  within the caller's distance. Both sides are capped, and reported if they're a pair.
- Two holes that face each other are capped. So a long pipe that has lost its whole bore is plugged
  with no warning, and one that has lost its whole outside comes back as its bore.
- Whether two patches are a pair is measured along the way that the smaller one faces on the whole.
  Its width is that of the narrowest strip that holds it, as it's seen from there.
- A nearly flat open sheet is kept and reported. It's dropped only if each of its vertices is at one
  of a solid's, within the welding distance.
- If holes cut a model into pieces that touch only at vertices, each piece is closed by itself.
- A shell that has a leaking wall around it keeps its facing relative to that wall, and is reported.
- A shell whose tip just pokes out of a larger one is a solid, but may be reported as unsure.
- A hollow that pokes out of its solid is filled, however little it pokes out, and is reported.
- A shell that's mostly inside several solids is reported if it's turned relative to those that hold
  most of that. A face that only lies against a solid isn't inside it.
- A shell that's flush with the outside of one larger part counts as buried. One that takes several
  parts to cover has to be covered on both sides.
- If only some of those parts are inside out, a shell that faces inward is left so, and one that
  faces outward is turned if at least half of the parts that were sampled are.
- A loose shell in a hollow that runs through several parts is a solid. Where two of those parts
  overlap it could also be a bubble, so there it keeps its facing relative to them, and is reported.
- A gap between parts doesn't uncover a shell if 32-bit rounding or the model's own cracks could
  have made it.
- Each stage gives up after a number of steps in proportion to the triangles, and says so. The same
  model always gets the same repair.
