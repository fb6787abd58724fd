# Reviews

**Since these reviews,** bugs 1 to 4 of the second look have been mended, and so have bugs 1 and 2 of
the first. Each has tests. The owner settled all the rest as the program stands, and README.md gives
them as limits.

## 2027-01-07, a second look: T-junctions, patches and the host
Five more bugs were found, all through meshmend.hpp. Each gives a wrong result that's watertight and
has **no problem reported**. None is in what's proved, and the code is as the review below found it.

**Tried,** with a caller that isn't committed:
- Boxes and turned parts whose faces are each divided their own way, alone, as hinges and as thin
  walls, with welding distances on both sides of the gap.
- Long slits, round holes, concave bases and scattered losses, with each patch's area compared with
  what was lost, and a separate search for triangles that a patch crosses.
- Beads and pillars in hollows, hollows that touch, and 3,000 heaps of overlapping boxes, each
  loose, shuffled, numbered by place and inside out. All came back as the same solid.
- The host: 3,500 calls under memory limits from 1 byte up, eight threads at once, a 128 KB stack and
  denormals flushed to zero. Each call gave the usual result, or threw `out_of_memory` at its limit.
- Size: 2 million triangles, sound or damaged, took 4 to 10 s. A ring of 50 million, the most that's
  allowed, took 152 s and 10 GB.

In bugs 1 and 2, a box faces outward, and each of its sides has its own vertices. "+x 1×5" means that
the side of greatest x is cut into 1 by 5 equal rectangles, along its two axes in the order x, y, z.
Each rectangle is two triangles, and a side that isn't named is one rectangle. So the only damage is
T-junctions, with no width. All three models come back right with the default welding distance.

### Bug 1. A hinge is welded shut, and one half is turned inside out
**Input,** with a welding distance of 0.5:
- The box (0,0,0)–(10,10,10), with -x 1×3, +x 1×5, -y 5×4, -z 4×1 and +z 4×1.
- The box (10.4,0,0)–(20.4,10,10), with -x 1×2.

**Right:** two shells, and a volume of 2000. A hinge is never welded across its gap (SPEC.md, rule 3).
README.md allows a weld that's wider than the gap if the cracks are under a fifth of it and the holes
are few. This one has no open cracks and no holes.

**Got:** one shell, with a volume of **3.33**. The halves are joined, 74 triangles are flipped, and
the first box is inside out. It's the same if vertices at one place share a number.

With each side cut at random, up to 6×6, 41 of 40,000 such hinges were over 40% out in volume with no
problem. With a gap of 0.2 and up to 10×10, 30 of 2,000 were joined, 4 of them with no problem.

### Bug 2. A single box with T-junctions comes back doubled, or with much of it gone
**Input,** with a welding distance of 0.5. Each is a model by itself.
- The box (0,0,0)–(10,10,10), with -x 6×5, +x 6×5, -y 6×6, +y 6×6, -z 5×1 and +z 1×5.
- The plate (0,0,0)–(10,10,0.4), with +x 1×3, +y 4×4, -z 3×1 and +z 3×1.

**Right:** one shell each, with volumes of 1000 and 40. Nothing is missing, and nothing has to move.

**Got:** the box is two shells that fill nearly the same space, with a volume of **1969**. It has no
gap or thin wall for the weld to be too wide for. The plate's volume is **22.2**, or 24.4 with the
other diagonals. Both go wrong as shuffled loose triangles too. Cut at random, about 1 box in 10,000
and 1 plate in 300 did so. A hollow that's 0.2 thick also lost 44% of its space in this way.

### Bug 3. A thin slit is patched into a deep cut, or a shelf
**Input,** with the default options: a rod of 200 sides, made by turning the line (radius, z) = (0,0),
(10,0), (10,10), (10,10.1), (10,20), (0,20) about the z axis. Take away the half of the band between
z = 10 and 10.1 that has y > 0.

**Right:** the strip comes back, with an area of 3.14, as it does with 48 sides. That takes no new
vertex, so README.md's warning that a patch is flat doesn't explain the result.

**Got:** one patch with an area of **248**. It leaves a cut like a saw's, which reaches in to a radius
of 4.6. With 96 sides its area is 52.

Take a cup of 200 sides, with radii of 10 and 9. The same slit on its inside becomes a shelf that
reaches in to a radius of 4.3. On its outside it's left open, as `blocked`. With 48 sides both are right.

### Bug 4. A flat patch spills out of its hole, and across a slot
**Input,** with the default options: a fork with no base. Its outline at z = 0 is (0,0), (20,0),
(20,20), (10.5,20), (10.5,5), (9.5,5), (9.5,20), (0,20). Its top, at z = 2, is that outline with each
side moved in by 0.5, so its walls slope.

**Right:** a patch of just the outline, with an area of 385, as it gets if the walls are upright.

**Got:** a patch with an area of 415. It covers the slot twice, facing down and facing up, so a web of
no thickness joins the two prongs. Put the free tongue (9.7,5.2,0)–(10.3,30,2) in the slot, and the
base is left open as `blocked`, though the right patch is clear of it. The base of a pyramid that's 5
high, on a five-pointed star with radii of 10 and 7, spills too: 270 for 206.

### Bug 5. A patch passes through its own part
**Input,** with the default options: a pipe of 48 sides, with radii of 3 and 6 and z from 0 to 10.
Both walls have a ring of vertices at each whole z, and one vertex of each ring is on the +x side of
the axis. Take away each triangle that has a corner within 5.5 of (3,0,1).

**Right:** a patch that cuts nothing, or a hole that's reported. NOTES.md says that a hole is left
open if its patch would cut a surface that its rim doesn't, and this rim cuts nothing.

**Got:** the patch crosses what's left of the bore, in 12 pairs of triangles. It's shallow, and little
volume is affected. Of 235 such bites that gave no problem, 58 did it, and 2 with 24 sides.

### For the owner to decide
1. **A wider weld makes curved seams worse.** Take a hollow ball, with radii of 10 and 8, whose four
   half shells have unlike numbers of sides, from 32 to 131. Of 200, 32 leak at the default distance,
   149 at 0.05 and 199 at 0.2. A solid ball is nearly always capped into two at 0.2. All are reported.
   Should a crack right round a part be welded, if the caller's distance covers it?
2. **A cup that has lost its whole inside is filled,** with no problem: 50,185 for 11,568. The input
   can't show that, but README.md's list of unreported wrong repairs names only pipes.
3. **A thin part that has lost one flat face stays open,** as an `open_sheet`. That happens to a plate
   of 100 by 100 by 1, and a coin that's 40 across and 0.5 thick. A plate that's 2 thick is patched.
4. **A hole in the outside of a thin hollow ball stays open,** as `blocked`, since a flat patch would
   cut the hollow. With a radius of 20 and a wall of 0.4, a hole that's 10 across is enough.
5. **A thread with a 64 KB stack can't repair even a small model.** It gets the error `internal`.
   README.md says to use a worker thread, but not how much stack that needs.

## 2027-01-07, after specks were added
Three bugs were found, all through meshmend.hpp. None is in what's proved.

**Tried,** with a caller that isn't committed:
- 21 shapes of known volume, numbered or loose, turned, rounded, cracked, flipped, with T-junctions,
  copies or slivers, and with triangles or whole faces lost. Also voxel models, bricks that touch,
  and isosurfaces of whole-number data.
- Debris beside, on and inside those shapes, singly and in clouds, with and without bridges.
- 44,000 mangled models at scales from 1e-310 to 1e36, with any options. None threw or took over
  3 s, no cut triangle's corner moved too far, and the bridges never changed the rims.
- Up to 200,000 triangles, with 1,600 bridges or 15,000 hollows. The slowest took about 2 s. Four
  models of 40,000 triangles each fitted in 1 KB a triangle. A million triangles weren't tried.

Below, a box is given by two opposite corners, has 12 triangles and faces outward. The block is
(0,0,0)–(10,10,10). Each part has its own vertices, and the welding distance is the default.

### Bug 1. Sweeping fills a sealed hollow, with no problem reported
**Input,** with a speck size of 1:
- A cup of 8,000 triangles: the line (radius, z) = (0,0), (20,0), (20,40), (18,40), (18,2), (0,2),
  turned about the z axis in 1,000 steps.
- 3,000 crumbs that float in it: (0,0,0)–(0.6,0.6,0.6), moved by (i-5, j-5, k+5), for i and j from
  0 to 9 and k from 0 to 29.
- The box (50,0,0)–(60,10,10) with the hollow (55,5,5)–(55.5,5.5,5.5). This part is wholly inside
  out, so the box faces inward and its hollow outward.

Turn all of it by 45° about the x axis.

**Right:** the crumbs' 36,000 triangles go, and the box keeps its hollow, for a volume of 999.875.
That's what happens with 1,000 crumbs (k to 9). A sealed hollow stays hollow (SPEC.md, rule 2), and
if there's no time to place it, README.md says that it stays and `sweeping_gave_up` is reported.

**Got:** 36,012 triangles are dropped as specks, and the box is solid, with a volume of 1000. The
result is watertight and has **no problems**, in 0.3 s.

It also happens with no debris. Take a can of 1,500 sides, whose outside has radius 10 and z from 0
to 20, and whose hollow has radius 9 and z from 1 to 19. Bury the crumb (0,0,0.2)–(0.5,0.5,0.7) in
its floor. README.md says that it stays, as a hollow, and with 1,000 sides it does. With 1,500 it's
dropped as a speck, and there's no `sweeping_gave_up`.

### Bug 2. Specks are left in a cloud of debris, and the result leaks
**Input,** with a speck size of 1: the block, then the 343 stray triangles (20,0,0), (20.9,0,0),
(20,0.9,0), moved by (i, j, k) for each from 0 to 6, then the crumb (23.2,3.2,3.3)–(23.7,3.7,3.8),
inside out. Nothing touches anything else.

**Right:** just the block, watertight and with no problem, since each of the others is a loose piece
that's below the size (the ticket, rule 18). That's the result if the crumb faces outward.

**Got:** 25 triangles. The crumb stays, and so does the stray at (22,6,2). The result isn't
watertight, and has a rim and the problem `open_sheet`. There's no `sweeping_gave_up`.

Random clouds do it too. Of 8,000 specks in a cube of side 20, a quarter of them inside-out crumbs
and the rest strays, 44 crumbs and 44 strays were left.

### Bug 3. A watertight model with slivers comes back leaking
**Input,** with the default options. It's the block with three slivers of no area along one edge, as
are left where T-junctions were closed. Vertices 8 and 9 are at one place.
```
vertices   (0,0,0) (10,0,0) (0,10,0) (10,10,0) (0,0,10) (10,0,10) (0,10,10) (10,10,10)
           (0,10,5) (0,10,5) (0,10,2.5)
triangles  (0,4,6) (6,8,0) (1,3,7) (1,7,5) (0,1,5) (0,5,4) (2,6,7) (2,7,3) (0,2,3)
           (0,3,1) (4,5,7) (4,7,6) (8,2,0) (6,9,8) (2,10,9) (6,2,9) (10,8,9) (2,8,10)
```
**Right:** a watertight block with a volume of 1000. Every edge of the input already joins exactly
two faces that agree, so a repair mustn't open it (rule 7). With vertex 9 at z = 5.000001, it comes
back unchanged.

**Got:** two triangles are dropped as collapsed, and the result isn't watertight. The problems are
`open_sheet`, a `tangled` hole and four of `crowded_edge`. It's rare: about 1 in 300 blocks with
three or four such slivers, drawn at random.

### For the owner to decide
These follow the ticket or are admitted somewhere, but could hurt a user.

With no problem reported:
1. **A patch can fill an inside corner.** Raise the outline (0,0), (30,0), (30,2), (2,2), (2,30),
   (0,30) by 20, and take away its two inner walls. The bracket comes back as a wedge, with a volume
   of 10,160 for 2,320. README.md only warns that a patch can cut something off.
2. **Specks are judged without the bridges.** A crumb in a pipe that has lost its bore is still
   floating there once the bore is bridged. A small hollow in a bar's lost stretch is swept away,
   though the bridge would enclose it.
3. **A stray that's bent is closed into a part.** Two folded triangles of about 0.5 stay as a bubble
   if they're inside the block, and as a blob if they touch it.
4. **The wrong repairs that README.md lists are real.** A core that fills a hollow was dropped
   (19,000 for 27,000), a pipe with no bore was plugged, one with no outside came back as its bore,
   and two leaves that had lost their facing walls were joined across 0.2, by a weld of 0.5.
5. **Watertight goes by vertex numbers.** Two cubes that share an edge are watertight, but have four
   faces on that edge once vertices at one place are merged, as a reader of STL does.

With a problem reported:

6. **Placing shells gives up within a tenth of a second on ordinary turned parts.** Put the block,
   inside out, at x = 30 beside the can of bug 1, without its crumb. The block stays inside out. By
   itself, the can is filled if its hollow faces outward. Both get `unsure_if_hollow`, and both are
   right with 1,000 sides. Should a model of 12,000 triangles be allowed more time?
7. **Sweeping deletes a model whose cracks are wider than the welding distance.** The ticket's fourth
   case, cracked by 0.05, loses 4,653 of its 4,800 triangles as specks. What's left leaks.
8. **An inside-out crumb can stay if it floats near a wall that leaks,** with `unsure_if_hollow`.
   That happened at 48 of 570 places round a hollow ball that has a blocked hole.
9. **Damaged parts that touch often come out wrong,** as README.md says: about half of 200 stacks of
   eight loose cubes with one triangle in twenty flipped. So do doubled models that are cracked, and
   a pin and its knuckle that have lost the end and the bore.
