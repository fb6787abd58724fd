# Reviews

## 2027-01-07, after specks were added
Three bugs were found, all through meshmend.hpp. None is in what's proved.

**Tried,** with a caller that isn't committed:
- 21 shapes of known volume, numbered or loose, turned, rounded, cracked, flipped, with T-junctions,
  copies or slivers, and with triangles or whole faces lost. Also voxel models, bricks that touch,
  and isosurfaces of whole-number data.
- Debris beside, on and inside those shapes, singly and in clouds, with and without bridges.
- 44,000 mangled models at scales from 1e-310 to 1e36, with any options. None threw or took over
  3 s, no cut triangle's corner moved too far, and the bridges never changed the rims.
- Up to 200,000 triangles, with 1,600 bridges or 15,000 hollows. The slowest took about 2 s. Four
  models of 40,000 triangles each fitted in 1 KB a triangle. A million triangles weren't tried.

Below, a box is given by two opposite corners, has 12 triangles and faces outward. The block is
(0,0,0)–(10,10,10). Each part has its own vertices, and the welding distance is the default.

### Bug 1. Sweeping fills a sealed hollow, with no problem reported
**Input,** with a speck size of 1:
- A cup of 8,000 triangles: the line (radius, z) = (0,0), (20,0), (20,40), (18,40), (18,2), (0,2),
  turned about the z axis in 1,000 steps.
- 3,000 crumbs that float in it: (0,0,0)–(0.6,0.6,0.6), moved by (i-5, j-5, k+5), for i and j from
  0 to 9 and k from 0 to 29.
- The box (50,0,0)–(60,10,10) with the hollow (55,5,5)–(55.5,5.5,5.5). This part is wholly inside
  out, so the box faces inward and its hollow outward.

Turn all of it by 45° about the x axis.

**Right:** the crumbs' 36,000 triangles go, and the box keeps its hollow, for a volume of 999.875.
That's what happens with 1,000 crumbs (k to 9). A sealed hollow stays hollow (SPEC.md, rule 2), and
if there's no time to place it, README.md says that it stays and `sweeping_gave_up` is reported.

**Got:** 36,012 triangles are dropped as specks, and the box is solid, with a volume of 1000. The
result is watertight and has **no problems**, in 0.3 s.

It also happens with no debris. Take a can of 1,500 sides, whose outside has radius 10 and z from 0
to 20, and whose hollow has radius 9 and z from 1 to 19. Bury the crumb (0,0,0.2)–(0.5,0.5,0.7) in
its floor. README.md says that it stays, as a hollow, and with 1,000 sides it does. With 1,500 it's
dropped as a speck, and there's no `sweeping_gave_up`.

### Bug 2. Specks are left in a cloud of debris, and the result leaks
**Input,** with a speck size of 1: the block, then the 343 stray triangles (20,0,0), (20.9,0,0),
(20,0.9,0), moved by (i, j, k) for each from 0 to 6, then the crumb (23.2,3.2,3.3)–(23.7,3.7,3.8),
inside out. Nothing touches anything else.

**Right:** just the block, watertight and with no problem, since each of the others is a loose piece
that's below the size (the ticket, rule 18). That's the result if the crumb faces outward.

**Got:** 25 triangles. The crumb stays, and so does the stray at (22,6,2). The result isn't
watertight, and has a rim and the problem `open_sheet`. There's no `sweeping_gave_up`.

Random clouds do it too. Of 8,000 specks in a cube of side 20, a quarter of them inside-out crumbs
and the rest strays, 44 crumbs and 44 strays were left.

### Bug 3. A watertight model with slivers comes back leaking
**Input,** with the default options. It's the block with three slivers of no area along one edge, as
are left where T-junctions were closed. Vertices 8 and 9 are at one place.
```
vertices   (0,0,0) (10,0,0) (0,10,0) (10,10,0) (0,0,10) (10,0,10) (0,10,10) (10,10,10)
           (0,10,5) (0,10,5) (0,10,2.5)
triangles  (0,4,6) (6,8,0) (1,3,7) (1,7,5) (0,1,5) (0,5,4) (2,6,7) (2,7,3) (0,2,3)
           (0,3,1) (4,5,7) (4,7,6) (8,2,0) (6,9,8) (2,10,9) (6,2,9) (10,8,9) (2,8,10)
```
**Right:** a watertight block with a volume of 1000. Every edge of the input already joins exactly
two faces that agree, so a repair mustn't open it (rule 7). With vertex 9 at z = 5.000001, it comes
back unchanged.

**Got:** two triangles are dropped as collapsed, and the result isn't watertight. The problems are
`open_sheet`, a `tangled` hole and four of `crowded_edge`. It's rare: about 1 in 300 blocks with
three or four such slivers, drawn at random.

### For the owner to decide
These follow the ticket or are admitted somewhere, but could hurt a user.

With no problem reported:
1. **A patch can fill an inside corner.** Raise the outline (0,0), (30,0), (30,2), (2,2), (2,30),
   (0,30) by 20, and take away its two inner walls. The bracket comes back as a wedge, with a volume
   of 10,160 for 2,320. README.md only warns that a patch can cut something off.
2. **Specks are judged without the bridges.** A crumb in a pipe that has lost its bore is still
   floating there once the bore is bridged. A small hollow in a bar's lost stretch is swept away,
   though the bridge would enclose it.
3. **A stray that's bent is closed into a part.** Two folded triangles of about 0.5 stay as a bubble
   if they're inside the block, and as a blob if they touch it.
4. **The wrong repairs that README.md lists are real.** A core that fills a hollow was dropped
   (19,000 for 27,000), a pipe with no bore was plugged, one with no outside came back as its bore,
   and two leaves that had lost their facing walls were joined across 0.2, by a weld of 0.5.
5. **Watertight goes by vertex numbers.** Two cubes that share an edge are watertight, but have four
   faces on that edge once vertices at one place are merged, as a reader of STL does.

With a problem reported:

6. **Placing shells gives up within a tenth of a second on ordinary turned parts.** Put the block,
   inside out, at x = 30 beside the can of bug 1, without its crumb. The block stays inside out. By
   itself, the can is filled if its hollow faces outward. Both get `unsure_if_hollow`, and both are
   right with 1,000 sides. Should a model of 12,000 triangles be allowed more time?
7. **Sweeping deletes a model whose cracks are wider than the welding distance.** The ticket's fourth
   case, cracked by 0.05, loses 4,653 of its 4,800 triangles as specks. What's left leaks.
8. **An inside-out crumb can stay if it floats near a wall that leaks,** with `unsure_if_hollow`.
   That happened at 48 of 570 places round a hollow ball that has a blocked hole.
9. **Damaged parts that touch often come out wrong,** as README.md says: about half of 200 stacks of
   eight loose cubes with one triangle in twenty flipped. So do doubled models that are cracked, and
   a pin and its knuckle that have lost the end and the bore.
