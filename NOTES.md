# Notes

## Open questions about the spec
- **Is a closed shell inside a solid always a hollow?** If it faces outward, it could be a hollow
  that was turned inside out, or a solid part that was buried on purpose. The spec protects hollows,
  so it's made a hollow, and its flipped triangles are in the report.
- **When is a gap a crack?** Two open ends that match edge for edge, with no wall left between them,
  look the same whether they're a snapped bar or a hinge that lost both of its facing walls. They're
  welded if they're within the welding distance, which by default is finer than a printer can leave
  open.

## Rules that must always hold
1. A mesh is called watertight only if every edge joins exactly two faces that agree about which
   side is out.
2. A sealed hollow stays hollow.
3. The halves of a hinge are never joined across their gap, by a weld or by a patch.
4. No input crashes or hangs the application.
5. Every change is in the report, and a mesh that isn't watertight comes with a reason.
6. No corner of the model moves farther than the welding distance.
7. A sound model comes back exactly as it was.
