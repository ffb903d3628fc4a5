# Notes

## Open questions about the spec
- **Where does an outside length end on a bend of more than 90°?** Up to 90° it ends at the corner where the outside faces would meet. Past 90° that corner runs off to infinity, so the length ends at the far side of the curve, where calipers would touch it. A drawing that's dimensioned to the corner has to be converted first.
- **What makes a section too short for the tooling?** Here it's one number for the shop, which is compared with each section's outside length. Die shapes, and whether the part hits the machine as it's folded, aren't modeled.
- **Does metal that only touches count as crossing?** Here it doesn't, so that a closed hem or a closed tube can be cut. Metal that overlaps by more than 0.001 mm does, with its thickness and curves counted.

## Rules that must always hold
1. The length I'm told to cut is the straight portions plus the bend allowances. Only what's shown to me is rounded.
2. Each bend has exactly one centerline, and every one is measured from the same edge.
3. A profile that crosses itself is never marked ready to cut.
4. A section that's too short for the tooling, or for its own bends, is always flagged, and the part isn't marked ready.
5. After I calibrate, the table gives my test bend the length that I really cut for it.
6. The numbers and the verdict that I see are for the part as it is now, and a value that's refused changes nothing.
