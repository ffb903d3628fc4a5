# Notes

## Open questions about the spec
- **Where does an outside length end on a bend of more than 90°?** Up to 90° it ends at the corner where the outside faces would meet. Past 90° that corner runs off to infinity, so the length ends at the far side of the curve, where calipers would touch it. A drawing that's dimensioned to the corner has to be converted first, and the screen doesn't say so. Typed as drawn, a 135° bend with a 1.5 mm radius in 1.5 mm sheet is cut 8.49 mm too long.
- **What makes a section too short for the tooling?** Here it's one number for the shop, which is compared with each section's outside length. Die shapes, and whether the part hits the machine as it's folded, aren't modeled. So a leg that's all curve, with no straight for the brake to hold, can be ready. The alternative is to compare the straight.
- **Does metal that only touches count as crossing?** Here it doesn't, so that a closed hem or a closed tube can be cut. Metal that overlaps by more than 0.001 mm does, with its thickness and curves counted.
- **How far can a test bend be trusted?** Here any that gives a K-factor from 0 to 1 counts as calibrated, for every angle and radius in that sheet. But on a 10° test bend in 1.5 mm sheet, measuring 0.05 mm off moves K by 0.19. The alternative is to refuse slight bends, or to ask for a test at each radius.
- **Should a member be told when someone else changes the file that they have open?** Here they find out only when they try to save. Until then they see, and can print, the part as they opened it. The alternative is to watch the file.

## Rules that must always hold
1. The length I'm told to cut is the straight portions plus the bend allowances. Only what's shown to me is rounded.
2. Each bend has exactly one centerline, and every one is measured from the same edge.
3. A profile that crosses itself is never marked ready to cut.
4. A section that's too short for the tooling, or for its own bends, is always flagged, and the part isn't marked ready.
5. After I calibrate, the table gives my test bend the length that I really cut for it.
6. The numbers and the verdict that I see are for the part as it is now, and a value that's refused changes nothing.

## Other rules
- A length is at most 100 m, and a sheet is at least 0.01 mm thick. An angle is over 0° and at most 180°, and a K-factor is from 0 to 1. There's no limit on the number of bends.
- What's typed is kept exactly or refused: lengths to a millionth of a millimeter, and angles to a thousandth of a degree. So `1/64` of an inch is accepted, and `1/3` isn't.
- Lengths are worked out to a trillionth of a millimeter, and shown to 0.01 mm or 0.001 in, with ties going up. The least length that a message asks for is rounded up.
- A section that's exactly as long as the tooling needs is accepted. A part with no bends isn't held to the tooling.
- If a section has no room for its bends, there's no flat length, no marks and no search for a crossing. A part that's held back for another reason still gets its numbers, under DO NOT CUT.
- Only the first crossing along the part is reported.
- A part can be ready without a test bend. Its K-factor is then labeled "assumed", as it is again once it's typed over or the thickness changes.
- A test bend is refused if it gives a K-factor outside 0 to 1.
- Up folds toward the marked face, which is the top of section 1 in the sketch.
- The sketch labels the reference edge and the first ten flagged sections even where it's crowded, as close by as there's room. Other numbers may be left out. All flagged metal is red.
- A new row copies the selected one. The material, the tooling and the unit belong to the part, and are saved with it.
- A file's lengths are in millimeters, whatever its unit. A setting or a bend's field that it leaves out takes the starting bracket's value.
- A file that isn't a valid part is left alone, and so is one that someone else changed after it was opened. Saving carries on if the file comes to hold just what's on my screen, or what I last opened or saved.
- Every screen has the verdict and the flat length, and says when a save fails. If the last save does, the part is printed as JSON in place of the marking list, and the exit code is 1.
- Ctrl-C saves the part, but doesn't print the marking list.
