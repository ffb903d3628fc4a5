# Notes

## Open questions about the spec
None.

## Rules that must always hold
1. The length I'm told to cut is the straight portions plus the bend allowances. Only what's shown to me is rounded.
2. Each bend has exactly one centerline, and every one is measured from the same edge.
3. A profile that crosses itself is never marked ready to cut.
4. A section that's too short for the tooling, or for its own bends, is always flagged, and the part isn't marked ready.
5. After I calibrate, the table gives my test bend the length that I really cut for it.
6. The numbers and the verdict that I see are for the part as it is now, and a value that's refused changes nothing.
7. If a part with a bend over 90° can be folded, its table and its list both say where lengths end.
8. A test bend of under 45° never changes my K-factor or its label.
9. With a die set, a ready part's order has every bend exactly once, and none of its steps fails.
10. I'm told that no order works only when none does.
11. The brake never changes a flat length or a centerline.
12. The table's screen and the list give the same order.
13. No step of a ready part starts inside the die, or closes a bend through other metal.
14. A number that I type goes whole into the cell that I chose, or is refused.

## Other rules
- A length is at most 100 m, and a sheet is at least 0.01 mm thick. An angle is over 0° and at most 180°, and a K-factor is from 0 to 1. With no die, there's no limit on the number of bends.
- What's typed is kept exactly or refused: lengths to a millionth of a millimeter, and angles to a thousandth of a degree. So `1/64` of an inch is accepted, and `1/3` isn't.
- Lengths are worked out to a trillionth of a millimeter, and shown to 0.01 mm or 0.001 in, with ties going up. The least length that a message asks for is rounded up.
- Up to 90°, an outside length ends at the corner where the outside faces would meet. Beside a bend of over 90°, it ends at the far side of the curve. The table's screen says so while the part has such a bend, and so does the list, unless the part can't be folded. The calibration dialog says so while its own angle is over 90°.
- For each bend of over 90° and at most 170°, the list gives how much to take off the length on each side if the drawing goes to the corner. It's advice alone, and changes no length, mark or verdict, so it's still there once the lengths are corrected.
- The shortest section is compared with a section's outside length, even if that's all curve, with a die or without. With no die, READY TO CUT doesn't promise that the brake can hold or clear the part.
- A section that's exactly as long as the tooling needs is accepted. A part with no bends isn't held to the tooling.
- If a section has no room for its bends, there's no flat length, no marks and no search for a crossing. A part that's held back for another reason still gets its numbers, under DO NOT CUT.
- Metal that only touches doesn't cross, so a closed hem or a closed tube can be cut. Metal that overlaps by more than 0.001 mm does, with its thickness and curves counted.
- Only the first crossing along the part is reported.
- A part can be ready without a test bend. Its K-factor is then labeled "assumed", as it is again once it's typed over or the thickness changes.
- A test bend is refused if it's under 45°, if a leg has no room for it, or if it gives a K-factor outside 0 to 1. The first of those reasons that applies is the one given.
- The calibration dialog always suggests 90°. It suggests the radius of the part's first bend that's at most 170°, or the thickness if there's none. Another angle or radius can be typed, a hem's included.
- One test bend counts for every angle and radius in that sheet. A saved part keeps its K-factor and its label, whatever test they came from.
- Up folds toward the marked face, which is the top of section 1 in the sketch.
- The sketch labels the reference edge and the first ten flagged sections even where it's crowded, as close by as there's room. Other numbers may be left out. All flagged metal is red.
- Left never accepts a value that's being typed, whatever key is held with it. With Ctrl or Alt it goes back a word, and with Shift it does nothing.
- A click elsewhere in a row keeps the selected column. The wheel, Page Up and Page Down do nothing while a value is being typed.
- On the table, a paste or a character that's pressed with Ctrl or Alt begins no value.
- A new row copies the selected one. The material, the tooling, the brake and the unit belong to the part, and are saved with it.
- A file's lengths are in millimeters, whatever its unit. A setting or a bend's field that it leaves out takes the starting bracket's value.
- A file that isn't a valid part is left alone, and so is one that someone else changed after it was opened. Saving carries on if the file comes to hold just what's on my screen, or what I last opened or saved.
- An open file isn't watched. I see and print the part that's on my own screen, and learn of someone else's change only when a save is refused.
- Every screen has the verdict and the flat length, and says when a save fails. If the last save does, the part is printed as JSON in place of the marking list, and the exit code is 1.
- Ctrl-C saves the part, but doesn't print the marking list.

### The brake
- A die of 0 is no die, and a punch is at least 1 mm thick. New parts and older files have no die and a 10 mm punch. With no die, the table's screen says "brake not checked". Test bends and parts without bends ignore the brake.
- A bend fits a die of at least 6T and 2(R+T). Those that don't are flagged, even in a part that can't be folded. They share one reason, which comes last and gives the least opening that fits all.
- A step makes one bend, with the marked face up for an up bend and down for a down bend. Earlier steps' bends are folded, and the rest lie flat, each as long as its allowance.
- At a step's start its bend lies flat, and the die fills all that's below the sheet, out to half the opening on each side of the centerline. Metal that overlaps the die then, or at the stroke's end, hits the die.
- At the stroke's end the bend is a V, rounded by its radius, whose sides rise equally and are carried on without end. The punch fills all that's above its inside face, out to half the punch's thickness. The die fills all that's below its outside face, out to half the opening. It has no shoulders, since its body differs from brake to brake.
- A step fails for the first of these: it can't span the die, it hits the punch, it hits the die, or it folds the part into itself. For the first three, a bend of over 135° counts as 135°, with the same radius and straights.
- A step folds the part into itself if the part crosses itself once the step is finished or, for a bend that's closed, at any angle from 135° to its own, with the same radius and straights.
- To span the die, the flat metal on each side, up to the blank's edge or a folded bend, has to be at least (opening/2 − (R+T) × sin(angle/2)) / cos(angle/2). Metal may touch the punch and the die as it may touch itself, but that 0.001 mm isn't taken off the span.
- An order is sought only for a part that's otherwise ready, and such a part is DO NOT CUT if it has a die and over 10 bends.
- A bend of over 135° has to be closed, and it waits once for each bend of at most 135° that's made before it. Of the orders that work, the one with the fewest waits in all is chosen, so the bends to be closed all come first whenever they can. If they can't, the fewest waits still win, even if that means setting up for closing twice. After that it's the one that turns the sheet over least often, over the whole order, and then the one with the lowest first bend, second bend and so on.
- If no order works, the reason names and flags the lowest bend that's left after the longest run of steps that works, with its failure as the next step. Runs of one length go by lowest bends alone.
- With a die set, the list gives the die and the punch after its marks, even under DO NOT CUT. Only a ready part has steps, or an order on the table's screen.
