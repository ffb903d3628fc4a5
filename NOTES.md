# Notes

## Open questions about the spec
None.

## Rules that must always hold
1. The length I'm told to cut is the straight portions plus the bend allowances. Only what's shown to me is rounded.
2. Each bend has exactly one centerline, and every one is measured from the same edge.
3. A profile that crosses itself is never marked ready to cut.
4. A section that's too short for the tooling, or for its own bends, is always flagged, and the part isn't marked ready.
5. After I calibrate, the table gives my test bend the length that I really cut for it.
6. A test bend of under 45° never changes my K-factor or its label.
7. The numbers and the verdict that I see are for the part as it is now.
8. A number that I type goes whole into the cell that I chose, or is refused and changes nothing.
9. If a part with a bend over 90° can be folded, its table and its list both say where lengths end.
10. With a die set, a ready part's order has every bend exactly once, and none of its steps fails. So none starts inside the die, or closes a bend through other metal.
11. I'm told that no order works only when none does.
12. The brake never changes a flat length or a centerline.
13. The table's screen and the list give the same order.

## Other rules
These add to what SPEC.md and README.md say.

### Numbers
- A length is at most 100 m, a sheet is at least 0.01 mm thick, and a punch at least 1 mm. An angle is over 0° and at most 180°, and a K-factor is from 0 to 1. With no die, there's no limit on the number of bends.
- What's typed is kept exactly or refused: lengths to a millionth of a millimeter, and angles to a thousandth of a degree. So `1/64` of an inch is accepted, and `1/3` isn't.
- Lengths are worked out to a trillionth of a millimeter, and shown to 0.01 mm or 0.001 in, with ties going up. The least length that a message asks for is rounded up.

### The verdict
- A section is long enough for the tooling if its outside length is at least the shortest section, even if it's all curve, with a die or without.
- A part with no bends isn't held to the tooling or the brake.
- If a section has no room for its bends, there's no flat length, no marks and no search for a crossing. A part that's held back for another reason still gets its numbers, under DO NOT CUT.
- Metal that only touches doesn't cross, so a closed hem or a closed tube can be cut. Metal that overlaps by more than 0.001 mm does, with its thickness and curves counted.
- Only the first crossing along the part is reported.

### Calibration
- A part can be ready without a test bend. Its K-factor is then labeled "assumed", as it is again once it's typed over or the thickness changes.
- A test bend is refused if it's under 45°, if a leg has no room for it, or if it gives a K-factor outside 0 to 1. The first of those reasons that applies is the one given. The brake plays no part in it.
- The dialog always suggests 90°. It suggests the radius of the part's first bend that's at most 170°, or the thickness if there's none. Another angle or radius can be typed, a hem's included.
- The dialog says where the legs end while its own angle is over 90°.

### The screen and the list
- Every screen has the verdict and the flat length, and says when a save fails.
- Only a part with a bend over 90° is told where lengths end. If it can't be folded, the table's screen still says so, and the list doesn't.
- A figure to take off is for the length on each side of its bend. It's advice alone, and changes no length, mark or verdict, so it's still there once the lengths are corrected.
- With a die set, the list gives the die and the punch even under DO NOT CUT. Only a ready part has steps, or an order on the table's screen.
- The marked face is the top of section 1 in the sketch.
- The sketch labels the reference edge and the first ten flagged sections even where it's crowded, as close by as there's room. Other numbers may be left out. All flagged metal is red.

### Keys and clicks
- Left never accepts a value that's being typed, whatever key is held with it. With Ctrl or Alt it goes back a word, and with Shift it does nothing.
- A click elsewhere in a row keeps the selected column. The wheel, Page Up and Page Down do nothing while a value is being typed.
- On the table, a paste or a character that's pressed with Ctrl or Alt begins no value.
- A new row copies the selected one.
- Ctrl-C saves the part, but doesn't print the marking list.

### Saving
- A file that isn't a valid part is left alone, and so is one that someone else changed after it was opened. Saving carries on if the file comes to hold just what's on my screen, or what I last opened or saved.
- If the last save fails, the part is printed as JSON in place of the marking list, and the exit code is 1.

### The brake
- The bends that don't fit the die are flagged, even in a part that can't be folded. They share one reason, which comes last and gives the least opening that fits all.
- A step makes one bend, with the marked face up for an up bend and down for a down bend. Earlier steps' bends are folded, and the rest lie flat, each as long as its allowance.
- At a step's start its bend lies flat, and the die fills all that's below the sheet, out to half the opening on each side of the centerline. Metal that overlaps the die then, or at the stroke's end, hits the die.
- At the stroke's end the bend is a V, rounded by its radius, whose sides rise equally and are carried on without end. The punch fills all that's above its inside face, out to half the punch's thickness. The die fills all that's below its outside face, out to half the opening.
- A step fails for the first of these: it can't span the die, it hits the punch, it hits the die, or it folds the part into itself. For the first three, a bend of over 135° counts as 135°, with the same radius and straights.
- A step folds the part into itself if the part crosses itself once the step is finished or, for a bend that's closed, at any angle from 135° to its own, with the same radius and straights.
- To span the die, the flat metal on each side, up to the blank's edge or a folded bend, has to be at least (opening/2 − (R+T) × sin(angle/2)) / cos(angle/2). Metal may touch the punch and the die as it may touch itself, but that 0.001 mm isn't taken off the span.
- If no order works, the reason names and flags the lowest bend that's left after the longest run of steps that works, with its failure as the next step. Runs of one length go by lowest bends alone.
