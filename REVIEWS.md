# Reviews

## 2027-01-07, at 9bc9dd4
No bug was found.

### What was tried
All of this was done with the built program.
- About 29,000 random parts of up to six bends, in both units, against a separate model of the flat length, the marks, crossings and every order. Five differed at first. Four were slivers that the model missed until it looked closer. The other is called a crossing at an overlap of 0.0006 mm, which NOTES.md allows.
- 6,000 parts at the ends of every range, with no panic. A coil of 400 touching half turns lists in under 3 s, and keys still answer with 2,000 bends.
- In a terminal: 120 runs of random keys, both typed in turn and sent all at once; odd numbers and fractions; calibrating twice and undoing it; Ctrl-C; and closing the terminal just after an edit.
- Files that are empty, cut short, doubled, misspelled, piped in or reached through a link; one that's emptied or removed while it's open; and two members saving one file.

### For the owner to decide
README.md or NOTES.md allows each of these, but they could cost a member a sheet or their work. The sheet is 1.5 mm and K is 0.44. In the first two, the die is 9 mm and the punch is 10 mm.

1. **An order can close a hem through other metal,** since the closing isn't checked. Take sections of 50, 80 and 50, bent 180° up with a radius of 1.5, and 180° up with a radius of 0. It's READY TO CUT at 179.86 mm, in the order 1, 2. But section 3 has to end up under section 1, so in step 2 it comes down on top of it. The order 2, 1 would work, and the same part entered from its other edge is given those steps. Should the closing be checked?
2. **A step can need the part to start inside the die,** since only the stroke's end is checked. Take sections of 20, 15 and 50, bent 135° down and 90° up, each with a radius of 1.5. It's READY TO CUT at 81.48 mm, in the order 1, 2. With the sheet laid flat for step 2, section 1 passes 15 mm straight below bend 2's centerline. That's within the opening, so it isn't the settled question of the die's shoulders. About 13% of 24,641 random ready parts, rich in hems and sharp bends, had metal under the centerline like this. Should the stroke's start be checked too?
3. **Left, pressed to mend a digit, sends the correction to another cell,** since moving on accepts a value. On the starting bracket, press Down, type `35`, and press Left, Backspace, `4` and Enter, meaning 45. Section 2 becomes 35, bend 1's radius becomes 4, and it's READY TO CUT at 81.32 mm. Should Left and Right stay within a number that's being typed?
4. **A file that's written by hand can be misread with no warning.** `{"unit": "inches", "sections": [24, 12], "bends": [{}]}` is READY TO CUT at 1.315 in, since a file's lengths are always millimeters. README.md doesn't say so. And a calibrated file whose `k_factor` is deleted lists "0.440 (calibrated)", though that's the default. Should README.md give the format, or should such files be refused?
5. **Quitting can lose a scratch part without a trace.** `q` doesn't ask first, and if a section has no room for its bends, the list has only the verdict and the reasons. So with section 2 of the starting bracket set to 2, none of the part's rows are printed. Should it ask, or print the rows?

## 2027-01-07, at 140935b
No bug was found. This review looked where the one above didn't.

### What was tried
All of this was done with the built program.
- About 47,000 random parts of 7 to 10 bends with a die, against a separate model of crossings, the order with its ties, and the bend and failure that a reason names. About 7,000 were ready and 10,000 had no order. One differed, at an overlap with the punch of under 0.001 mm, which NOTES.md allows.
- About 8,800 parts of 10 bends, altered step by step to slow the search, and rolled hems whose curves touch. The slowest took 0.1 s.
- In a terminal: clicks and the wheel, pastes, Home and End, Caps Lock, resizing in the middle of a number, sizes from 5 by 2 to 400 by 120, the calibration dialog over a failed save, and changing the thickness after calibrating and undoing that. Ctrl-Z lost no edit, whether the program was then resumed or killed, or its terminal was closed.
- Files with a byte order mark, repeated keys, nulls, quoted numbers or too many decimal places; long and accented names; a missing folder; a file's permissions after a save; and output to a pipe or a full disk.

### For the owner to decide
Nothing in SPEC.md, README.md or NOTES.md rules these out, but they could cost a member a sheet, their work or their time. The numbers go on from the list above. The sheet is 1.5 mm and K is 0.44.

6. **A click doesn't select the cell that's clicked,** so the next number goes to another. On the starting bracket, click bend 1's angle, type `45` and press Enter. Section 1 becomes 45, the angle stays 90°, and it's READY TO CUT at 72.39 mm. A click picks only the row, and while a number is being typed it doesn't do that. So type `35`, click section 2's length, type `40` and press Enter, and section 1 becomes 3540. The prompt does name the cell, and README.md doesn't mention the mouse. Should a click work as the arrows do?
7. **A key that isn't known is dropped in silence, and the digits after it are taken.** On the starting bracket with Caps Lock on, `D`, `12` and Enter, meant for the die, make section 1 12 mm. It's READY TO CUT at 39.39 mm. And `,8` in the radius, meaning 0.8, gives 8 and is READY TO CUT at 74.60 mm. Should such a key bring a warning?
8. **A slip is saved at once, and can't be undone after quitting.** Open a file with sections of 50, 30 and 40, type `exit` and Enter, and then press `q`. The `x` has removed section 1 and its bend, and the `i` has switched to inches. Opened again, the file has two sections, and there's "nothing to undo". Should the part as it was opened be kept somewhere?
9. **A list can be out of date with no warning,** since an open file isn't watched. Open the 50 by 30 bracket, have someone else save it with section 1 at 80, and press `q` without editing. The list says READY TO CUT at 77.39 mm, and the exit code is 0. That's 30 mm short for the part in the file. Should quitting say that the file has changed?
10. **With no die, a flange that's all curve passes the tooling.** Take sections of 10 and 50, bent 90° with a radius of 8.5, where the shortest section is 10 mm. It's READY TO CUT at 54.39 mm, though section 1's straight is 0.00. The screen says "brake not checked", but the printed list doesn't. Should the list say so too?
11. **An order can set up for closing twice where once would do,** which is the open question in NOTES.md. With a 9 mm die and a 10 mm punch, take sections of 20, 80, 80 and 100, with a hem down, 90° up with a radius of 1.5, and a hem up. The hems have a radius of 0. The order is 1, 2, 3: a hem, the wall and the other hem, as the ticket complained of. By the model, 2, 1, 3 works too, and closes both hems together, but with the wall standing. Which is wanted?
