# Reviews

## 2027-01-07, at 9bc9dd4
No bug was found.

### What was tried
All of this was done with the built program.
- About 29,000 random parts of up to six bends, in both units, against a separate model of the flat length, the marks, crossings and every order. Five differed at first. Four were slivers that the model missed until it looked closer. The other is called a crossing at an overlap of 0.0006 mm, which NOTES.md allows.
- 6,000 parts at the ends of every range, with no panic. A coil of 400 touching half turns lists in under 3 s, and keys still answer with 2,000 bends.
- In a terminal: 120 runs of random keys, both typed in turn and sent all at once; odd numbers and fractions; calibrating twice and undoing it; Ctrl-C; and closing the terminal just after an edit.
- Files that are empty, cut short, doubled, misspelled, piped in or reached through a link; one that's emptied or removed while it's open; and two members saving one file.

### For the owner to decide
README.md or NOTES.md allows each of these, but they could cost a member a sheet or their work. The sheet is 1.5 mm and K is 0.44. In the first two, the die is 9 mm and the punch is 10 mm.

1. **An order can close a hem through other metal,** since the closing isn't checked. Take sections of 50, 80 and 50, bent 180° up with a radius of 1.5, and 180° up with a radius of 0. It's READY TO CUT at 179.86 mm, in the order 1, 2. But section 3 has to end up under section 1, so in step 2 it comes down on top of it. The order 2, 1 would work, and the same part entered from its other edge is given those steps. Should the closing be checked?
2. **A step can need the part to start inside the die,** since only the stroke's end is checked. Take sections of 20, 15 and 50, bent 135° down and 90° up, each with a radius of 1.5. It's READY TO CUT at 81.48 mm, in the order 1, 2. With the sheet laid flat for step 2, section 1 passes 15 mm straight below bend 2's centerline. That's within the opening, so it isn't the settled question of the die's shoulders. About 13% of 24,641 random ready parts, rich in hems and sharp bends, had metal under the centerline like this. Should the stroke's start be checked too?
3. **Left, pressed to mend a digit, sends the correction to another cell,** since moving on accepts a value. On the starting bracket, press Down, type `35`, and press Left, Backspace, `4` and Enter, meaning 45. Section 2 becomes 35, bend 1's radius becomes 4, and it's READY TO CUT at 81.32 mm. Should Left and Right stay within a number that's being typed?
4. **A file that's written by hand can be misread with no warning.** `{"unit": "inches", "sections": [24, 12], "bends": [{}]}` is READY TO CUT at 1.315 in, since a file's lengths are always millimeters. README.md doesn't say so. And a calibrated file whose `k_factor` is deleted lists "0.440 (calibrated)", though that's the default. Should README.md give the format, or should such files be refused?
5. **Quitting can lose a scratch part without a trace.** `q` doesn't ask first, and if a section has no room for its bends, the list has only the verdict and the reasons. So with section 2 of the starting bracket set to 2, none of the part's rows are printed. Should it ask, or print the rows?
