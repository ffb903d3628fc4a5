# Sheet metal bend table

A full-screen terminal program for folded sheet metal parts. Enter each section's outside length and each bend's angle and inside radius. It gives the flat length to cut, the centerlines to mark and a side view, and says whether the part is ready to cut. Give it your press brake's die, and it finds an order for the bends too.

## Running it

    stet build                      # writes tmp/main
    tmp/main                        # a scratch part, which isn't saved
    tmp/main bracket.json           # opens or starts a part, and saves it as it changes
    tmp/main --list bracket.json    # only prints its marking list

Quitting with `q` prints the marking list too. `--list` exits with 3 if the part isn't ready to cut. The side view needs a font with Braille, and the screen is laid out for 80 columns or more.

| Key | What it does |
|-|-|
| Arrows, Tab | Move between cells. A row is a section and the bend after it. |
| A number | Replaces the cell, as `12.5` or `1 3/16`. Enter or moving on accepts it, and Esc cancels. |
| Left, Home | While a cell or a setting is being typed, move back within it. From then on Right stays within it too. |
| A click | Selects a length, an angle or a radius, or elsewhere in a row, that row. Like Up and Down, it first accepts what's being typed, and a value that's refused stays open and stops the move. |
| `a`, `x` | Add a row, or remove one |
| `f` | Flip the row's bend between up and down |
| `t`, `k`, `s` | Set the thickness, the K-factor, or the shortest section that the tooling can bend |
| `d`, `p` | Set the die's opening, where 0 is no die, or the punch's thickness |
| `c` | Calibrate the K-factor from a test bend of at least 45° |
| `m` | Show the marking list |
| `i` | Switch between millimeters and inches |
| `u` | Undo |
| `q` | Quit |

A capital does what its small letter does. On the table, any other character but a space begins a value as a digit does, so a slip such as `,8` is refused whole.

It starts with a 50 by 30 bracket in 1.5 mm sheet, which is cut at 77.39 mm. Say that a strip 77.2 mm long folds into just that bracket in your material. Press `c`, enter `77.2`, `50` and `30`, and press Enter past the angle and the radius. The K-factor becomes 0.358, and the flat length 77.20 mm.

## The arithmetic
An angle is how far the metal turns from flat, so 90° is square and 180° is a hem. With inside radius R and thickness T:

- A bend's **allowance** is its angle in radians × (R + K × T).
- Its **setback** is (R + T) × tan(angle / 2) up to 90°, and R + T past that, where an outside length ends at the far side of the curve.
- A **straight** is a section's outside length less the setbacks at its ends.
- A **centerline** is halfway through a bend's allowance, measured from the edge that the sketch calls `ref`.

Many drawings give a length to the corner where the outside faces would meet. Beside a bend of over 90°, take (R + T) × (tan(angle / 2) − 1) off such a length before you enter it. The marking list gives that figure for each bend of over 90° and at most 170°. Past that, the corner is too far off.

## The press brake
A part starts with no die, and the screen says "brake not checked". A die has to open to at least 6T, and 2(R + T) for each bend. Once a part with a die is otherwise ready, the program looks for an order in which every bend can be laid on the die, spans it, clears the punch and the die, and doesn't fold the part into itself, even as it's closed. Of the orders that work, it chooses by these, in turn:

1. Bends of over 135°, such as hems, have to be closed, and come before the others. If they can't all come first, it goes by the fewest waits in all, where each has one wait for every bend of at most 135° that's made before it. That may mean setting up for closing twice.
2. The sheet is turned over least often, over the whole order.
3. The first bend is the lowest, then the second, and so on.

The order is beside the verdict, and the marking list has its steps:

    Die: 9 mm
    Punch: 10 mm
    Step 1: bend 1, marked face up. Bend to 135°, then close.
    Step 2: bend 2, marked face up.

If no order works, the part is DO NOT CUT, and the reason names a bend that can't be made. NOTES.md has the exact rules.

## Limits
- One test bend counts for every angle and radius in that sheet, though real metal's K-factor varies with them.
- With no die, the tooling is one number, which is compared with each section's outside length. READY TO CUT then doesn't promise that the brake can hold or clear the part.
- An order is found for at most 10 bends. With a die and more than that, the part is DO NOT CUT.
- A step is checked against the die as the sheet is laid on it, against both tools at the end of the stroke, and for a crossing once it's finished and at every angle while a bend of over 135° is closed.
- Still unchecked at the brake: the swing between the stroke's start and its end, the punch at the start, getting the part in and out, whatever tool closes a bend, and the brake's frame. The punch is taken to be straight.
- The die is taken to end at its opening, since its body differs from brake to brake. So a flange that hangs just outside the opening passes, and could still land on the die.
- An open file isn't watched. You see and print the part that's on your own screen, even if someone else has changed the file.

## What's proved
These proofs are about what the program works out. Reading keys, numbers and files, drawing the screen, printing and exiting with the right code are only tested. So are a section's straight, an angle's radians and the rounding for display, which the proofs take as given. No proof rules out a crash.

- **The flat length** is exactly the sum of the straights and the allowances. Each allowance is its angle in radians × (R + K × T), to within a billionth of a millimeter.
- **The marks.** Each bend has exactly one centerline, halfway through it and measured from the reference edge. The centerlines are in order and on the blank. A row's Mark is its own bend's centerline.
- **The brake** never changes a flat length or a centerline.
- **Crossings.** A profile that crosses itself is never ready, but that's only partly proved.
  - The search for a crossing covers every section and every bend, as pieces of the right length, turn and thickness, joined end to end.
  - It finds a crossing exactly when two of those pieces overlap, and it picks two that do.
  - Only tested: where a piece ends, whether two pieces overlap, and the words that name them.
- **The order.** With a die set, a ready part's order has every bend exactly once, and none of its steps fails. You're told that no order works only if none does.
  - If any order that works has all the bends of over 135° first, so does the one that's chosen.
  - No order that works has fewer waits, as they're counted under "The press brake". None with as few turns the sheet over less.
  - After each step, the search for a crossing finds nothing.
  - Only tested: whether a step spans the die, clears the punch, clears the die at its start and its end, and closes its bend without passing through other metal, all of which these proofs take as given.
  - Also only tested: the choice between orders that tie, and which bend and failure a reason names.
- **The verdict** is READY TO CUT exactly when every section has room for its bends, none is too short for the tooling, no crossing is found and the brake doesn't hold the part back.
  - With a die set, a ready part has at most 10 bends, they all fit the die, and an order works.
  - Any other part is DO NOT CUT, with a sentence for each problem. The brake gets at most one, which comes last.
  - Just these are flagged: the sections that are too short, the two places that cross, the bends that don't fit the die, and the bend that's named when no order works. A row has a `!` exactly when its section or its bend is flagged.
  - Only tested: that a die which fits every bend is never called too narrow, the length that a sentence asks for, and the flags in the sketch.
- **The marking list** begins with the verdict and every reason. If the part can't be folded, that's all.
  - Otherwise the flat length comes next, and there's one row for each bend, with its number, centerline and direction. If a bend is over 90°, the list also says where lengths end.
  - `--list` makes its list from the part that it read, and picks the exit code 0 if that part is ready, or else 3.
  - Only tested: the figures to take off, a row's angle and radius, laying the rows out as lines, the brake's steps and the rest of the list.
- **Calibration** finds a K-factor that gives the test bend the length that was cut for it, to within a millionth of a millimeter.
  - A strip is refused exactly when its bend is under 45°, a leg has no room for the bend, or it would need a K-factor below 0 or above 1.
  - A bend of under 45° is always refused for its angle, and leaves the dialog with no K-factor to apply.
  - The dialog suggests 90°, and the radius of the first bend that's at most 170°, or else the thickness.
  - Only tested: using those suggestions, and handing the K-factor to the part.
- **Editing.** A value that's accepted changes its own cell or setting and nothing else, except that a typed K-factor or another thickness ends a calibration. One that's refused doesn't change the part.
  - Adding, removing or flipping a row keeps the other rows and the settings. Calibrating or switching units keeps every row.
  - Undo gives back the part as it was before each change, in order.
  - The flat length and the verdict are always for the part as it is now.
  - If a move leaves a value open, that value and the selected cell are as they were.
  - Only tested: which values are accepted, which key does what, and which cell a click is on.

## What's only tested
- Setbacks, straights and rounding. Every line of the marking list's tables is read back for drawn parts, in both units, and its worked-out lengths and figures to take off are compared with the formulas above. So are the marks, figures and flat length of parts with up to 2,003 bends.
- The folded shape, and whether two of its pieces overlap. These are compared with an exact model of the metal, at any angle and in sheet from 0.01 mm to 1 m thick, on both sides of the millionth of a millimeter where a crossing begins. They're also compared with a slow walk along the metal, and tried on hems, tubes and rings that just touch or just cross. That the crossing which is named is the first is tested too.
- Whether a step fails, and why. This is compared with that exact model and a model of the tools, on both sides of the millionth of a millimeter where each kind of failure begins. The model follows a bend through every angle as it's closed. The order that's chosen, or the bend that's named, is compared with trying every order of up to six bends. The longest search, of ten bends with and without some to close, is timed in the built program.
- The screen. After random keys, the verdict, the flat length, the order, the reason, the line on where lengths end and every row in view, with its flag and its mark, are checked against the part, and the order against the marking list's steps. Every screen is checked for the verdict, the flat length and a failed save. Editing from the keyboard is compared with a plain list of rows, and typing, mending and clicking with a model of where each number should go. Every printable ASCII character is tried as the first key on the table, and so are other characters that are drawn.
- Saving. Three members open and save one file in any order, and each save has to succeed or be refused as NOTES.md says. Failing disks are simulated.
- Reading typed numbers, the calibration dialog, the sketch and its labels, and printing the list on quitting.

## What's checked as it runs
The range of each number is checked when it's typed or read from a file, and a file has to have one more section than bends.
