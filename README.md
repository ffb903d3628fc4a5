# Sheet metal bend table

Bending changes a sheet's dimensions, so a blank that's cut to the sum of a part's sides comes out the wrong size. This full-screen terminal program works out the right one. You enter each flat section's outside length and each bend's angle and inside radius. It gives the flat length to cut, the centerlines to mark and a side view, and says whether the part is ready to cut. If you give it your press brake's die, it finds an order for the bends too.

## Running it

    stet build                      # writes tmp/main
    tmp/main                        # a scratch part, which isn't saved
    tmp/main channel.json           # opens or starts a part, and saves it as it changes
    tmp/main --list channel.json    # only prints its marking list

`--list` exits with 0 if the part is ready to cut, and with 3 if it isn't. The side view needs a font with Braille, and the screen is laid out for 80 columns or more.

## An example
To make a channel that's 60 mm wide with 20 mm walls, run `tmp/main channel.json` where there's no such file yet. A new part starts as a 50 by 30 bracket in 1.5 mm sheet, with its first length selected.

1. Type `20` and press Down, to set the first wall.
2. Type `60` and press Enter, to set the base.
3. Press `a` to add a bend and a section. Press Down, type `20` and press Enter, to set the other wall.
4. Press `d`, type `12` and press Enter, to set a 12 mm die.
5. Press `q` to quit, which prints the marking list.

The list reads:

    READY TO CUT

    Flat length: 94.79 mm
    Thickness: 1.5 mm
    K-factor: 0.440 (assumed)

    Measure every centerline from the reference edge, where section 1 starts.
    Mark them all on one face. Up folds toward that face.

    Bend  Centerline  Way  Angle  Inside radius
       1       18.70   up    90°            1.5
       2       76.09   up    90°            1.5

    Die: 12 mm
    Punch: 10 mm
    Step 1: bend 1, marked face up.
    Step 2: bend 2, marked face up.

    The flat length is the straights plus the allowances, before rounding.

    Section  Outside  Straight  Bend allowance
          1       20     17.00            3.39
          2       60     54.00            3.39
          3       20     17.00

## The keys

| Key | What it does |
|-|-|
| Arrows, Tab | Move between cells. A row is a section and the bend after it. |
| A number | Replaces the cell, as `12.5` or `1 3/16`. Enter or moving on accepts it, and Esc cancels. |
| Left, Home | While a cell or a setting is being typed, move back within it. From then on Right stays within it too. |
| A click | Selects a length, an angle or a radius, or elsewhere in a row, that row. Like Up and Down, it first accepts what's being typed, and a value that's refused stays open and stops the move. |
| `a`, `x` | Add a row, or remove one |
| `f` | Flip the row's bend between up and down |
| `t`, `k`, `s` | Set the thickness, the K-factor, or the shortest section that the tooling can bend |
| `d`, `p` | Set the die's opening, where 0 is no die, or the punch's thickness |
| `c` | Calibrate the K-factor from a test bend of at least 45° |
| `m` | Show the marking list |
| `i` | Switch between millimeters and inches |
| `u` | Undo |
| `q` | Quit |

A capital does what its small letter does. On the table, any other character but a space begins a value as a digit does, so a slip such as `,8` is refused whole.

The K-factor says how your material stretches in a bend, and a test bend measures it. The starting bracket is cut at 77.39 mm. Say that a strip 77.2 mm long folds into just that bracket in your material. Press `c`, enter `77.2`, `50` and `30`, and press Enter past the angle and the radius. The K-factor becomes 0.358, and the flat length 77.20 mm.

## A part's file
A part is saved as JSON, along with its settings. This file holds the channel above:

    {
      "unit": "millimeters",
      "material": {"thickness": 1.5, "k_factor": 0.44, "is_calibrated": false},
      "shortest_section": 10,
      "brake": {"die_opening": 12, "punch_thickness": 10},
      "sections": [20, 60, 20],
      "bends": [{"angle": 90, "direction": "up", "radius": 1.5}, {}]
    }

**A file's lengths are always millimeters, whatever its unit.** A unit of `"inches"` only changes how lengths are typed and shown, so a 2 in section is still written as `50.8`.

There has to be one more section than bends. A setting or a bend's field that's left out takes the starting bracket's value. Those are the values shown here, except that the bracket has no die.

## The arithmetic
An angle is how far the metal turns from flat, so 90° is square and 180° is a hem. With inside radius R and thickness T:

- A bend's **allowance** is its angle in radians × (R + K × T).
- Its **setback** is (R + T) × tan(angle / 2) up to 90°, since an outside length ends at the corner where the outside faces would meet. Past 90°, the length ends at the far side of the curve, and the setback is R + T.
- A **straight** is a section's outside length less the setbacks at its ends.
- A **centerline** is halfway through a bend's allowance, measured from the edge that the sketch calls `ref`.

Many drawings give a length to the corner even beside a bend of over 90°. Take (R + T) × (tan(angle / 2) − 1) off such a length before you enter it. The marking list gives that figure for each bend of over 90° and at most 170°. Past that, the corner is too far off.

## The press brake
A part starts with no die, and the screen says "brake not checked". A die has to open to at least 6T, and 2(R + T) for each bend. Once a part with a die is otherwise ready, the program looks for an order in which every bend can be laid on the die, spans it, clears the punch and the die, and doesn't fold the part into itself, even as it's closed. Of the orders that work, it chooses by these, in turn:

1. Bends of over 135°, such as hems, have to be closed, and come before the others. If they can't all come first, it goes by the fewest waits in all, where each has one wait for every bend of at most 135° that's made before it. That may mean setting up for closing twice.
2. The sheet is turned over least often, over the whole order.
3. The first bend is the lowest, then the second, and so on.

The order is beside the verdict, and the marking list has its steps. A step that has to be closed ends with "Bend to 135°, then close." If no order works, the part is DO NOT CUT, and the reason names a bend that can't be made. NOTES.md says exactly when a step fails.

## Limits
- One test bend counts for every angle and radius in that sheet, though real metal's K-factor varies with them.
- With no die, the tooling is one number, which is compared with each section's outside length. READY TO CUT then doesn't promise that the brake can hold or clear the part.
- An order is found for at most 10 bends. With a die and more than that, the part is DO NOT CUT.
- A step is checked against the die as the sheet is laid on it, against both tools at the end of the stroke, and for a crossing once it's finished and at every angle while a bend of over 135° is closed.
- Still unchecked at the brake: the swing between the stroke's start and its end, the punch at the start, getting the part in and out, whatever tool closes a bend, and the brake's frame. The punch is taken to be straight.
- The die is taken to end at its opening, since its body differs from brake to brake. So a flange that hangs just outside the opening passes, and could still land on the die.
- An open file isn't watched. You see and print the part that's on your own screen, and learn of someone else's change only when a save is refused.

## What's proved
`stet prove` proves these for every part. The proofs take the first two items under "What's only tested" as given, and they don't rule out a crash.

- **The flat length** is exactly the sum of the straights and the allowances, and each allowance is within a billionth of a millimeter of its formula.
- **Each bend has exactly one centerline,** halfway through it and measured from the reference edge. The brake never changes a flat length or a centerline.
- **The search for a crossing** covers every section and bend, and finds a crossing exactly when two pieces of the metal overlap.
- **The verdict** is READY TO CUT exactly when no section is too short for its bends or the tooling, no crossing is found and, with a die, the bends all fit it and an order is found. Any other part is given its reasons, and the places at fault are flagged.
- **The order** has every bend exactly once, and none of its steps fails. No order that works has fewer waits, or as few and fewer turnovers. You're told that no order works only if none does.
- **The marking list** begins with the verdict and every reason. If the part can be folded, the flat length comes next, and each bend has a row with its centerline. `--list` picks its list and its exit code from the part that it read.
- **Calibration** finds a K-factor that gives the test bend the length that was cut for it, to within a millionth of a millimeter. A test bend of under 45° is always refused.
- **An edit** changes only its own cell, row or setting, though a typed K-factor or another thickness also ends a calibration. A refused value doesn't change the part, and undo gives back each earlier part in turn. The flat length and the verdict are always for the part as it is now.

## What's only tested
`stet test --scripts` tests these, and nothing proves them.

- **Setbacks, straights, radians, rounding and the figures to take off** are compared with the formulas above, for parts of up to 2,003 bends.
- **The folded shape, whether two pieces overlap, and whether a step fails** are compared with an exact model of the metal and the tools, right up to where each failure begins. So it's only partly proved that a ready part doesn't cross itself, and that its steps can be made.
- **The choice between orders that tie, and the bend that a reason names,** are compared with trying every order of up to six bends. The longest searches are timed.
- **Keys, clicks and typed numbers** are compared with models of where each number should go.
- **The screen and the rest of the marking list** are read back for random parts and keys. The sketch, the calibration dialog and the wording of the reasons have tests of their own.
- **Reading, saving and printing** are tested on a simulated disk and terminal, including a disk that fails and three members who share one file.

The range of each number is checked as the program runs, when it's typed or read from a file.
