# Sheet metal bend table

A full-screen terminal program for folded sheet metal parts. Enter each section's outside length and each bend's angle and inside radius. It gives the flat length to cut, the centerlines to mark and a side view, and says whether the part is ready to cut.

## Running it

    stet build                      # writes tmp/main
    tmp/main                        # a scratch part, which isn't saved
    tmp/main bracket.json           # opens or starts a part, and saves it as it changes
    tmp/main --list bracket.json    # only prints its marking list

Quitting with `q` prints the marking list too. `--list` exits with 3 if the part isn't ready to cut. The side view needs a font with Braille, and the screen is laid out for 80 columns or more.

| Key | What it does |
|-|-|
| Arrows, Tab | Move between cells. A row is a section and the bend after it. |
| A number | Replaces the cell, as `12.5` or `1 3/16`. Enter or moving on accepts it, and Esc cancels. |
| `a`, `x` | Add a row, or remove one |
| `f` | Flip the row's bend between up and down |
| `t`, `k`, `s` | Set the thickness, the K-factor, or the shortest section that the tooling can bend |
| `c` | Calibrate the K-factor from a test bend |
| `m` | Show the marking list |
| `i` | Switch between millimeters and inches |
| `u` | Undo |
| `q` | Quit |

It starts with a 50 by 30 bracket in 1.5 mm sheet, which is cut at 77.39 mm. Say that a strip 77.2 mm long folds into just that bracket in your material. Press `c`, enter `77.2`, `50` and `30`, and press Enter past the angle and the radius. The K-factor becomes 0.358, and the flat length 77.20 mm.

## The arithmetic
An angle is how far the metal turns from flat, so 90° is square and 180° is a hem. With inside radius R and thickness T:

- A bend's **allowance** is its angle in radians × (R + K × T).
- Its **setback** is (R + T) × tan(angle / 2) up to 90°, and R + T past that, where an outside length ends at the far side of the curve.
- A **straight** is a section's outside length less the setbacks at its ends.
- A **centerline** is halfway through a bend's allowance, measured from the edge that the sketch calls `ref`.

## What's proved
- The flat length is exactly the sum of the straights and the allowances.
- Each bend has exactly one centerline, halfway through it and measured from the reference edge. The centerlines are in order and on the blank, and the marking list's table has one row for each.
- A part is called ready exactly when every section has room for its bends, none is too short for the tooling, and the search for a crossing finds nothing. That search leaves out no pair of pieces. The marking list begins with that verdict.
- The flat length and the verdict that the program holds are for the part that it holds, and a value that's refused at the prompt doesn't change the part.

## What's only tested
- The formulas for a setback, a straight and an allowance, and rounding for display. They're compared with separately worked numbers, for parts of up to 2,003 bends.
- The folded shape, and whether two of its pieces overlap. These are compared with a slow walk along the metal, and tried on hems, tubes and rings that just touch or just cross.
- Calibration, reading typed numbers, the screen, the sketch and saving.

The range of each number is checked when it's typed or read from a file.
