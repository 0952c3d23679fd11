# Stringer
Groups rooftop solar panels into series strings with similar shade and short cable runs, and draws them for a permit.

An old Python module, legacy/rowwire.py, works out the allowed string lengths and wires the roof row by row. This command calls it in a sandbox, keeps its limits, and regroups and reorders the panels. It saves an SVG diagram, and prints the voltage table, the currents and fuses if the job gives their figures, the wiring order and a comparison of the two plans. Those tables are on the diagram too.

    stet build
    tmp/main examples/house.json tmp/house.svg

Building needs Python 3.11 and a C compiler, and the program needs the folder main.foreign beside it. The output ends with:

    Plan              Strings  Inputs     Cable  Shade penalty
    Old (row by row)        5       3  100.20 m            663
    New                     6       4   89.80 m            105
    A shade penalty of 100 is one panel's output, lost to shadier panels in series.

It exits with 1 if the plan is refused, 2 for a bad job file or command line, and 3 if output couldn't be written. On four cores, a house takes a tenth of a second, 1,000 panels about 4 seconds, and 10,000 on one face about 90. Twelve unequal inputs can make that last nearly twice as slow, and take 500 MB.

## The job file
examples/shed.json is a small one to start from. Every field is required, except the three for currents, which are given all together or not at all.

| Field | Meaning |
|-|-|
| `title` | The diagram's heading |
| `equipment.panel` | `voc` and `vmp`, the open-circuit and maximum-power volts at 25 °C, and `voc_coefficient` and `vmp_coefficient`, in percent per °C, such as -0.27 |
| `equipment.inverter` | `min_volts`, `max_volts`, the number of `inputs`, and `strings_per_input` |
| for currents | The panel's `isc`, its short-circuit current, and `max_fuse`, its largest series fuse. The inverter's `max_amps`, an input's short-circuit limit: one figure for every input, or a list of at most 12 with one for each, such as `[40, 20, 20]`. All are in amps, above 0 and at most 1,000, with up to two places |
| `equipment.cell_temperatures` | `coldest` and `hottest`, in °C. These are the cells' temperatures. The coldest is the site's lowest air temperature, as at dawn, and the hottest is well above the air's |
| `faces` | Each has a `name`, `panel_width`, `panel_height`, a `junction_box` with `x` and `y`, and `panels` |
| a face's `panels` | Each has an `id`, its center's `x` and `y`, and `shade`, the whole percentage of its yearly sunlight that it loses |

Lengths are in meters. Each face has its own coordinates, with x to the right and y down the slope.

**Check the coefficients' unit.** Some datasheets give volts per °C, and typing that as a percentage isn't always caught. A 68.2 V panel's -0.167 V per °C, typed as -0.167, shows 591 V for a string that really gives 612 V. To turn volts per °C into a percentage, divide by the voltage at 25 °C (`voc` or `vmp`) and multiply by 100: -0.167 / 68.2 × 100 is -0.245. The sheet repeats the panel's figures under the voltage table, to be checked against the datasheet.

## How plans are measured
- **Cable** runs from the face's junction box, through each panel's center, and back. It follows rows and columns, never diagonals.
- **The shade penalty** adds up how much less shaded each panel is than the worst one in its string.
- The search lowers their sum, counting a point of penalty as 0.25 m of cable, so it may lay more cable to avoid shade. `--shade-weight METERS` changes that rate, and 0 ignores shade.

## Currents and fuses
A string counts as 1.25 times `isc`, and an input's strings together may reach its limit but not exceed it. If the others on its input give more than `max_fuse`, a string needs a fuse: the smallest standard size from 10 to 40 A that's at least 1.25 times its current, and no more than `max_fuse`. An input's **room** is the most strings that these rules and `strings_per_input` allow, and a plan fits the inverter if every input is within its own. The search chooses lengths to suit the rooms.

    Currents
    Input  Strings     Current    Limit  Fuse per string
        1  S2, S3, S4  52.13 A  60.00 A             25 A
        2  S1          17.38 A  20.00 A             none
    A panel's Isc is 13.90 A, counted at 125 percent, and its largest fuse is 25.00 A.

The diagram then also draws the inverter's inputs, with their strings and fuses. If no allowed strings fit, the refusal gives a room for each figure in `max_amps`, as in `(room for strings: 2, 0)`.

Fuses play no part in choosing the strings, but the strings are then moved to other inputs to save as many fuses as can be. If two on an input need none, four strings on two inputs go two and two, and six go four and two where there's room. Strings that are divided afresh are taken by their worst panel's shade, least first, then by number, and fill the largest group first. If no fuse can be saved, nothing moves.

## Faces and inputs
An input tracks one operating point, so each face gets its own inputs whenever any allowed strings fit the inverter that way, whatever it costs in cable, shade or fuses. Otherwise faces may share, on more inputs if that saves a fuse, and the sheet says so under the voltage table:

    Input 2 has strings from different faces: S2, S3, S5.
    Keeping the faces apart would take 5 inputs.

The new plan is never worse than an old plan that fits the inverter, unless it keeps the faces apart and the old plan's strings couldn't be kept apart. The comparison then ends with "The old plan only fits by putting different faces on one input."

## What's proved, checked and tested
**Checked on every run, by checks that are proved** to accept exactly the plans that keep these rules. They apply to both plans, whatever Python or the search returns.
- Every panel is in exactly one string.
- No string mixes roof faces, or falls outside the lengths that the old module gave.
- Strings that share an input have the same number of panels.
- Every string is within the inverter's voltages, both with its circuit open and at maximum power, at every cell temperature from the job's coldest to its hottest.

**Also checked on every run:** the new plan has every input within its own room, and keeps the faces apart if there are enough inputs for that. Its weighted sum is no more than the old plan's, if that one fits too, apart from the exception above. Moved strings are only kept if they need fewer fuses than before, by a count that's proved right, so moving them never adds a fuse.

**Proved:**
- An input's room is just the most strings that its limit, the fuses and `strings_per_input` allow. So in a plan that passes the check above, no input carries more current than its own limit.
- Each input in use is listed with its strings, its exact current and its own limit. It's given a fuse just when its strings need one, and that's the smallest size that will do, never above the panel's largest. Turning that list into the table and the drawing is only tested.
- Saving fuses changes only the strings' inputs, and never their panels, order, numbers, cable or shade penalty. It changes nothing at all if it saves none, or the job gives no currents.
- If any allowed plan keeps the faces apart with each input within its room, the program finds that there are enough inputs, so the check above applies. Once the old module's answer has passed its checks, such a job isn't refused. That the search's plan then passes the checks, and doesn't stop the program, is only tested.
- The inputs that are found to have more than one face are just those that do, each once and in order. Turning them into the sheet's lines is only tested.
- A panel's voltage is exactly its rated one, changed by the coefficient for each degree from 25 °C. The job's figures are only checked against the ranges in NOTES.md, so a wrong one that looks real gives wrong voltages.
- Rounding a voltage up or down moves it that way, by less than 0.01 V, and rounding a current moves it up by less than 0.01 A. Which way each column is rounded is only tested.
- One string's cable and shade penalty, and the weighted sum, are as defined above. Adding up a plan's strings is only tested.
- The diagram isn't saved, and the tables aren't printed, unless a new plan passed its checks. The code that draws them is given this job's old plan and new plan, in that order. A run that succeeds has saved and printed just what that code returned. What it draws is only tested.
- The diagram is only saved once its path has been found not to be the job file's.

**Only tested:**
- The Python module, and reading the job.
- What the tables and the diagram show. test/audit.py shares no code with the program. On eleven fixed roofs and 250 random ones, over half with currents, it checks the allowed lengths, the panel's and both plans' figures, the currents and fuses, which end of a string is its - end, and the lines about mixed faces against the job, and reads the diagram by position: headings, each panel's place, labels and shade, wires, - and + ends, junction boxes, tables, and each string's line through its fuse to its input. It checks that no wire touches the center of a panel that it only passes, that the labels on a face and on the inverter don't overlap, and that no line is cut off. It doesn't render the diagram, so it only estimates the size of text.
- That the number of inputs given for keeping the faces apart is the fewest, whether the old plan's strings fit and on how few inputs, when the exception for the old plan applies, that each group of strings has the lowest input that it can, and that no more fuses can be saved. All are compared with trying every way.
- That strings which are moved to save fuses go together by shade, and use as many inputs as before.
- That the search finds a plan, and a good one. It matches an exact model on the small roofs in the tests, which have up to four faces of up to ten panels, often with no input to spare, except that it lays 0.5 m too much on one of the 400 with currents. It can still miss the best, most of all with dozens of faces, or a face with too many choices of lengths to try. Without currents, against planning each face alone and dividing the inputs in the best way, it was 0.1% to 0.8% worse on 2 of 40 houses, and under 2% worse on 16 larger roofs.
- That a roof which is refused as impossible has no plan.
- That the same job and weight give the same plan, on one core or several. The compiler also keeps the clock and outside randomness out of the search.
- That strings share an input only when they have to, that where faces must share, no face's strings are mixed with others if they could be taken out, except where strings are moved to save fuses, and that a crash never leaves part of a diagram.
