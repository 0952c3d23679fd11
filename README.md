# Stringer
Stringer plans how to wire a roof's solar panels, and draws that plan for a permitting clerk. It puts panels with similar shade together, and keeps the cable short.

- A **string** is a chain of panels that are wired in series. Their voltages add up, so the equipment only allows certain lengths. The most shaded panel holds back all the others in its string.
- A **face** is one flat side of the roof. A string never leaves its face.
- An **input** is a connection on the inverter, the device that turns the panels' output into household power. Several strings may share an input if they have the same number of panels. One input's strings are called a group.

An old Python module, legacy/rowwire.py, works out the allowed string lengths and wires the roof row by row. Stringer calls it in a sandbox, keeps its limits, and regroups and reorders the panels. The module's wiring is called the old plan, and Stringer's the new plan.

## Running it
`stet build` makes the program, as tmp/main. Building needs Python 3.11 and a C compiler, and the program needs the folder main.foreign beside it. This is the full command line:

    tmp/main JOB DIAGRAM [--shade-weight METERS]

`JOB` is a JSON file that describes the equipment and the roof, and `DIAGRAM` is where to save the drawing, as SVG. `--shade-weight` is how much cable is worth laying to save one point of shade penalty, and is 0.25 m unless you give it.

To plan the example house, run these from the project's top folder:

    stet build
    tmp/main examples/house.json tmp/house.svg

The program prints the voltage table, the currents and fuses if the job gives their figures, the wiring order and a comparison of the two plans. Those tables are on the diagram too, which makes it the clerk's whole sheet. For the house, the output ends with:

    Plan              Strings  Inputs     Cable  Shade penalty
    Old (row by row)        5       3  100.20 m            663
    New                     6       4   89.80 m            105
    A shade penalty of 100 is one panel's output, lost to shadier panels in series.

It exits with 1 if the plan is refused, 2 for a bad job file or command line, and 3 if output couldn't be written. A refused job prints no tables, and leaves any earlier diagram as it was. A diagram is replaced whole, and never replaces the job file.

The same job and weight always give the same plan. On four cores, a house takes a tenth of a second, 1,000 panels about 4 seconds, and 10,000 on one face about 90. Twelve unequal inputs can make that last nearly twice as slow, and take 500 MB.

## The job file
examples/shed.json is a small one to start from. Every field is required, except the three for currents, which are given all together or not at all.

| Field | Meaning |
|-|-|
| `title` | The diagram's heading |
| `equipment.panel` | `voc` and `vmp`, the open-circuit and maximum-power volts at 25 °C, and `voc_coefficient` and `vmp_coefficient`, in percent per °C, such as -0.27 |
| `equipment.inverter` | `min_volts`, `max_volts`, the number of `inputs`, and `strings_per_input` |
| for currents | The panel's `isc`, its short-circuit current, and `max_fuse`, its largest series fuse. The inverter's `max_amps`, an input's short-circuit limit: one figure for every input, or a list of at most 12 with one for each, such as `[40, 20, 20]`. All are in amps, above 0 and at most 1,000, with up to two places. `max_fuse` must be from 1 to 8 times `isc`, inclusive |
| `equipment.cell_temperatures` | `coldest` and `hottest`, in °C. These are the cells' temperatures. The coldest is the site's lowest air temperature, as at dawn, and the hottest is well above the air's |
| `faces` | Each has a `name`, `panel_width`, `panel_height`, a `junction_box` with `x` and `y`, and `panels` |
| a face's `panels` | Each has an `id`, its center's `x` and `y`, and `shade`, the whole percentage of its yearly sunlight that it loses |

The diagram grows to hold its text. Any ASCII title, face name or panel id stays on the sheet in DejaVu Sans, the usual stand-in for Helvetica, however long it is. That's the limit: other characters get about the room of a W, and they or a wider font may still be cut off.

Lengths are in meters. Each face has its own coordinates, with x to the right and y down the slope.

**Check the coefficients' unit.** Some datasheets give volts per °C, and typing that as a percentage isn't always caught. A 68.2 V panel's -0.167 V per °C, typed as -0.167, shows 591 V for a string that really gives 612 V. To turn volts per °C into a percentage, divide by the voltage at 25 °C (`voc` or `vmp`) and multiply by 100: -0.167 / 68.2 × 100 is -0.245. The sheet repeats the panel's figures under the voltage table, to be checked against the datasheet.

**Check the sign of `coldest`.** Typing 12 for -12 can show 596.22 V for a string that really gives 633.55 V. Warm sites exist, so a job whose `coldest` is above 0 is planned as usual, but the tables and the diagram both say:

    The coldest temperature, 12.0 °C, is above freezing. Check that no minus sign is missing.

**Some slips still pass.** A job is rejected if just `isc`, or just `max_fuse`, is ten times too large or too small. But these get no warning, so check the sheet's figures against the datasheets and the site:
- A smaller slip that leaves `max_fuse` at 1 to 8 times `isc`, such as `isc` 3.9 for 13.9, or `max_fuse` 52 for 25.
- The same slip in both, such as 1.39 and 2.5 for 13.9 and 25.
- A slip in `max_amps`, such as 200 for 20.
- A `coldest` that's too warm but not above 0, such as -1.2 for -12.
- Any other wrong figure that's inside its range, such as `max_volts` 660 for 600.

## How plans are measured
- **Cable** runs from the face's junction box, through each panel's center, and back. It follows rows and columns, never diagonals.
- **The shade penalty** adds up how much less shaded each panel is than the worst one in its string.
- The search lowers their sum, counting a point of penalty as 0.25 m of cable, so it may lay more cable to avoid shade. `--shade-weight METERS` changes that rate, and 0 ignores shade.

The search isn't exact. Where inputs are scarce, it tries up to 32 choices of lengths for each face, starting with those that take the fewest inputs, and then the fewest strings. A plain face usually comes within 1% of the best plan known, and other roofs within 2%. It can still miss:
- By about 2% on a plain face, when several choices of lengths are close, since each is only tried briefly.
- By 5% or so on a shaded face, most of all if it's best with many short strings, which are tried last.
- By more where faces have to share inputs, or dozens of them compete for inputs, since only 200 combinations of their lengths are kept. If none of those fits, the faces start from the first lengths that do, which may be far from the best.

## Currents and fuses
A string counts as 1.25 times `isc`, and an input's strings together may reach its limit but not exceed it. If the others on its input give more than `max_fuse`, a string needs a fuse: the smallest standard size from 10 to 40 A that's at least 1.25 times its current, and no more than `max_fuse`. An input's **room** is the most strings that these rules and `strings_per_input` allow, and a plan fits the inverter if every input is within its own. The search chooses lengths to suit the rooms.

    Currents
    Input  Strings     Current    Limit  Fuse per string
        1  S2, S3, S4  52.13 A  60.00 A             25 A
        2  S1          17.38 A  20.00 A             none
    A panel's Isc is 13.90 A, counted at 125 percent, and its largest fuse is 25.00 A.

The diagram then also draws the inverter's inputs, with their strings and fuses. If no allowed strings fit, the refusal gives a room for each figure in `max_amps`, as in `(room for strings: 2, 0)`.

Fuses play no part in choosing the strings, but the strings are then moved to other inputs to save as many fuses as can be. If two on an input need none, four strings on two inputs go two and two, and six go four and two where there's room. Strings that are divided afresh are taken by their worst panel's shade, least first, then by number, and fill the largest group first. If no fuse can be saved, nothing moves.

Where those strings are from several faces, faces are tried before shade, with groups of the same sizes. Each group of two or more, largest first, is filled from the job's first face that has enough strings left, if any has, in that order of shade. The rest fill the other groups by shade. That division is only used if it mixes fewer inputs than shade alone does.

## Faces and inputs
An input tracks one operating point, so each face gets its own inputs whenever any allowed strings fit the inverter that way, whatever it costs in cable, shade or fuses. Otherwise faces may share, on more inputs if that saves a fuse, and the sheet says so under the voltage table:

    Input 2 has strings from different faces: S2, S3, S5.
    Keeping the faces apart would take 5 inputs.

Where faces must share, the strings are chosen by cable and shade alone. So **the plan may mix faces on every input, though other strings would mix just one.** For example, faces of 20, 20, 7 and 7 panels, on three inputs of two strings, can get a string of 8 and one of 12 on each large face. That mixes all three inputs, where strings of 10 would mix only the small faces' input. The comparison doesn't count what mixing loses.

The new plan is never worse than an old plan that fits the inverter, unless it keeps the faces apart and the old plan's strings couldn't be kept apart. In just that case, whichever plan costs more, the comparison ends with "The old plan only fits by putting different faces on one input."

## What's proved, checked and tested
All of this takes the job's figures on trust. They're only checked against the ranges above and in NOTES.md, so a slip that still passes can give wrong voltages, currents or fuses, with no warning.

### Proved
These hold for every job.
- A panel's voltage is exactly its rated one, changed by the coefficient for each degree from 25 °C.
- Rounding a voltage up or down moves it that way, by less than 0.01 V. Rounding a current moves it up by less than 0.01 A.
- The voltage table is given a note on the coldest temperature just when that's above 0.
- If a job's equipment is accepted, it isn't also accepted with just `isc`, or just `max_fuse`, ten times larger or smaller.
- An input's room is just the most strings that its limit, the fuses and `strings_per_input` allow. An input that's within its room carries no more current than its limit.
- For each input in use, the program finds just its strings, their exact current and its own limit. It picks a fuse just when the strings need one, and that's the smallest size that will do, never above the panel's largest.
- Saving fuses changes only the strings' inputs, and never their panels, order, numbers, cable or shade penalty. It changes nothing if it saves none, or the job gives no currents.
- When strings are divided afresh, putting faces before shade keeps the groups' sizes, which decide the fuses.
- If any allowed plan fits the inverter with its faces apart, the program finds that there are enough inputs, and doesn't refuse the job for lack of them.
- The inputs that are found to have more than one face are just those that do, each once and in order.
- One string's cable and shade penalty, and their weighted sum, are as defined above.
- No diagram is saved, and no tables are printed, unless the new plan passed its checks. A run that succeeds has done both, from this job's old and new plans.
- Before it saves the diagram, the program always checks that it won't replace the job file.

### Checked on every run
The Python module and the search aren't proved, so the program checks what they return.

Both plans have to keep these rules. The checks are proved to accept exactly the plans that do.
- Every panel is in exactly one string.
- No string mixes roof faces, or falls outside the lengths that the old module gave.
- Strings that share an input have the same number of panels.
- Every string is within the inverter's voltages, both with its circuit open and at maximum power, at every cell temperature from the job's coldest to its hottest.

The new plan has to keep these too, or the program stops with no plan.
- Every input is within its own room.
- The faces are kept apart if there are enough inputs for that.
- It's no worse in cable and shade together than an old plan that fits, apart from the exception under "Faces and inputs".

Two steps count their own results, and are dropped unless they help.
- Strings are only moved if that leaves fewer fuses.
- Faces only go before shade if that mixes fewer groups.

### Only tested
The tests cover these parts of reading the job and writing the sheet:
- The Python module gives the right lengths and wiring.
- A job is read correctly, and a bad one gets the right message and exit code. That includes the range of 1 to 8 times `isc` for `max_fuse`.
- The warning about the coldest temperature is worded as above, and is printed and drawn. Every temperature that a job can give is tried.
- Each column is rounded the right way, and a plan's totals add up its strings.
- The tables and the diagram show what the program worked out. test/audit.py shares no code with the program. On eleven fixed roofs and 250 random ones, over half with currents, it checks the allowed lengths, the panel's and both plans' figures, the currents and fuses, which end of a string is its - end, and the lines about mixed faces against the job, and reads the diagram by position: headings, each panel's place, labels and shade, wires, - and + ends, junction boxes, tables, and each string's line through its fuse to its input. It checks that no wire touches the center of a panel that it only passes, that the labels on a face and on the inverter don't overlap, and that no line is cut off. It doesn't render the diagram, so it only estimates the size of text.
- ASCII names stay on the sheet. test/long_names.py measures them with DejaVu Sans's own files, and is skipped where that font isn't installed.
- A crash never leaves part of a diagram.

They cover these parts of choosing the strings:
- The search finds a plan that passes the checks above, and a good one. On the tests' small roofs, of up to four faces of up to ten panels, it finds the best plan on all but one, where it lays 0.5 m too much. Three plain faces of 120 and 189 panels come within 2% of a known good plan. Drawn ones of 60 to 1,200 panels, whose old strings don't fit and whose junction box is far away, get the fewest strings that do. "How plans are measured" says where it can miss.
- A roof that's refused as impossible has no plan.
- The same job and weight give the same plan, on one core or several. The compiler also keeps the clock and outside randomness out of the search.

They cover these parts of putting the strings on inputs, and compare the first four with trying every way:
- No more fuses can be saved.
- The number of inputs given for keeping the faces apart is the fewest.
- Each group of strings has the lowest input that it can.
- The sheet is right about whether the old plan fits, on how few inputs, and whether it has to mix faces.
- Strings that are moved to save fuses go together by face and shade as described above, with their mixed groups counted correctly, and use as many inputs as before.
- Strings share an input only when they have to.
- Where faces must share, a face's strings of one length get their own inputs if there's room, unless mixing them saves a fuse.

## Finding your way in the code
src/main.stet takes a job through these steps.

| Step | Where to start in src/ |
|-|-|
| Read the job | job.stet |
| Get the old plan, and check it | old_plan.stet, and plan.stet for the rules of a plan |
| Work out what the inputs can hold | currents.stet and rooms.stet |
| Choose the new strings | new_plan.stet, which says which module chooses lengths when |
| Put them on inputs, and save fuses | groups.stet for the terms, and then inputs.stet and fuse_saving.stet |
| Print and draw | report.stet and diagram.stet |

Each module's tests are beside it. Tests of the whole command are in src/main.tests and src/end_to_end/, and the scripts in test/ run the built program. `stet prove --thorough` and `stet test --thorough --scripts` check everything.
