# Notes

## Rules that must always hold
1. Every panel is in exactly one string, or the plan is refused.
2. No string mixes roof faces.
3. No string is shorter or longer than the old module allows.
4. Strings that share an inverter input have the same number of panels.
5. No string can exceed the inverter's maximum voltage on the coldest day, or fall below its minimum on the hottest.
6. The plan fits the inverter: it uses only inputs that the inverter has, each within its own room. So no input has more than `strings_per_input` strings, or more current than its own limit, counting each string at 1.25 times `isc`.
7. The new plan is never worse than an old plan that fits the inverter, counting cable and shade together. The one exception is when the new plan keeps the faces apart, and the old plan's strings couldn't be kept apart, however they were put on the inputs.
8. Two faces share an input only when no allowed plan keeps all the faces apart. A job that has such a plan is never refused.
9. The sheet names every input that has more than one face, and no other.
10. Every string that needs a fuse is shown with one, never above the panel's largest.
11. Saving fuses changes only which inputs the strings are on, and never adds a fuse. Putting faces before shade as it does so never adds a fuse or a mixed input.
12. The sheet warns exactly when `coldest` is above freezing.
13. An accepted job is rejected if just `isc`, or just `max_fuse`, becomes ten times larger or smaller.

## Other rules

### The job file
- A job has one panel model and one inverter. For several identical inverters, add up their inputs.
- A job file is rejected for an unknown field, a repeated panel id or face name, panels that overlap, or no panels at all. Names count as repeated if they differ only in extra spaces, in characters that can't be seen or printed, or in how an accent is encoded. A name with nothing else is blank, and is rejected. Letters that only look alike, such as a Latin and a Cyrillic B, count as different.
- It's also rejected for a temperature coefficient outside -1 to -0.15 percent per °C, a voltage above 2,000, a `vmp` that isn't below `voc` at 25 °C and at both of the job's temperatures, or a temperature outside -100 to 120 °C.
- A figure with too many decimal places is rejected. Volts may have two, temperatures one, and lengths and coefficients three.
- `isc`, `max_fuse` or `max_amps` is rejected if it's a null, or a figure in quotes.

### Inputs and fuses
- A string may land exactly on one of the inverter's voltage limits.
- Where faces have to share, the search for lengths that fit the inputs can give up, as it may with a dozen or more faces and no input to spare. The refusal then says that a plan may exist.
- Strings share an input only when every input with room is in use. An input with no room stays empty.
- Inputs keep the inverter's numbers. Where the same groups of strings could go on other inputs, S1's group gets the lowest number that it can, then S2's, and so on.
- The standard fuses are 10, 12, 15, 20, 25, 30, 35 and 40 A. If none will do, an input takes only as many strings as need no fuse.
- To save fuses, strings are moved in pools, and as few pools as possible are divided afresh. The others keep their groups, though their inputs' numbers may change. A pool is one face's strings of one length. Where faces have to share, those of one length that were mixed are one pool, and another face's only join it if that saves a fuse.

### The sheet
- The old module doesn't know the inverter's inputs. Its plan fits if its strings can somehow be put on them, and its row then gives the fewest inputs that they need. Otherwise it's still compared, with the module's own count of inputs, and the new plan may cost more. A note then says that the inverter has too few inputs, or if it has enough, that the plan would overload one.
- Where faces share, the sheet gives the fewest inputs with which any allowed strings would keep them all apart, which may be other strings than the plan's. That counts all the inverter's inputs, even those with no room, plus the fewest extra ones like its roomiest.
- Cold voltages and currents are rounded up, and hot voltages down.
- The sheet repeats the panel's Voc and Vmp with two decimal places, and their coefficients with three.
- Cable is shown to the nearest centimeter. A plan's total is rounded after adding, so it can differ a little from the sum of its rows.
- Of a new string's two end panels, the - end is the one that comes first in the job file.
- In the wiring order, a panel id that has a comma or a quote is put in quotes, and its own quotes are doubled.
- A face with no panels is left off the diagram.
- On the diagram, a wire goes around the center of any panel that it only passes. Wires may cross, and colors repeat after nine strings, so it's the labels that settle which string a panel is in.
- A junction box may be under a panel. If there's no room for "JB" inside it, that's written beside it.
