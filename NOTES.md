# Notes

## Open questions
None.

## Rules that must always hold
1. Every panel is in exactly one string, or the plan is refused.
2. No string mixes roof faces.
3. No string is shorter or longer than the old module allows.
4. Strings that share an inverter input have the same number of panels.
5. No string can exceed the inverter's maximum voltage on the coldest day, or fall below its minimum on the hottest.
6. The plan never needs more inputs, or more strings on an input, than the inverter has.
7. The new plan is never worse than an old plan that fits the inverter, counting cable and shade together. The one exception is when the new plan keeps the faces apart, and the old plan's strings couldn't be kept apart, however they were put on the inputs.
8. Two faces share an input only when no allowed plan keeps all the faces apart. A job that has such a plan is never refused.
9. The sheet names every input that has more than one face, and no other.

## Other rules
- A job has one panel model and one inverter. For several identical inverters, add up their inputs.
- The same job and weight always give the same plan.
- A string may land exactly on a voltage limit. In the table, cold voltages are rounded up and hot ones down.
- The old module doesn't know how many inputs the inverter has. If it uses too many, its plan is still compared, with a note, and the new plan may then cost more.
- Where faces have to share, the search for lengths that fit the inputs can give up, as it may with a dozen or more faces and no input to spare. The refusal then says that a plan may exist.
- Strings share an input only when there are more strings than inputs.
- Where the faces can't all be kept apart, strings are chosen by cable and shade alone, and not to mix the fewest inputs. The sheet then gives the fewest inputs with which any allowed strings would keep them all apart, which may be other strings than the plan's.
- The comparison says that the old plan only fits by mixing faces in just the case of rule 7's exception, whichever plan costs more.
- Of a new string's two end panels, the - end is the one that comes first in the job file.
- The sheet repeats the panel's Voc and Vmp with two decimal places, and their coefficients with three.
- A refused job prints no tables, and leaves any earlier diagram as it was. A diagram is replaced whole, and never replaces the job file.
- A job file is rejected for an unknown field, a repeated panel id or face name, panels that overlap, or no panels at all. Names count as repeated if they differ only in extra spaces, in characters that can't be seen or printed, or in how an accent is encoded. A name with nothing else is blank, and is rejected. Letters that only look alike, such as a Latin and a Cyrillic B, count as different. A face with no panels is left off the diagram.
- It's also rejected for a temperature coefficient outside -1 to -0.15 percent per °C, a voltage above 2,000, a `vmp` that isn't below `voc` at 25 °C and at both of the job's temperatures, or a temperature outside -100 to 120 °C. A wrong figure inside those ranges is taken on trust.
- A figure with too many decimal places is rejected. Volts may have two, temperatures one, and lengths and coefficients three.
- In the wiring order, a panel id that has a comma or a quote is put in quotes, and its own quotes are doubled.
- Cable is shown to the nearest centimeter. A plan's total is rounded after adding, so it can differ a little from the sum of its rows.
- On the diagram, a wire goes around the center of any panel that it only passes. Wires may cross, and colors repeat after nine strings, so it's the labels that settle which string a panel is in.
- A junction box may be under a panel. If there's no room for "JB" inside it, that's written beside it.
