# Notes

## Open questions
- **May strings from different roof faces share an inverter input?** SPEC.md only asks that they have the same number of panels, so they may. It happens only when the plan's strings wouldn't fit the inputs otherwise. But the search doesn't count it as a cost when it chooses the strings, so examples/house.json gets South and West on one input, where the old plan kept them apart. Forbidding it would make some plans dearer, and refuse others.
- **What is a shade penalty, and how much cable is it worth?** SPEC.md doesn't say. README.md gives the definition and the default weight that were chosen.
- **Should current be checked too?** SPEC.md only speaks of voltage. The job says how many strings an input takes, and that figure is taken on trust.
- **Is any real panel's temperature coefficient nearer zero than -0.15 percent per °C?** Such a figure is rejected as a slipped unit, since it would allow strings that overload the inverter. That catches every fraction, such as -0.003. It catches volts per °C only for panels of up to about 50 V, and above that they look like a percentage. For example, a 68.2 V panel that loses 0.167 V a degree, typed as -0.167, gets strings that show 591 V at -25 °C and really give 612 V. A job could be made to name the unit, but every job file would have to change.

## Rules that must always hold
1. Every panel is in exactly one string, or the plan is refused.
2. No string mixes roof faces.
3. No string is shorter or longer than the old module allows.
4. Strings that share an inverter input have the same number of panels.
5. No string can exceed the inverter's maximum voltage on the coldest day, or fall below its minimum on the hottest.
6. The plan never needs more inputs, or more strings on an input, than the inverter has.
7. The new plan is never worse than an old plan that fits the inverter, counting cable and shade together.

## Other rules
- A job has one panel model and one inverter. For several identical inverters, add up their inputs.
- The same job and weight always give the same plan.
- A string may land exactly on a voltage limit. In the table, cold voltages are rounded up and hot ones down.
- The old module doesn't know how many inputs the inverter has. If it uses too many, its plan is still compared, with a note, and the new plan may then cost more.
- The search for lengths that fit the inputs can give up, as it may with a dozen or more faces and no input to spare. The refusal then says that a plan may exist.
- Strings share an input only when there are more strings than inputs.
- A refused job prints no tables, and leaves any earlier diagram as it was. A diagram is replaced whole, and never replaces the job file.
- A job file is rejected for an unknown field, a repeated panel id or face name, panels that overlap, or no panels at all. Names count as repeated if they differ only in extra spaces, in characters that can't be seen or printed, or in how an accent is encoded. A name with nothing else is blank, and is rejected. Letters that only look alike, such as a Latin and a Cyrillic B, count as different. A face with no panels is left off the diagram.
- It's also rejected for a temperature coefficient outside -1 to -0.15 percent per °C, a voltage above 2,000, a `vmp` that isn't below `voc` at 25 °C and at both of the job's temperatures, or a temperature outside -100 to 120 °C. A wrong figure inside those ranges is taken on trust.
- A figure with too many decimal places is rejected. Volts may have two, temperatures one, and lengths and coefficients three.
- In the wiring order, a panel id that has a comma or a quote is put in quotes, and its own quotes are doubled.
- Cable is shown to the nearest centimeter. A plan's total is rounded after adding, so it can differ a little from the sum of its rows.
- On the diagram, a wire goes around the center of any panel that it only passes. Wires may cross, and colors repeat after nine strings, so it's the labels that settle which string a panel is in.
- A junction box may be under a panel. If there's no room for "JB" inside it, that's written beside it.
