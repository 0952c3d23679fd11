# Notes

## Open questions
- **May strings from different roof faces share an inverter input?** SPEC.md only asks that they have the same number of panels, so they may. It happens only when the plan's strings wouldn't fit the inputs otherwise.
- **What is a shade penalty, and how much cable is it worth?** SPEC.md doesn't say. README.md gives the definition and the default weight that were chosen.
- **Should current be checked too?** SPEC.md only speaks of voltage. The job says how many strings an input takes, and that figure is taken on trust.

## Rules that must always hold
1. Every panel is in exactly one string, or the plan is refused.
2. No string mixes roof faces.
3. No string is shorter or longer than the old module allows.
4. Strings that share an inverter input have the same number of panels.
5. No string can exceed the inverter's maximum voltage on the coldest day, or fall below its minimum on the hottest.
6. The plan never needs more inputs, or more strings on an input, than the inverter has.
7. The new plan is never worse than an old plan that fits the inverter, counting cable and shade together.
