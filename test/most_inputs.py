#!/usr/bin/env python3
"""The longest list of limits, and the most inputs, are planned safely on a large roof."""

import re
import sys

sys.dont_write_bytecode = True

from jobs import add_currents, example, grid_face, run


def currents_of(sizes, max_amps, **inverter):
    """Plans faces of these sizes with strings of 10 A, and returns each input's current and limit."""
    faces = [grid_face(f"F{face}", [at % 7 for at in range(size)], columns=20) for face, size in enumerate(sizes)]
    job = example("house", faces, strings_per_input=1_000_000, **inverter)
    sheet = run(add_currents(job, 8, 20, max_amps))
    assert "different faces" not in sheet
    return [(int(current), int(limit)) for current, limit in re.findall(r"(\d+)\.00 A +(\d+)\.00 A", sheet)]


# Strings have at most 11 panels, so these faces only stay apart if every input is full.
limits = list(range(30, 150, 10))
assert currents_of([11 * 17] * 6, inputs=12, max_amps=limits) == [(limit, limit) for limit in limits]

assert set(currents_of([500, 500], inputs=1_000_000, max_amps=1000)) == {(10, 1000)}

# Three strings need no fuse, so of these 50, all that don't fit that way go on one input.
for max_amps in [1000, list(range(100, 220, 10))]:
    currents = currents_of([11 * 50], min_volts=380, inputs=12, max_amps=max_amps)
    assert sorted(current for current, _ in currents) == [30] * 11 + [170]
