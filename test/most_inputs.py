#!/usr/bin/env python3
"""The longest list of limits, and the most inputs, are planned safely on a large roof."""

import json
import os
import re
import subprocess
from pathlib import Path

HOUSE = Path(__file__).resolve().parent.parent / "examples" / "house.json"


def currents_of(sizes, **inverter):
    """Plans faces of these sizes with strings of 10 A, and returns each input's current and limit."""
    job = json.loads(HOUSE.read_text())
    job["equipment"]["panel"].update(isc=8, max_fuse=20)
    job["equipment"]["inverter"].update(strings_per_input=1_000_000, **inverter)
    job["faces"] = [
        {
            "name": f"F{face}", "panel_width": 1, "panel_height": 2, "junction_box": {"x": 0, "y": -2},
            "panels": [{"id": f"P{face}.{at}", "x": at % 20, "y": at // 20 * 2, "shade": at % 7} for at in range(size)],
        }
        for face, size in enumerate(sizes)
    ]
    Path("large.json").write_text(json.dumps(job))
    sheet = subprocess.check_output([os.environ["PROGRAM"], "large.json", "plan.svg"], encoding="utf-8")
    assert "different faces" not in sheet
    return [(int(current), int(limit)) for current, limit in re.findall(r"(\d+)\.00 A +(\d+)\.00 A", sheet)]


# Strings have at most 11 panels, so these faces only stay apart if every input is full.
limits = list(range(30, 150, 10))
assert currents_of([11 * 17] * 6, inputs=12, max_amps=limits) == [(limit, limit) for limit in limits]

assert set(currents_of([500, 500], inputs=1_000_000, max_amps=1000)) == {(10, 1000)}

# Three strings need no fuse, so of these 50, all that don't fit that way go on one input.
for max_amps in [1000, list(range(100, 220, 10))]:
    currents = currents_of([11 * 50], min_volts=380, inputs=12, max_amps=max_amps)
    assert sorted(current for current, _ in currents) == [30] * 11 + [170]
