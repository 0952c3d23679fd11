#!/usr/bin/env python3
"""A plain face on two inputs comes within 2% of the cable that's known to do."""

import json
import os
import re
import subprocess
from pathlib import Path

SHED = Path(__file__).resolve().parent.parent / "examples" / "shed.json"


def check_cable(known, rows, columns, box_y, **inverter):
    job = json.loads(SHED.read_text())
    job["equipment"]["inverter"].update(inputs=2, **inverter)
    job["faces"] = [
        {
            "name": "Plain", "panel_width": 1, "panel_height": 2, "junction_box": {"x": 0, "y": box_y},
            "panels": [
                {"id": f"P{row}.{column}", "x": column + 0.5, "y": 2 * row + 1, "shade": 0}
                for row in range(rows) for column in range(columns)
            ],
        }
    ]
    Path("plain.json").write_text(json.dumps(job))
    sheet = subprocess.check_output([os.environ["PROGRAM"], "plain.json", "plan.svg"], encoding="utf-8")
    cable = float(re.search(r"^New .* ([\d.]+) m ", sheet, re.MULTILINE)[1])
    assert cable <= known * 1.02, f"{rows} rows of {columns} got {cable} m, where {known} m will do"


check_cable(575, rows=6, columns=20, box_y=-20, min_volts=160, max_volts=1049.75, strings_per_input=5)
check_cable(309, rows=6, columns=20, box_y=-1, min_volts=160, max_volts=1049.75, strings_per_input=5)
check_cable(840, rows=7, columns=27, box_y=-10, min_volts=200, max_volts=1000, strings_per_input=7)
