#!/usr/bin/env python3
"""A plain face on two inputs comes within 2% of the cable that's known to do."""

import re
import sys

sys.dont_write_bytecode = True

from jobs import example, grid_face, run


def check_cable(known, rows, columns, box_y, **inverter):
    face = grid_face("Plain", [0] * rows * columns, columns, box=(0, box_y), first=(0.5, 1))
    sheet = run(example("shed", [face], inputs=2, **inverter))
    cable = float(re.search(r"^New .* ([\d.]+) m ", sheet, re.MULTILINE)[1])
    assert cable <= known * 1.02, f"{rows} rows of {columns} got {cable} m, where {known} m will do"


check_cable(575, rows=6, columns=20, box_y=-20, min_volts=160, max_volts=1049.75, strings_per_input=5)
check_cable(309, rows=6, columns=20, box_y=-1, min_volts=160, max_volts=1049.75, strings_per_input=5)
check_cable(840, rows=7, columns=27, box_y=-10, min_volts=200, max_volts=1000, strings_per_input=7)
