#!/usr/bin/env python3
"""Any ASCII name stays on the sheet and clear of its neighbors, as measured in DejaVu Sans itself."""

import json
import os
import random
import sys
from pathlib import Path
from xml.etree import ElementTree

sys.dont_write_bytecode = True

from dejavu import find_fonts
from diagram_audit import having, lines_of, shapes_in
from jobs import DIAGRAM, example, run

ASCII = [chr(code) for code in range(128)]
FONTS = find_fonts()


def ends_of(text):
    width = FONTS[text.get("font-weight")].width(text.text, int(text.get("font-size")))
    left = text.x - {"start": 0, "middle": width / 2, "end": width}[text.get("text-anchor")]
    return left, left + width


def check_sheet(name, replacement):
    """Draws the shed with one of its names replaced."""
    run(json.loads(json.dumps(example("shed")).replace(json.dumps(name), json.dumps(replacement))))
    root = ElementTree.parse(DIAGRAM).getroot()
    _background, sheet = root
    texts = having(shapes_in(sheet), "text")
    for text in texts:
        left, right = ends_of(text)
        assert 0 <= left and right <= int(root.get("width")), f"{text.text} ends at {right:.0f} of {root.get('width')}"
    for line in lines_of(texts):
        for text, following in zip(line, line[1:]):
            assert ends_of(text)[1] < ends_of(following)[0], f"{text.text} runs into {following.text}"


if FONTS is None:
    Path(os.environ["SKIP_FILE"]).write_text("DejaVu Sans isn't installed")
    sys.exit()

check_sheet("Garden shed", "PROPOSED ROOF MOUNTED PHOTOVOLTAIC SYSTEM FOR 1400 NORTH MEADOW ROAD, WOODMONT")

rng = random.Random(1)
for name in ["Garden shed", "Front", "F2"]:
    check_sheet(name, "W" * 60)
    for _ in range(20):
        check_sheet(name, "x" + "".join(rng.choices(rng.sample(ASCII, 3), k=rng.randrange(200))))

# In so long a run, the sheet's margin can't hide even a slightly wrong width. A face's name is
# written in both weights.
for char in ASCII:
    check_sheet("Front", f"x{char * 2000}x")
