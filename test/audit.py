#!/usr/bin/env python3
"""Runs the built program, and checks its tables and diagram against the job, as a clerk would.

It shares no code with the program or the old module.
"""

import json
import os
import re
import subprocess
from collections import defaultdict
from decimal import ROUND_DOWN, ROUND_UP, Decimal
from pathlib import Path
from xml.etree import ElementTree

EXAMPLES = Path(__file__).resolve().parent.parent / "examples"
SVG = "{http://www.w3.org/2000/svg}"
HUNDREDTH = Decimal("0.01")


def rows_of(table):
    return [re.split(r"  +", line) for line in table.splitlines()[2:] if "  " in line]


def audit_voltages(equipment, length, printed):
    panel, inverter, cells = equipment["panel"], equipment["inverter"], equipment["cell_temperatures"]
    voc, vmp = length * panel["voc"], length * panel["vmp"]
    cold = voc * (1 + panel["voc_coefficient"] * (cells["coldest"] - 25) / 100)
    hot = vmp * (1 + panel["vmp_coefficient"] * (cells["hottest"] - 25) / 100)
    assert inverter["min_volts"] <= hot and cold <= inverter["max_volts"]
    expected = [voc, cold.quantize(HUNDREDTH, ROUND_UP), vmp, hot.quantize(HUNDREDTH, ROUND_DOWN)]
    assert printed == [f"{volts:.2f} V" for volts in expected]


def measure(face, panels):
    stops = [face["junction_box"], *panels, face["junction_box"]]
    cable = sum(abs(a["x"] - b["x"]) + abs(a["y"] - b["y"]) for a, b in zip(stops, stops[1:]))
    shades = [panel["shade"] for panel in panels]
    return cable, max(shades) * len(shades) - sum(shades)


def audit_diagram(strings):
    """Each string's labels name its panels, and one wire runs through their centers in order."""
    drawn = {}
    for group in ElementTree.parse("plan.svg").iter(SVG + "g"):
        outlines = [rect for rect in group.findall(SVG + "rect") if rect.get("stroke") == "#777"]
        texts = [text.text for text in group.findall(SVG + "text")]
        at = {}
        for rect, label, panel_id in zip(outlines, texts[1::3], texts[2::3]):
            x, y, width, height = (int(rect.get(name)) for name in ["x", "y", "width", "height"])
            at[f"{x + width // 2} {y + height // 2}"] = (label, panel_id)
        for wire in group.findall(SVG + "path[@stroke-width='3']"):
            stops = [at[point] for point in re.findall(r"(\d+ \d+)(?= [LC]|$)", wire.get("d"))]
            drawn[stops[0][0].split("-")[0]] = stops

    assert drawn == {
        name: [(f"{name}-{place}", panel_id) for place, panel_id in enumerate(ids, 1)]
        for name, ids in strings.items()
    }


def audit(path):
    job = json.loads(path.read_text(), parse_float=Decimal)
    output = subprocess.check_output([os.environ["PROGRAM"], path, "plan.svg"], encoding="utf-8")
    voltages, orders, (old, new) = map(rows_of, output.split("\n\n"))
    faces = {face["name"]: face for face in job["faces"]}

    strings, inputs, total_cable, total_penalty = {}, defaultdict(list), 0, 0
    for (name, face, number, length, *volts), order in zip(voltages, orders, strict=True):
        ids = strings[name] = order[3].split(", ")
        on_face = {panel["id"]: panel for panel in faces[face]["panels"]}
        cable, penalty = measure(faces[face], [on_face[panel_id] for panel_id in ids])
        assert order[:3] == [name, f"{cable:.2f} m", str(penalty)] and int(length) == len(ids)
        audit_voltages(job["equipment"], len(ids), volts)
        inputs[int(number)].append(len(ids))
        total_cable += cable
        total_penalty += penalty

    wired = [panel_id for ids in strings.values() for panel_id in ids]
    assert sorted(wired) == sorted(panel["id"] for face in job["faces"] for panel in face["panels"])
    inverter = job["equipment"]["inverter"]
    for number, lengths in inputs.items():
        assert 1 <= number <= inverter["inputs"] and len(lengths) <= inverter["strings_per_input"]
        assert len(set(lengths)) == 1

    assert new == ["New", str(len(strings)), str(len(inputs)), f"{total_cable:.2f} m", str(total_penalty)]
    assert total_penalty < int(old[4]) / 4, "these roofs have shade that regrouping can mostly avoid"
    audit_diagram(strings)


def write_warehouse():
    """Four faces of 253 panels, each shaded by a wall along its left edge."""
    job = json.loads((EXAMPLES / "house.json").read_text())
    job["equipment"]["inverter"].update(min_volts=400, max_volts=1000, inputs=36)
    job["faces"] = [
        {
            "name": name, "panel_width": 1, "panel_height": 2, "junction_box": {"x": 10, "y": -2},
            "panels": [
                {"id": f"{name}{row}.{column}", "x": column, "y": 2 * row, "shade": 48 >> column}
                for row in range(11) for column in range(23)
            ],
        }
        for name in "NESW"
    ]
    path = Path("warehouse.json")
    path.write_text(json.dumps(job))
    return path


for job_path in [EXAMPLES / "shed.json", EXAMPLES / "house.json", write_warehouse()]:
    audit(job_path)
