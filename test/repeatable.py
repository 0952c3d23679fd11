#!/usr/bin/env python3
"""The same job and weight give the same tables and diagram, on one core or on all of them."""

import json
import os
import subprocess
from pathlib import Path

HOUSE = Path(__file__).resolve().parent.parent / "examples" / "house.json"


def write_field():
    """A roof with so many plans, and so many ties, that a search with other luck ends elsewhere."""
    job = json.loads(HOUSE.read_text())
    job["equipment"]["inverter"].update(inputs=6, strings_per_input=2)
    job["faces"] = [
        {
            "name": name, "panel_width": 1, "panel_height": 2, "junction_box": {"x": 0, "y": -2},
            "panels": [
                {"id": f"{name}{index}", "x": index % 8, "y": index // 8 * 2, "shade": index * index % 7 * 5}
                for index in range(size)
            ],
        }
        for name, size in [("N", 64), ("E", 26), ("S", 17), ("W", 9)]
    ]
    path = Path("field.json")
    path.write_text(json.dumps(job))
    return path


def run(job, weight, cores):
    os.sched_setaffinity(0, cores)
    tables = subprocess.check_output([os.environ["PROGRAM"], job, "plan.svg", "--shade-weight", weight])
    return tables, Path("plan.svg").read_bytes()


all_cores = os.sched_getaffinity(0)
for job in [HOUSE, write_field()]:
    for weight in ["0", "0.25"]:
        outcomes = {run(job, weight, cores) for cores in [all_cores, all_cores, {min(all_cores)}]}
        assert len(outcomes) == 1, f"{job.name} got {len(outcomes)} plans with a weight of {weight}"
