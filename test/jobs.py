"""Builds jobs and runs the built program on them, for the scripts here."""

import json
import os
import subprocess
from pathlib import Path

EXAMPLES = Path(__file__).resolve().parent.parent / "examples"
JOB_FILE = Path("job.json")
DIAGRAM = Path("plan.svg")


def example(name, faces=None, **inverter):
    """One of the example jobs, with any other faces and inverter figures."""
    job = json.loads((EXAMPLES / f"{name}.json").read_text())
    job["equipment"]["inverter"].update(inverter)
    if faces is not None:
        job["faces"] = faces
    return job


def add_currents(job, isc, max_fuse, max_amps):
    job["equipment"]["panel"].update(isc=isc, max_fuse=max_fuse)
    job["equipment"]["inverter"].update(max_amps=max_amps)
    return job


def grid_face(name, shades, columns, box=(0, -2), first=(0, 0)):
    """A panel of 1 by 2 m for each shade, in rows of `columns`. `first` is the first one's center."""
    return {
        "name": name, "panel_width": 1, "panel_height": 2, "junction_box": {"x": box[0], "y": box[1]},
        "panels": [
            {"id": f"{name}.{at}", "x": first[0] + at % columns, "y": first[1] + at // columns * 2, "shade": shade}
            for at, shade in enumerate(shades)
        ],
    }


def run(job, *options):
    """Saves the job as JOB_FILE and has it drawn as DIAGRAM. Returns what was printed."""
    JOB_FILE.write_text(json.dumps(job))
    return subprocess.check_output([os.environ["PROGRAM"], JOB_FILE, DIAGRAM, *options]).decode()
