#!/usr/bin/env python3
"""The same job and weight give the same tables and diagram, on one core or on all of them."""

import os
import sys

sys.dont_write_bytecode = True

from jobs import DIAGRAM, example, grid_face, run


def field():
    """A roof with so many plans, and so many ties, that a search with other luck ends elsewhere."""
    faces = [
        grid_face(name, [at * at % 7 * 5 for at in range(size)], columns=8)
        for name, size in [("N", 64), ("E", 26), ("S", 17), ("W", 9)]
    ]
    return example("house", faces, inputs=6, strings_per_input=2)


def outcome_on(cores, job, weight):
    os.sched_setaffinity(0, cores)
    return run(job, "--shade-weight", weight), DIAGRAM.read_bytes()


all_cores = os.sched_getaffinity(0)
for name, job in [("the house", example("house")), ("the field", field())]:
    for weight in ["0", "0.25"]:
        outcomes = {outcome_on(cores, job, weight) for cores in [all_cores, all_cores, {min(all_cores)}]}
        assert len(outcomes) == 1, f"{name} got {len(outcomes)} plans with a weight of {weight}"
