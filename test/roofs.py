"""The jobs that audit.py checks."""

import random
from decimal import Decimal

from jobs import add_currents, example, grid_face
from model import rooms_of


def warehouse():
    """Four faces of 253 panels, each shaded by a wall along its left edge."""
    faces = [grid_face(name, [48 >> column for column in range(23)] * 11, columns=23, box=(10, -2)) for name in "NESW"]
    return example("house", faces, min_volts=400, max_volts=1000, inputs=36)


def odd_roof():
    """A warm site, empty faces, lone panels, full shade, negative coordinates, and names that look like markup."""
    job = example("shed", min_volts=30, inputs=3)
    job["title"] = "<b>Müller & Söhne</b>"
    job["equipment"]["cell_temperatures"].update(coldest=12)
    sizes = {"panel_width": 0.99, "panel_height": 1.65, "junction_box": {"x": 2.5, "y": 4}}
    spots = {
        "Bare": [],
        "<Porch>": [("'P'", -3.21, -0.07, 100)],
        "Also bare": [],
        "Dormer": [("D&1", -1, 0, 0), ("a rather long id", 0.5, 0.3, 99), ("D3", 2, 0, 1), ("D4", -0.4, 2, 2)],
    }
    job["faces"] = [
        {"name": name, **sizes, "panels": [dict(zip(["id", "x", "y", "shade"], spot)) for spot in on_face]}
        for name, on_face in spots.items()
    ]
    return job


def shaded_corners():
    """Two far corners make a string, whose wire has to pass between the other panels' centers."""
    job = example("house", min_volts=60)
    del job["faces"][0]
    job["faces"][0]["panels"] = [
        {"id": f"P{place}", "x": 1 + place % 8 * 1.75, "y": place // 8 * 1.1, "shade": 60 * (place in [7, 8])}
        for place in range(16)
    ]
    return job


def tight_roof(sizes, **inverter):
    """Faces of these sizes, on an inverter with few inputs."""
    return example("shed", [grid_face(f"F{face}", range(size), columns=3) for face, size in enumerate(sizes)], **inverter)


def random_roof(seed):
    """Upright or sideways panels, in rows that may be staggered, crooked or gappy, with patchy shade."""
    rng = random.Random(seed)
    job = example("house", min_volts=rng.choice([30, 200]), inputs=30, strings_per_input=3)
    job["faces"] = []
    for name in "AB":
        width, height = rng.sample([1.05, 1.75], 2)
        columns, stagger, gap = rng.randint(1, 14), rng.choice([0, 0, 0.3, 0.5]), rng.choice([0.002, 0.05, 0.4])
        panels = [
            {
                "id": f"{name}{place}",
                "x": round((place % columns + place // columns % 2 * stagger) * (width + gap), 3),
                "y": round(place // columns * (height + gap) + rng.uniform(0, gap / 2), 3),
                "shade": rng.randrange(60),
            }
            for place in rng.sample(range(50), rng.randint(30, 50))
        ]
        above = rng.choice(panels)
        box = {key: round(above[key] + rng.uniform(-side, side) / 2, 3) for key, side in [("x", width), ("y", height)]}
        job["faces"].append(dict(name=name, panel_width=width, panel_height=height, junction_box=box, panels=panels))
    return job


def roof_with_currents(seed):
    """Faces that are made of strings which fit some unequal inputs, so that there's always a plan."""
    rng = random.Random(seed)
    isc, max_fuse, per_input = rng.choice([9.6, 11.41, 13.9]), rng.choice([15, 20, 25, 30]), rng.randint(2, 4)
    max_amps = [rng.choice([20, 40, 60])] + [rng.choice([10, 14.26, 20, 26, 40, 60]) for _ in range(rng.randint(1, 4))]
    rng.shuffle(max_amps)
    inverter = dict(min_volts=90, max_volts=340, inputs=len(max_amps), strings_per_input=per_input)
    rooms = rooms_of({"panel": {"isc": Decimal(str(isc)), "max_fuse": max_fuse}, "inverter": {**inverter, "max_amps": max_amps}})

    sizes = [0] * rng.randint(1, 4)
    for room in rooms:
        length, face = rng.randint(3, 6), rng.randrange(len(sizes))
        for _ in range(room):
            sizes[face if seed % 2 else rng.randrange(len(sizes))] += length
    return add_currents(tight_roof(sizes, **inverter), isc, max_fuse, max_amps)


def roof_with_fuses(seed):
    """Strings of two panels, about two or three for each input, on inputs that take two without fuses."""
    rng = random.Random(seed)
    inputs = rng.randint(2, 5)
    max_amps = [rng.choice([60, 72, 110]) for _ in range(inputs)]
    sizes = [0] * rng.randint(1, 6)
    for _ in range(rng.randint(2 * inputs, 3 * inputs)):
        sizes[rng.randrange(len(sizes))] += 2
    job = tight_roof(sizes, max_volts=120, inputs=inputs, strings_per_input=6)
    return add_currents(job, 13.9, 25, max_amps if seed % 2 else max_amps[0])
