#!/usr/bin/env python3
"""Runs the built program, and checks its tables and diagram against the job, as a clerk would.

It shares no code with the program or the old module.
"""

import json
import os
import random
import re
import subprocess
import sys
from collections import Counter, defaultdict
from decimal import ROUND_DOWN, ROUND_UP, Decimal
from functools import cache
from math import ceil, floor, inf
from pathlib import Path

sys.dont_write_bytecode = True

from diagram_audit import audit_diagram

EXAMPLES = Path(__file__).resolve().parent.parent / "examples"
HUNDREDTH = Decimal("0.01")
MARGIN = Decimal("1.25")
FUSES = [10, 12, 15, 20, 25, 30, 35, 40]


def rows_of(table):
    return [re.split(r"  +", line.strip()) for line in table.splitlines()[2:] if "  " in line]


def notes_of(table):
    return [line for line in table.splitlines()[2:] if "  " not in line]


def extreme_volts(equipment, length):
    panel, cells = equipment["panel"], equipment["cell_temperatures"]
    cold = length * panel["voc"] * (1 + panel["voc_coefficient"] * (cells["coldest"] - 25) / 100)
    hot = length * panel["vmp"] * (1 + panel["vmp_coefficient"] * (cells["hottest"] - 25) / 100)
    return cold, hot


def audit_voltages(equipment, length, printed):
    panel, inverter = equipment["panel"], equipment["inverter"]
    voc, vmp = length * panel["voc"], length * panel["vmp"]
    cold, hot = extreme_volts(equipment, length)
    assert inverter["min_volts"] <= hot and cold <= inverter["max_volts"]
    expected = [voc, cold.quantize(HUNDREDTH, ROUND_UP), vmp, hot.quantize(HUNDREDTH, ROUND_DOWN)]
    assert printed == [f"{volts:.2f} V" for volts in expected]


def equipment_notes(equipment, shortest, longest):
    panel, inverter, coldest = equipment["panel"], equipment["inverter"], equipment["cell_temperatures"]["coldest"]
    warning = f"The coldest temperature, {coldest:.1f} °C, is above freezing. Check that no minus sign is missing."
    return [
        f"A panel's Voc is {panel['voc']:.2f} V at 25 °C, and changes by {panel['voc_coefficient']:.3f} percent per °C.",
        f"A panel's Vmp is {panel['vmp']:.2f} V at 25 °C, and changes by {panel['vmp_coefficient']:.3f} percent per °C.",
        f"The inverter takes {inverter['min_volts']:.2f} V to {inverter['max_volts']:.2f} V, "
        f"which allows strings of {shortest} to {longest} panels.",
        *([warning] if coldest > 0 else []),
    ]


def measure(face, panels):
    stops = [face["junction_box"], *panels, face["junction_box"]]
    cable = sum(abs(a["x"] - b["x"]) + abs(a["y"] - b["y"]) for a, b in zip(stops, stops[1:]))
    shades = [panel["shade"] for panel in panels]
    return cable, max(shades) * len(shades) - sum(shades)


def inputs_for(kinds, per_input):
    """The inputs that some strings take, if only those of one kind may share."""
    return sum(ceil(count / per_input) for count in Counter(kinds).values())


@cache
def fewest_inputs(size, shortest, longest, per_input):
    """Tries every number of strings of each length on one face."""
    if shortest > longest:
        return inf if size else 0
    return min(
        ceil(count / per_input) + fewest_inputs(size - count * longest, shortest, longest - 1, per_input)
        for count in range(size // longest + 1)
    )


def limit_of(inverter, number):
    limits = inverter["max_amps"]
    return limits[number - 1] if isinstance(limits, list) else limits


def fuse_for(panel, strings):
    """Returns what the sheet should say, or None if these strings need a fuse that can't be had."""
    current = MARGIN * panel["isc"]
    if (strings - 1) * current <= panel["max_fuse"]:
        return "none"
    return next((f"{size} A" for size in FUSES if MARGIN * current <= size <= panel["max_fuse"]), None)


def rooms_of(equipment):
    panel, inverter = equipment["panel"], equipment["inverter"]
    return tuple(
        max(
            strings for strings in range(inverter["strings_per_input"] + 1)
            if "isc" not in panel or strings * MARGIN * panel["isc"] <= limit_of(inverter, number) and fuse_for(panel, strings)
        )
        for number in range(1, inverter["inputs"] + 1)
    )


@cache
def fewest_to_hold(pools, rooms):
    """The inputs that pools of strings take, with no two on one input. It tries each input on every pool."""
    if not pools:
        return 0
    if not rooms:
        return inf
    if set(rooms) == {rooms[0]} != {0}:
        needed = sum(ceil(strings / rooms[0]) for strings in pools)
        return needed if needed <= len(rooms) else inf
    rests = ((*pools[:at], strings - rooms[0], *pools[at + 1:]) for at, strings in enumerate(pools))
    return min(
        fewest_to_hold(pools, rooms[1:]),
        *(1 + fewest_to_hold(tuple(sorted(strings for strings in rest if strings > 0)), rooms[1:]) for rest in rests),
    )


@cache
def fewest_extras(sizes, rooms, shortest, longest, roomiest):
    """The further inputs that keep faces of these sizes apart. It tries each input with every load."""
    if set(rooms) <= {roomiest}:
        return max(0, sum(fewest_inputs(size, shortest, longest, roomiest) for size in sizes) - len(rooms))
    return min(
        fewest_extras(tuple(sorted((*sizes[:at], size - strings * length, *sizes[at + 1:]))), rooms[1:], shortest, longest, roomiest)
        for at, size in enumerate(sizes)
        for length in range(shortest, longest + 1)
        for strings in range(min(rooms[0], size // length) + 1)
    )


@cache
def fewest_fuses(pools, rooms, fused_sizes):
    """Tries each input with every number of strings from every pool."""
    if not rooms:
        return inf if any(pools) else 0
    return min(
        taken * (taken in fused_sizes)
        + fewest_fuses(tuple(sorted((*pools[:at], strings - taken, *pools[at + 1:]))), rooms[1:], fused_sizes)
        for at, strings in enumerate(pools)
        for taken in range(min(strings, rooms[0]) + 1)
    )


def audit_fuse_count(panel, rooms, voltages, is_apart, circuits):
    pools = Counter((face if is_apart else None, length) for _, face, _, length, *_ in voltages)
    fused_sizes = tuple(strings for strings in range(max(rooms) + 1) if fuse_for(panel, strings) != "none")
    shown = sum(fuse != "none" for _, fuse in circuits.values())
    assert shown == fewest_fuses(tuple(pools.values()), rooms, fused_sizes), "no fuse can be saved"


def audit_currents(equipment, voltages, table):
    """Returns each string's input and fuse, by its name."""
    panel, rows, circuits = equipment["panel"], [], {}
    for number in sorted({int(row[2]) for row in voltages}):
        names = [row[0] for row in voltages if int(row[2]) == number]
        current, limit = len(names) * MARGIN * panel["isc"], limit_of(equipment["inverter"], number)
        fuse = fuse_for(panel, len(names))
        assert current <= limit and fuse
        rows.append([str(number), ", ".join(names), f"{current.quantize(HUNDREDTH, ROUND_UP)} A", f"{limit:.2f} A", fuse])
        circuits.update({name: (f"Input {number}", fuse) for name in names})

    assert table.startswith("Currents\n") and rows_of(table) == rows
    assert notes_of(table) == [
        f"A panel's Isc is {panel['isc']:.2f} A, counted at 125 percent, and its largest fuse is {panel['max_fuse']:.2f} A."
    ]
    return circuits


def mixing_notes(voltages, fewest):
    notes = []
    for number in sorted({row[2] for row in voltages}, key=int):
        names, faces = zip(*(row[:2] for row in voltages if row[2] == number))
        if len(set(faces)) > 1:
            notes.append(f"Input {number} has strings from different faces: {', '.join(names)}.")
    return notes and [*notes, f"Keeping the faces apart would take {fewest} inputs."]


def old_plan(job, longest):
    """The old plan snakes along each face's rows, and is cut evenly into the fewest strings.

    Returns its strings' faces and lengths, and its row's cable and shade penalty.
    """
    strings, total_cable, total_penalty = [], 0, 0
    for face in job["faces"]:
        left, snake, direction = sorted(face["panels"], key=lambda panel: panel["y"]), [], 1
        while left:
            row = [panel for panel in left if panel["y"] - left[0]["y"] < Decimal(face["panel_height"]) / 2]
            snake += sorted(row, key=lambda panel: direction * panel["x"])
            left, direction = left[len(row):], -direction
        for strings_left in range(ceil(len(snake) / longest), 0, -1):
            length = ceil(len(snake) / strings_left)
            cable, penalty = measure(face, snake[:length])
            snake = snake[length:]
            strings.append((face["name"], length))
            total_cable += cable
            total_penalty += penalty

    return strings, [f"{total_cable:.2f} m", str(total_penalty)]


def audit_old_plan(job, longest, rooms, is_new_apart, table):
    inverter = job["equipment"]["inverter"]
    strings, figures = old_plan(job, longest)
    lengths = [length for _, length in strings]
    as_wired = inputs_for(lengths, inverter["strings_per_input"])
    shared, apart = (fewest_to_hold(tuple(Counter(kinds).values()), rooms) for kinds in [lengths, strings])
    assert rows_of(table)[0] == ["Old (row by row)", str(len(strings)), str(as_wired if shared == inf else shared), *figures]

    notes = []
    if as_wired > len(rooms):
        notes = [f"The old plan can't be built, since the inverter has only {len(rooms)} input{'s' * (len(rooms) > 1)}."]
    elif shared == inf:
        notes = ["The old plan can't be built, since it would overload an input."]
    elif is_new_apart and apart == inf:
        notes = ["The old plan only fits by putting different faces on one input."]
    assert notes_of(table)[1:] == notes


def audit(path):
    """Returns the old plan's shade penalty and the new one's."""
    job = json.loads(path.read_text(), parse_float=Decimal)
    output = subprocess.check_output([os.environ["PROGRAM"], path, "plan.svg"], encoding="utf-8")
    tables = output.split("\n\n")
    has_currents = "isc" in job["equipment"]["panel"]
    assert len(tables) == 3 + has_currents
    voltages, *_, orders, (old, new) = map(rows_of, tables)
    faces = {face["name"]: face for face in job["faces"]}

    strings, inputs, total_cable, total_penalty = {}, defaultdict(list), 0, 0
    for (name, face, number, length, *volts), order in zip(voltages, orders, strict=True):
        ids = strings[name] = order[3].split(", ")
        on_face = {panel["id"]: panel for panel in faces[face]["panels"]}
        cable, penalty = measure(faces[face], [on_face[panel_id] for panel_id in ids])
        assert order[:3] == [name, f"{cable:.2f} m", str(penalty)] and int(length) == len(ids)
        assert list(on_face).index(ids[0]) <= list(on_face).index(ids[-1]), "the - end comes first in the job"
        audit_voltages(job["equipment"], len(ids), volts)
        inputs[int(number)].append(len(ids))
        total_cable += cable
        total_penalty += penalty

    wired = [panel_id for ids in strings.values() for panel_id in ids]
    assert sorted(wired) == sorted(panel["id"] for face in job["faces"] for panel in face["panels"])
    inverter = job["equipment"]["inverter"]
    rooms = rooms_of(job["equipment"])
    for number, lengths in inputs.items():
        assert 1 <= number <= inverter["inputs"] and len(lengths) <= rooms[number - 1]
        assert len(set(lengths)) == 1
    assert len(inputs) == min(len(strings), sum(room > 0 for room in rooms)), "strings share only if they have to"

    cold, hot = extreme_volts(job["equipment"], 1)
    shortest, longest = ceil(inverter["min_volts"] / hot), floor(inverter["max_volts"] / cold)
    sizes = tuple(len(face["panels"]) for face in job["faces"])
    fewest = len(rooms) + fewest_extras(sizes, tuple(sorted(rooms)), shortest, longest, max(rooms))
    mixing = mixing_notes(voltages, fewest)
    assert bool(mixing) == (fewest > inverter["inputs"]), "faces share an input only if they have to"
    assert notes_of(tables[0]) == equipment_notes(job["equipment"], shortest, longest) + mixing

    audit_old_plan(job, longest, rooms, not mixing, tables[-1])
    assert new == ["New", str(len(strings)), str(len(inputs)), f"{total_cable:.2f} m", str(total_penalty)]

    circuits = audit_currents(job["equipment"], voltages, tables[1]) if has_currents else {}
    if has_currents:
        audit_fuse_count(job["equipment"]["panel"], rooms, voltages, not mixing, circuits)
    audit_diagram("plan.svg", job, strings, circuits, tables)
    return int(old[4]), total_penalty


def write_warehouse():
    """Four faces of 253 panels, each shaded by a wall along its left edge."""
    job = json.loads((EXAMPLES / "house.json").read_text())
    job["equipment"]["inverter"].update(min_volts=400, max_volts=1000, inputs=36)
    job["faces"] = [
        {
            "name": name, "panel_width": 1, "panel_height": 2, "junction_box": {"x": 10, "y": -2},
            "panels": [
                {"id": f"{name}{row}.{column}", "x": column, "y": 2 * row, "shade": 48 >> column}
                for row in range(11) for column in range(23)
            ],
        }
        for name in "NESW"
    ]
    path = Path("warehouse.json")
    path.write_text(json.dumps(job))
    return path


def write_odd_roof():
    """A warm site, empty faces, lone panels, full shade, negative coordinates, and names that look like markup."""
    job = json.loads((EXAMPLES / "shed.json").read_text())
    job["title"] = "<b>Müller & Söhne</b>"
    job["equipment"]["inverter"].update(min_volts=30, inputs=3)
    job["equipment"]["cell_temperatures"].update(coldest=12)
    sizes = {"panel_width": 0.99, "panel_height": 1.65, "junction_box": {"x": 2.5, "y": 4}}
    spots = {
        "Bare": [],
        "<Porch>": [("'P'", -3.21, -0.07, 100)],
        "Also bare": [],
        "Dormer": [("D&1", -1, 0, 0), ("a rather long id", 0.5, 0.3, 99), ("D3", 2, 0, 1), ("D4", -0.4, 2, 2)],
    }
    job["faces"] = [
        {"name": name, **sizes, "panels": [dict(zip(["id", "x", "y", "shade"], spot)) for spot in on_face]}
        for name, on_face in spots.items()
    ]
    path = Path("odd.json")
    path.write_text(json.dumps(job))
    return path


def write_shaded_corners():
    """Two far corners make a string, whose wire has to pass between the other panels' centers."""
    job = json.loads((EXAMPLES / "house.json").read_text())
    job["equipment"]["inverter"].update(min_volts=60)
    del job["faces"][0]
    job["faces"][0]["panels"] = [
        {"id": f"P{place}", "x": 1 + place % 8 * 1.75, "y": place // 8 * 1.1, "shade": 60 * (place in [7, 8])}
        for place in range(16)
    ]
    path = Path("corners.json")
    path.write_text(json.dumps(job))
    return path


def write_tight_roof(sizes, **inverter):
    """Faces of these sizes, on an inverter with few inputs."""
    job = json.loads((EXAMPLES / "shed.json").read_text())
    job["equipment"]["inverter"].update(inverter)
    job["faces"] = [
        {
            "name": f"F{face}", "panel_width": 1, "panel_height": 2, "junction_box": {"x": 0, "y": -2},
            "panels": [{"id": f"P{face}.{place}", "x": place % 3, "y": place // 3 * 2, "shade": place} for place in range(size)],
        }
        for face, size in enumerate(sizes)
    ]
    path = Path("tight.json")
    path.write_text(json.dumps(job))
    return path


def write_random_roof(seed):
    """Upright or sideways panels, in rows that may be staggered, crooked or gappy, with patchy shade."""
    rng = random.Random(seed)
    job = json.loads((EXAMPLES / "house.json").read_text())
    job["equipment"]["inverter"].update(min_volts=rng.choice([30, 200]), inputs=30, strings_per_input=3)
    job["faces"] = []
    for name in "AB":
        width, height = rng.sample([1.05, 1.75], 2)
        columns, stagger, gap = rng.randint(1, 14), rng.choice([0, 0, 0.3, 0.5]), rng.choice([0.002, 0.05, 0.4])
        panels = [
            {
                "id": f"{name}{place}",
                "x": round((place % columns + place // columns % 2 * stagger) * (width + gap), 3),
                "y": round(place // columns * (height + gap) + rng.uniform(0, gap / 2), 3),
                "shade": rng.randrange(60),
            }
            for place in rng.sample(range(50), rng.randint(30, 50))
        ]
        above = rng.choice(panels)
        box = {key: round(above[key] + rng.uniform(-side, side) / 2, 3) for key, side in [("x", width), ("y", height)]}
        job["faces"].append(dict(name=name, panel_width=width, panel_height=height, junction_box=box, panels=panels))
    path = Path(f"random{seed}.json")
    path.write_text(json.dumps(job))
    return path


def add_currents(path, isc, max_fuse, max_amps):
    job = json.loads(path.read_text())
    job["equipment"]["panel"].update(isc=isc, max_fuse=max_fuse)
    job["equipment"]["inverter"].update(max_amps=max_amps)
    path.write_text(json.dumps(job))
    return path


def write_roof_with_currents(seed):
    """Faces that are made of strings which fit some unequal inputs, so that there's always a plan."""
    rng = random.Random(seed)
    isc, max_fuse, per_input = rng.choice([9.6, 11.41, 13.9]), rng.choice([15, 20, 25, 30]), rng.randint(2, 4)
    max_amps = [rng.choice([20, 40, 60])] + [rng.choice([10, 14.26, 20, 26, 40, 60]) for _ in range(rng.randint(1, 4))]
    rng.shuffle(max_amps)
    inverter = dict(min_volts=90, max_volts=340, inputs=len(max_amps), strings_per_input=per_input)
    rooms = rooms_of({"panel": {"isc": Decimal(str(isc)), "max_fuse": max_fuse}, "inverter": {**inverter, "max_amps": max_amps}})

    sizes = [0] * rng.randint(1, 4)
    for room in rooms:
        length, face = rng.randint(3, 6), rng.randrange(len(sizes))
        for _ in range(room):
            sizes[face if seed % 2 else rng.randrange(len(sizes))] += length
    return add_currents(write_tight_roof(sizes, **inverter), isc, max_fuse, max_amps)


def write_roof_with_fuses(seed):
    """Strings of two panels, about two or three for each input, on inputs that take two without fuses."""
    rng = random.Random(seed)
    inputs = rng.randint(2, 5)
    max_amps = [rng.choice([60, 72, 110]) for _ in range(inputs)]
    sizes = [0] * rng.randint(1, 6)
    for _ in range(rng.randint(2 * inputs, 3 * inputs)):
        sizes[rng.randrange(len(sizes))] += 2
    path = write_tight_roof(sizes, max_volts=120, inputs=inputs, strings_per_input=6)
    return add_currents(path, 13.9, 25, max_amps if seed % 2 else max_amps[0])


for job_path in [EXAMPLES / "shed.json", EXAMPLES / "house.json", write_warehouse(), write_odd_roof(), write_shaded_corners()]:
    old_penalty, new_penalty = audit(job_path)
    assert new_penalty < old_penalty / 4, "these roofs have shade that regrouping can mostly avoid"

# These have two mixed inputs, a note that's wider than any table, and an old plan that has to mix.
audit(write_tight_roof([5, 2, 3, 2], strings_per_input=3))
audit(write_tight_roof([2] * 60, inputs=1, strings_per_input=60))
audit(write_tight_roof([9, 4], min_volts=90, max_volts=280, strings_per_input=3))

for seed in range(100):
    try:
        audit(write_random_roof(seed))
    except AssertionError as error:
        error.add_note(f"on the random roof with seed {seed}")
        raise

# These have 60 fuses on one input, inputs with three digits, and twelve rooms that all differ.
audit(add_currents(write_tight_roof([2] * 60, inputs=1, strings_per_input=60), 8, 20, 1000))
audit(add_currents(write_tight_roof([2] * 110, inputs=120), 13.9, 25, 20))
audit(add_currents(write_tight_roof([100], inputs=12, strings_per_input=12), 8, 20, list(range(10, 130, 10))))

for seed in range(100):
    try:
        audit(write_roof_with_currents(seed))
    except AssertionError as error:
        error.add_note(f"on the roof with currents with seed {seed}")
        raise

for seed in range(50):
    try:
        audit(write_roof_with_fuses(seed))
    except AssertionError as error:
        error.add_note(f"on the roof with fuses with seed {seed}")
        raise
