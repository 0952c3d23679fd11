#!/usr/bin/env python3
"""Runs the built program, and checks its tables and diagram against the job, as a clerk would.

It shares no code with the program or the old module.
"""

import json
import re
import sys
from collections import Counter, defaultdict
from decimal import ROUND_DOWN, ROUND_UP, Decimal
from math import ceil, floor, inf

sys.dont_write_bytecode = True

import roofs
from diagram_audit import audit_diagram
from jobs import DIAGRAM, JOB_FILE, add_currents, example, run
from model import (
    MARGIN, extreme_volts, fewest_extras, fewest_fuses, fewest_to_hold, fuse_for, inputs_for, limit_of, measure,
    old_plan, rooms_of,
)

HUNDREDTH = Decimal("0.01")


def rows_of(table):
    return [re.split(r"  +", line.strip()) for line in table.splitlines()[2:] if "  " in line]


def notes_of(table):
    return [line for line in table.splitlines()[2:] if "  " not in line]


def audit_voltages(equipment, length, printed):
    panel, inverter = equipment["panel"], equipment["inverter"]
    voc, vmp = length * panel["voc"], length * panel["vmp"]
    cold, hot = extreme_volts(equipment, length)
    assert inverter["min_volts"] <= hot and cold <= inverter["max_volts"]
    expected = [voc, cold.quantize(HUNDREDTH, ROUND_UP), vmp, hot.quantize(HUNDREDTH, ROUND_DOWN)]
    assert printed == [f"{volts:.2f} V" for volts in expected]


def equipment_notes(equipment, shortest, longest):
    panel, inverter, coldest = equipment["panel"], equipment["inverter"], equipment["cell_temperatures"]["coldest"]
    warning = f"The coldest temperature, {coldest:.1f} °C, is above freezing. Check that no minus sign is missing."
    return [
        f"A panel's Voc is {panel['voc']:.2f} V at 25 °C, and changes by {panel['voc_coefficient']:.3f} percent per °C.",
        f"A panel's Vmp is {panel['vmp']:.2f} V at 25 °C, and changes by {panel['vmp_coefficient']:.3f} percent per °C.",
        f"The inverter takes {inverter['min_volts']:.2f} V to {inverter['max_volts']:.2f} V, "
        f"which allows strings of {shortest} to {longest} panels.",
        *([warning] if coldest > 0 else []),
    ]


def audit_fuse_count(panel, rooms, voltages, is_apart, circuits):
    pools = Counter((face if is_apart else None, length) for _, face, _, length, *_ in voltages)
    fused_sizes = tuple(strings for strings in range(max(rooms) + 1) if fuse_for(panel, strings) != "none")
    shown = sum(fuse != "none" for _, fuse in circuits.values())
    assert shown == fewest_fuses(tuple(pools.values()), rooms, fused_sizes), "no fuse can be saved"


def audit_currents(equipment, voltages, table):
    """Returns each string's input and fuse, by its name."""
    panel, rows, circuits = equipment["panel"], [], {}
    for number in sorted({int(row[2]) for row in voltages}):
        names = [row[0] for row in voltages if int(row[2]) == number]
        current, limit = len(names) * MARGIN * panel["isc"], limit_of(equipment["inverter"], number)
        fuse = fuse_for(panel, len(names))
        assert current <= limit and fuse
        rows.append([str(number), ", ".join(names), f"{current.quantize(HUNDREDTH, ROUND_UP)} A", f"{limit:.2f} A", fuse])
        circuits.update({name: (f"Input {number}", fuse) for name in names})

    assert table.startswith("Currents\n") and rows_of(table) == rows
    assert notes_of(table) == [
        f"A panel's Isc is {panel['isc']:.2f} A, counted at 125 percent, and its largest fuse is {panel['max_fuse']:.2f} A."
    ]
    return circuits


def mixing_notes(voltages, fewest):
    notes = []
    for number in sorted({row[2] for row in voltages}, key=int):
        names, faces = zip(*(row[:2] for row in voltages if row[2] == number))
        if len(set(faces)) > 1:
            notes.append(f"Input {number} has strings from different faces: {', '.join(names)}.")
    return notes and [*notes, f"Keeping the faces apart would take {fewest} inputs."]


def audit_old_plan(job, longest, rooms, is_new_apart, table):
    inverter = job["equipment"]["inverter"]
    strings, figures = old_plan(job, longest)
    lengths = [length for _, length in strings]
    as_wired = inputs_for(lengths, inverter["strings_per_input"])
    shared, apart = (fewest_to_hold(tuple(Counter(kinds).values()), rooms) for kinds in [lengths, strings])
    assert rows_of(table)[0] == ["Old (row by row)", str(len(strings)), str(as_wired if shared == inf else shared), *figures]

    notes = []
    if as_wired > len(rooms):
        notes = [f"The old plan can't be built, since the inverter has only {len(rooms)} input{'s' * (len(rooms) > 1)}."]
    elif shared == inf:
        notes = ["The old plan can't be built, since it would overload an input."]
    elif is_new_apart and apart == inf:
        notes = ["The old plan only fits by putting different faces on one input."]
    assert notes_of(table)[1:] == notes


def audit(job):
    """Returns the old plan's shade penalty and the new one's."""
    tables = run(job).split("\n\n")
    job = json.loads(JOB_FILE.read_text(), parse_float=Decimal)  # The figures have to be exact.
    has_currents = "isc" in job["equipment"]["panel"]
    assert len(tables) == 3 + has_currents
    voltages, *_, orders, (old, new) = map(rows_of, tables)
    faces = {face["name"]: face for face in job["faces"]}

    strings, inputs, total_cable, total_penalty = {}, defaultdict(list), 0, 0
    for (name, face, number, length, *volts), order in zip(voltages, orders, strict=True):
        ids = strings[name] = order[3].split(", ")
        on_face = {panel["id"]: panel for panel in faces[face]["panels"]}
        cable, penalty = measure(faces[face], [on_face[panel_id] for panel_id in ids])
        assert order[:3] == [name, f"{cable:.2f} m", str(penalty)] and int(length) == len(ids)
        assert list(on_face).index(ids[0]) <= list(on_face).index(ids[-1]), "the - end comes first in the job"
        audit_voltages(job["equipment"], len(ids), volts)
        inputs[int(number)].append(len(ids))
        total_cable += cable
        total_penalty += penalty

    wired = [panel_id for ids in strings.values() for panel_id in ids]
    assert sorted(wired) == sorted(panel["id"] for face in job["faces"] for panel in face["panels"])
    inverter = job["equipment"]["inverter"]
    rooms = rooms_of(job["equipment"])
    for number, lengths in inputs.items():
        assert 1 <= number <= inverter["inputs"] and len(lengths) <= rooms[number - 1]
        assert len(set(lengths)) == 1
    assert len(inputs) == min(len(strings), sum(room > 0 for room in rooms)), "strings share only if they have to"

    cold, hot = extreme_volts(job["equipment"], 1)
    shortest, longest = ceil(inverter["min_volts"] / hot), floor(inverter["max_volts"] / cold)
    sizes = tuple(len(face["panels"]) for face in job["faces"])
    fewest = len(rooms) + fewest_extras(sizes, tuple(sorted(rooms)), shortest, longest, max(rooms))
    mixing = mixing_notes(voltages, fewest)
    assert bool(mixing) == (fewest > inverter["inputs"]), "faces share an input only if they have to"
    assert notes_of(tables[0]) == equipment_notes(job["equipment"], shortest, longest) + mixing

    audit_old_plan(job, longest, rooms, not mixing, tables[-1])
    assert new == ["New", str(len(strings)), str(len(inputs)), f"{total_cable:.2f} m", str(total_penalty)]

    circuits = audit_currents(job["equipment"], voltages, tables[1]) if has_currents else {}
    if has_currents:
        audit_fuse_count(job["equipment"]["panel"], rooms, voltages, not mixing, circuits)
    audit_diagram(DIAGRAM, job, strings, circuits, tables)
    return int(old[4]), total_penalty


for shaded in [example("shed"), example("house"), roofs.warehouse(), roofs.odd_roof(), roofs.shaded_corners()]:
    old_penalty, new_penalty = audit(shaded)
    assert new_penalty < old_penalty / 4, "these roofs have shade that regrouping can mostly avoid"

# These have two mixed inputs, a note that's wider than any table, and an old plan that has to mix.
audit(roofs.tight_roof([5, 2, 3, 2], strings_per_input=3))
audit(roofs.tight_roof([2] * 60, inputs=1, strings_per_input=60))
audit(roofs.tight_roof([9, 4], min_volts=90, max_volts=280, strings_per_input=3))

# These have 60 fuses on one input, inputs with three digits, and twelve rooms that all differ.
audit(add_currents(roofs.tight_roof([2] * 60, inputs=1, strings_per_input=60), 8, 20, 1000))
audit(add_currents(roofs.tight_roof([2] * 110, inputs=120), 13.9, 25, 20))
audit(add_currents(roofs.tight_roof([100], inputs=12, strings_per_input=12), 8, 20, list(range(10, 130, 10))))

for draw, count in [(roofs.random_roof, 100), (roofs.roof_with_currents, 100), (roofs.roof_with_fuses, 50)]:
    for seed in range(count):
        try:
            audit(draw(seed))
        except AssertionError as error:
            error.add_note(f"on {draw.__name__}({seed})")
            raise
