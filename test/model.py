"""What audit.py works out for itself from a job. It shares no code with the program or the old module."""

from collections import Counter
from decimal import Decimal
from functools import cache
from math import ceil, inf

MARGIN = Decimal("1.25")
FUSES = [10, 12, 15, 20, 25, 30, 35, 40]


def extreme_volts(equipment, length):
    panel, cells = equipment["panel"], equipment["cell_temperatures"]
    cold = length * panel["voc"] * (1 + panel["voc_coefficient"] * (cells["coldest"] - 25) / 100)
    hot = length * panel["vmp"] * (1 + panel["vmp_coefficient"] * (cells["hottest"] - 25) / 100)
    return cold, hot


def measure(face, panels):
    stops = [face["junction_box"], *panels, face["junction_box"]]
    cable = sum(abs(a["x"] - b["x"]) + abs(a["y"] - b["y"]) for a, b in zip(stops, stops[1:]))
    shades = [panel["shade"] for panel in panels]
    return cable, max(shades) * len(shades) - sum(shades)


def inputs_for(kinds, per_input):
    """The inputs that some strings take, if only those of one kind may share."""
    return sum(ceil(count / per_input) for count in Counter(kinds).values())


@cache
def fewest_inputs(size, shortest, longest, per_input):
    """Tries every number of strings of each length on one face."""
    if shortest > longest:
        return inf if size else 0
    return min(
        ceil(count / per_input) + fewest_inputs(size - count * longest, shortest, longest - 1, per_input)
        for count in range(size // longest + 1)
    )


def limit_of(inverter, number):
    limits = inverter["max_amps"]
    return limits[number - 1] if isinstance(limits, list) else limits


def fuse_for(panel, strings):
    """Returns what the sheet should say, or None if these strings need a fuse that can't be had."""
    current = MARGIN * panel["isc"]
    if (strings - 1) * current <= panel["max_fuse"]:
        return "none"
    return next((f"{size} A" for size in FUSES if MARGIN * current <= size <= panel["max_fuse"]), None)


def rooms_of(equipment):
    panel, inverter = equipment["panel"], equipment["inverter"]
    return tuple(
        max(
            strings for strings in range(inverter["strings_per_input"] + 1)
            if "isc" not in panel or strings * MARGIN * panel["isc"] <= limit_of(inverter, number) and fuse_for(panel, strings)
        )
        for number in range(1, inverter["inputs"] + 1)
    )


@cache
def fewest_to_hold(pools, rooms):
    """The inputs that pools of strings take, with no two on one input. It tries each input on every pool."""
    if not pools:
        return 0
    if not rooms:
        return inf
    if set(rooms) == {rooms[0]} != {0}:
        needed = sum(ceil(strings / rooms[0]) for strings in pools)
        return needed if needed <= len(rooms) else inf
    rests = ((*pools[:at], strings - rooms[0], *pools[at + 1:]) for at, strings in enumerate(pools))
    return min(
        fewest_to_hold(pools, rooms[1:]),
        *(1 + fewest_to_hold(tuple(sorted(strings for strings in rest if strings > 0)), rooms[1:]) for rest in rests),
    )


@cache
def fewest_extras(sizes, rooms, shortest, longest, roomiest):
    """The further inputs that keep faces of these sizes apart. It tries each input with every load."""
    if set(rooms) <= {roomiest}:
        return max(0, sum(fewest_inputs(size, shortest, longest, roomiest) for size in sizes) - len(rooms))
    return min(
        fewest_extras(tuple(sorted((*sizes[:at], size - strings * length, *sizes[at + 1:]))), rooms[1:], shortest, longest, roomiest)
        for at, size in enumerate(sizes)
        for length in range(shortest, longest + 1)
        for strings in range(min(rooms[0], size // length) + 1)
    )


@cache
def fewest_fuses(pools, rooms, fused_sizes):
    """Tries each input with every number of strings from every pool."""
    if not rooms:
        return inf if any(pools) else 0
    return min(
        taken * (taken in fused_sizes)
        + fewest_fuses(tuple(sorted((*pools[:at], strings - taken, *pools[at + 1:]))), rooms[1:], fused_sizes)
        for at, strings in enumerate(pools)
        for taken in range(min(strings, rooms[0]) + 1)
    )


def old_plan(job, longest):
    """The old plan snakes along each face's rows, and is cut evenly into the fewest strings.

    Returns its strings' faces and lengths, and its row's cable and shade penalty.
    """
    strings, total_cable, total_penalty = [], 0, 0
    for face in job["faces"]:
        left, snake, direction = sorted(face["panels"], key=lambda panel: panel["y"]), [], 1
        while left:
            row = [panel for panel in left if panel["y"] - left[0]["y"] < Decimal(face["panel_height"]) / 2]
            snake += sorted(row, key=lambda panel: direction * panel["x"])
            left, direction = left[len(row):], -direction
        for strings_left in range(ceil(len(snake) / longest), 0, -1):
            length = ceil(len(snake) / strings_left)
            cable, penalty = measure(face, snake[:length])
            snake = snake[length:]
            strings.append((face["name"], length))
            total_cable += cable
            total_penalty += penalty

    return strings, [f"{total_cable:.2f} m", str(total_penalty)]
