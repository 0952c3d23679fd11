"""The old stringing module: allowed string lengths, and row-by-row wiring.

It knows nothing of Stet or of shade. Electrical figures may be ints, Decimals or Fractions, and
the arithmetic on them is exact, so a string that lands right on a limit is allowed.
"""

import math
from collections import namedtuple
from fractions import Fraction

RATED_CELSIUS = 25  # Datasheets give voltages at this cell temperature.

# x and y are the panel's center, with y growing down the roof. Any one unit of length will do.
Panel = namedtuple("Panel", "name face x y height")

# `input` counts from 0, and `panels` has the panels' names in wiring order.
String = namedtuple("String", "input panels")


class UnwirableFace(Exception):
    """A face's panels can't be divided into strings of the allowed lengths."""

    def __init__(self, face):
        super().__init__(f"face {face} can't be divided into strings")
        self.face = face


def volts_at(rated_volts, percent_per_degree, celsius):
    change = Fraction(percent_per_degree) / 100 * (Fraction(celsius) - RATED_CELSIUS)
    return Fraction(rated_volts) * (1 + change)


def allowed_lengths(*, voc, vmp, voc_coefficient, vmp_coefficient, coldest, hottest, min_volts, max_volts):
    """Returns (shortest, longest). If no length suits the inverter, shortest is the greater."""
    shortest = math.ceil(Fraction(min_volts) / volts_at(vmp, vmp_coefficient, hottest))
    longest = math.floor(Fraction(max_volts) / volts_at(voc, voc_coefficient, coldest))
    return shortest, longest


def rows_of(panels):
    """Groups panels from the top down. A row is all within half a panel of its highest one."""
    rows = []
    for panel in sorted(panels, key=lambda panel: panel.y):
        if rows and 2 * (panel.y - rows[-1][0].y) < panel.height:
            rows[-1].append(panel)
        else:
            rows.append([panel])
    return rows


def snake(panels):
    """Orders panels left to right along the top row, back along the next, and so on."""
    path = []
    for number, row in enumerate(rows_of(panels)):
        path += sorted(row, key=lambda panel: panel.x, reverse=number % 2 == 1)
    return path


def cut_evenly(path, longest):
    """Cuts a path into the fewest pieces that are short enough, with the longer pieces first."""
    count = math.ceil(len(path) / longest)
    length, extra = divmod(len(path), count)
    cuts = [number * length + min(number, extra) for number in range(count + 1)]
    return [path[start:end] for start, end in zip(cuts, cuts[1:])]


def number_inputs(lengths, strings_per_input):
    """Gives each string the input that has room for its length, or else a new one."""
    free_places = {}
    opened = 0
    for length in lengths:
        number, room = free_places.get(length, (None, 0))
        if room == 0:
            number, room = opened, strings_per_input
            opened += 1
        free_places[length] = (number, room - 1)
        yield number


def wire(panels, shortest, longest, strings_per_input):
    """Returns a roof's Strings. It uses as many inputs as it needs, whatever the inverter has."""
    faces = {}
    for panel in panels:
        faces.setdefault(panel.face, []).append(panel)

    pieces = []
    for face, on_face in faces.items():
        for piece in cut_evenly(snake(on_face), longest):
            if len(piece) < shortest:
                raise UnwirableFace(face)
            pieces.append([panel.name for panel in piece])

    inputs = number_inputs(map(len, pieces), strings_per_input)
    return [String(number, piece) for number, piece in zip(inputs, pieces)]
