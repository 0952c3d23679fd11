#!/usr/bin/env python3
"""Tests the old module by itself, with no Stet."""

import sys
import unittest
from decimal import Decimal
from pathlib import Path

sys.dont_write_bytecode = True
sys.path.insert(0, str(Path(__file__).resolve().parent.parent / "legacy"))

from rowwire import Panel, String, UnwirableFace, allowed_lengths, snake, wire


def grid(face, *rows):
    return [Panel(name, face, 10 * x, 20 * y, 20) for y, row in enumerate(rows) for x, name in enumerate(row)]


def lengths_between(min_volts, max_volts):
    """Each panel gives 55.25 V when it's cold, and 32.8 V when it's hot."""
    return allowed_lengths(
        voc=50, vmp=40, voc_coefficient=Decimal("-0.3"), vmp_coefficient=Decimal("-0.4"),
        coldest=-10, hottest=70, min_volts=Decimal(min_volts), max_volts=Decimal(max_volts),
    )


class Lengths(unittest.TestCase):
    def test_a_string_may_land_right_on_a_limit(self):
        self.assertEqual(lengths_between("196.80", "552.50"), (6, 10))

    def test_a_string_may_not_pass_a_limit(self):
        self.assertEqual(lengths_between("196.81", "552.49"), (7, 9))


class Wiring(unittest.TestCase):
    def test_it_snakes_along_rows_and_cuts_evenly(self):
        strings = wire(grid("south", "abc", "def", "g"), 3, 5, 2)
        self.assertEqual(strings, [String(0, list("abcf")), String(1, list("edg"))])

    def test_a_crooked_row_is_still_a_row(self):
        panels = [Panel("c", 0, 20, 0, 20), Panel("a", 0, 0, 3, 20), Panel("b", 0, 10, 9, 20)]
        self.assertEqual([panel.name for panel in snake(panels)], list("abc"))

    def test_equal_strings_share_an_input_until_it_is_full(self):
        panels = grid(1, "ab") + grid(2, "cde") + grid(3, "fg") + grid(4, "hi")
        self.assertEqual([string.input for string in wire(panels, 2, 3, 2)], [0, 1, 0, 2])

    def test_a_face_that_does_not_divide_is_named(self):
        with self.assertRaises(UnwirableFace) as caught:
            wire(grid("south", "abcd") + grid("porch", "efghi"), 3, 4, 1)
        self.assertEqual(caught.exception.face, "porch")


unittest.main()
