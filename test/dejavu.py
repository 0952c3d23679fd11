"""Measures text in DejaVu Sans, from the installed font's own files."""

import shutil
import struct
import subprocess
from pathlib import Path


class Font:
    def __init__(self, path):
        self.data = Path(path).read_bytes()
        [count] = self.read("H", 4)
        self.tables = dict(self.read("4s4xI", 12 + 16 * index) for index in range(count))
        [self.units] = self.read("H", self.tables[b"head"] + 18)
        [count] = self.read("H", self.tables[b"hhea"] + 34)
        self.advances = self.read("H2x" * count, self.tables[b"hmtx"])

        [count] = self.read("H", self.tables[b"kern"] + 10)
        pairs = (self.read("HHh", self.tables[b"kern"] + 18 + 6 * index) for index in range(count))
        self.kerning = {(left, right): extra for left, right, extra in pairs}
        self.glyphs = dict(self.read_glyphs(self.tables[b"cmap"]))

    def read(self, layout, offset):
        return struct.unpack_from(">" + layout, self.data, offset)

    def read_glyphs(self, table):
        """Yields each character with its glyph, from the map that covers all of Unicode."""
        [count] = self.read("H", table + 2)
        maps = (self.read("HHI", table + 4 + 8 * index) for index in range(count))
        [start] = [table + offset for platform, encoding, offset in maps if (platform, encoding) == (3, 10)]
        [count] = self.read("I", start + 12)
        for index in range(count):
            first, last, glyph = self.read("III", start + 16 + 12 * index)
            for code in range(first, last + 1):
                yield chr(code), glyph + code - first

    def width(self, words, size):
        glyphs = [self.glyphs[char] for char in words]
        kerning = sum(self.kerning.get(pair, 0) for pair in zip(glyphs, glyphs[1:]))
        # A viewer may not kern, so it only counts if it makes the text wider.
        return (sum(self.advances[glyph] for glyph in glyphs) + max(kerning, 0)) * size / self.units


def find_fonts():
    """Returns a font for each weight, by its name in SVG, or None if they aren't installed."""
    if not shutil.which("fc-list"):
        return None
    listed = subprocess.check_output(["fc-list", "--format=%{file}\n", "DejaVu Sans"], encoding="utf-8")
    paths = {Path(path).stem: path for path in listed.splitlines()}
    names = {"normal": "DejaVuSans", "bold": "DejaVuSans-Bold"}
    if not paths.keys() >= set(names.values()):
        return None
    return {weight: Font(paths[name]) for weight, name in names.items()}
