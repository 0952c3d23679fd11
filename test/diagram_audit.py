"""The part of audit.py that reads the diagram.

Like a clerk, it goes by where things are on the sheet, and not by their order in the file. A label
belongs to the panel that it's on, and a panel to the heading above it.
"""

import re
from collections import Counter, defaultdict
from decimal import Decimal
from itertools import chain, combinations, product
from xml.etree import ElementTree

SIGNS = {"m -5 0 h 10": "-", "m -5 0 h 10 m -5 -5 v 10": "+"}
KEY = [
    "Panels that are joined by a line are one string, wired in series from its - end to its + end.",
    "S2-5 is the fifth panel of string S2. Below that are the panel's id and its shade, also shown in gray.",
    "Both ends of a string run to the face's junction box, JB. Those runs are counted as cable but not drawn.",
]
INVERTER_KEY = "Each string is joined to its input. A small box on its line is a fuse, of the size above it."


class Shape:
    """An element, in the sheet's coordinates. A path's x and y are where it starts."""

    def __init__(self, element, left, top):
        self.tag, self.text, self.get = element.tag.split("}")[1], element.text, element.get
        self.width, self.height = int(self.get("width", 0)), int(self.get("height", 0))
        if self.tag == "path":
            points = re.findall(r"(\d+) (\d+)(?= [Lmh]|$)", self.get("d"))
        else:
            points = [(self.get("x") or self.get("cx"), self.get("y") or self.get("cy"))]
        self.points = [(left + int(x), top + int(y)) for x, y in points]
        self.x, self.y = self.points[0]
        self.center = (self.x + self.width // 2, self.y + self.height // 2)

    def covers(self, x, y):
        return self.x <= x < self.x + self.width and self.y <= y < self.y + self.height


def shapes_in(group, left=0, top=0):
    if move := group.get("transform"):
        across, down = re.fullmatch(r"translate\((\d+) (\d+)\)", move).groups()
        left, top = left + int(across), top + int(down)
    for element in group:
        if element.tag.endswith("}g"):
            yield from shapes_in(element, left, top)
        else:
            yield Shape(element, left, top)


def having(shapes, tag, attribute=None, value=None):
    return [shape for shape in shapes if shape.tag == tag and (not attribute or shape.get(attribute) == value)]


def lines_of(shapes):
    """Groups the texts into lines, from the top down and left to right."""
    lines = defaultdict(list)
    for text in sorted(having(shapes, "text"), key=lambda text: (text.y, text.x)):
        lines[text.y].append(text)
    return list(lines.values())


def words_of(lines):
    return [[text.text for text in line] for line in lines]


def read_sections(path):
    """Returns each heading's words, with the shapes from it down to the next heading."""
    root = ElementTree.parse(path).getroot()
    width, height = int(root.get("width")), int(root.get("height"))
    assert root.get("viewBox") == f"0 0 {width} {height}"
    _background, sheet = root
    sections = []
    for shape in sorted(shapes_in(sheet), key=lambda shape: shape.y):
        assert shape.x + shape.width < width and shape.y + shape.height < height, "it's off the sheet"
        if shape.get("text-anchor") == "start":
            assert shape.x + 0.6 * int(shape.get("font-size")) * len(shape.text) < width, f"{shape.text} is cut off"
        if shape.get("font-size") in ["17", "24"]:
            assert not sections or all(above.y + above.height < shape.y for above in sections[-1][1])
            sections.append((shape.text, []))
        else:
            sections[-1][1].append(shape)
    return sections


def audit_panels(face, shapes, labels):
    """Each panel is drawn once, to scale, with its own labels and shade. Returns their centers."""
    [junction_box] = having(shapes, "rect", "stroke", "black")
    [name] = having(shapes, "text", "text-anchor", "middle")
    outlines = having(shapes, "rect", "stroke", "#777")

    # The name is in the box, or beside it if there's a panel where it would go.
    x, y = junction_box.center
    is_under_panel = any(outline.covers(x + across, y + down) for outline in outlines for across in [-8, 8] for down in [-6, 6])
    assert name.text == "JB"
    assert junction_box.covers(name.x, name.y) or is_under_panel and max(abs(name.x - x), abs(name.y - y)) <= 36

    bands = {(band.x, band.y + band.height): band for band in having(shapes, "rect", "fill", "black")}
    texts = [text for text in having(shapes, "text") if text is not name]
    panels = {panel["id"]: panel for panel in face["panels"]}
    assert len(outlines) == len(bands) == len(panels) and len(texts) == 3 * len(panels)

    centers = {}
    for outline in outlines:
        [label], [panel_id, shade] = words_of(lines_of(text for text in texts if outline.covers(text.x, text.y)))
        panel = panels[panel_id]
        assert (label, shade) == (labels[panel_id], f"{panel['shade']}%")
        band = bands[outline.x, outline.y + outline.height]
        assert (band.width, band.height) == (outline.width, outline.height * panel["shade"] // 100)
        centers[panel_id] = outline.center

    # One whole number of pixels to the meter has to explain every size and place, to within a pixel.
    def is_to_scale(scale):
        return all(
            (outline.width, outline.height) == (int(face["panel_width"] * scale), int(face["panel_height"] * scale))
            for outline in outlines
        ) and all(
            abs(center[axis] - junction_box.center[axis] - (panels[panel_id][key] - face["junction_box"][key]) * scale) < 1
            for panel_id, center in centers.items()
            for axis, key in enumerate("xy")
        )

    least = int(outlines[0].width / Decimal(face["panel_width"]))
    assert any(is_to_scale(scale) for scale in range(least, least + 12))
    assert centers.keys() == panels.keys()
    return centers


def hops_of(wire, dots):
    """Returns the points along each stretch of a wire, from one dot to the next."""
    first, *rest = (complex(*point) for point in wire.points)
    hop = [first]
    for end in rest:
        hop.append(end)
        if end in dots:
            yield hop
            hop = [end]


def distance_to_line(point, start, end):
    along = ((point - start) / (end - start)).real if end != start else 0
    return abs(start + (end - start) * min(max(along, 0), 1) - point)


def audit_clearance(shapes):
    """A wire touches the dots and ends of just the two panels that it's joining."""
    dots = {complex(*dot.center) for dot in having(shapes, "circle", "r", "5")}
    circles = [
        (complex(*circle.center), int(circle.get("r")) + int(circle.get("stroke-width", 0)) / 2)
        for circle in having(shapes, "circle")
    ]
    for wire in having(shapes, "path", "stroke-width", "3"):
        for hop in hops_of(wire, dots):
            for center, radius in circles:
                if min(abs(center - hop[0]), abs(center - hop[-1])) > 9:
                    gap = min(distance_to_line(center, start, end) for start, end in zip(hop, hop[1:]))
                    assert gap > radius + 1.5, f"the wire from {hop[0]} to {hop[-1]} seems to join {center}"


def audit_lettering(shapes):
    """No text on a face overlaps another, or a dot or an end. A letter is taken to be 7 by 9 pixels."""
    texts = []
    for text in having(shapes, "text"):
        width = 7 * len(text.text)
        left = text.x - {"start": 0, "middle": width / 2, "end": width}[text.get("text-anchor")]
        texts.append((text.text, left, text.y - 9, left + width, text.y))
    circles = [
        ("a dot or an end", circle.x - radius, circle.y - radius, circle.x + radius, circle.y + radius)
        for circle in having(shapes, "circle") for radius in [int(circle.get("r")) + 1]
    ]
    for index, (words, left, top, right, bottom) in enumerate(texts):
        for other, x1, y1, x2, y2 in texts[:index] + circles:
            assert right <= x1 or x2 <= left or bottom <= y1 or y2 <= top, f"{words} overlaps {other}"


def audit_wires(shapes, routes):
    """One wire runs through each route's points in order, from a - to a +."""
    wires = having(shapes, "path", "stroke-width", "3")
    assert all(re.fullmatch(r"M \d+ \d+( L \d+ \d+)*", wire.get("d")) for wire in wires)
    centers = {center for route in routes for center in route}
    stops = {wire: [point for point in wire.points if point in centers] for wire in wires}
    assert sorted(stops.values()) == sorted(routes)

    dots = [(dot.center, dot.get("fill")) for dot in having(shapes, "circle", "r", "5")]
    assert sorted(dots) == sorted((point, wire.get("stroke")) for wire in wires for point in stops[wire])

    ends = []
    for route in routes:
        apart = 9 if len(route) == 1 else 0  # A lone panel has both ends, side by side.
        ends += [((route[0][0] - apart, route[0][1]), "-"), ((route[-1][0] + apart, route[-1][1]), "+")]
    signs = [(sign.center, SIGNS[sign.get("d").split(" ", 3)[3]]) for sign in having(shapes, "path", "stroke", "black")]
    assert sorted(signs) == sorted(ends)
    assert sorted(ring.center for ring in having(shapes, "circle", "fill", "white")) == sorted(at for at, _ in ends)


def extent_of(text):
    """A text's left, top, right and bottom, if its letters are 0.6 of its size wide."""
    size = int(text.get("font-size"))
    width = 0.6 * size * len(text.text)
    left = text.x - {"start": 0, "middle": width / 2, "end": width}[text.get("text-anchor")]
    return left, text.y - 0.8 * size, left + width, text.y + 0.2 * size


def stretches_of(wire):
    return [(min(x1, x2) - 1, min(y1, y2) - 1, max(x1, x2) + 1, max(y1, y2) + 1)
            for (x1, y1), (x2, y2) in zip(wire.points, wire.points[1:])]


def overlap(a, b):
    return a[0] < b[2] and b[0] < a[2] and a[1] < b[3] and b[1] < a[3]


def audit_inverter(shapes, circuits):
    """Following each string's line leads through its fuse, if it has one, to its input.

    `circuits` has each string's input and fuse, as they should read, by its name.
    """
    key, *texts = having(shapes, "text")
    [case] = having(shapes, "rect", "fill", "#eee")
    terminals, fuses, wires = having(shapes, "rect", "fill", "white"), having(shapes, "rect", "fill", "none"), having(shapes, "path")
    assert key.text == INVERTER_KEY

    def words_in(box):
        return [text.text for text in texts for left, top, right, bottom in [extent_of(text)] if box.covers(left, top) and box.covers(right, bottom)]

    found, joined = {}, defaultdict(list)
    for wire in wires:
        [name] = [text.text for text in texts if 0 < wire.x - text.x < 16 and abs(wire.y - text.y) < 8]
        [terminal] = [box for box in terminals if box.covers(*wire.points[-1])]
        sizes = [
            text.text
            for fuse in fuses if fuse.center[1] == wire.y and wire.x < fuse.x < wire.points[1][0] - fuse.width
            for text in texts if text.x == fuse.center[0] and 0 < fuse.y - text.y < 8
        ]
        found[name] = (*words_in(terminal), *(sizes or ["none"]))
        joined[terminal] += stretches_of(wire)

    assert found == circuits and len(wires) == len(circuits) and len(joined) == len(terminals)
    assert len(fuses) == sum(fuse != "none" for _, fuse in circuits.values())
    joints = Counter(wire.points[-2] for wire in wires)
    assert sorted(dot.center for dot in having(shapes, "circle")) == sorted(at for at, count in joints.items() if count > 1)
    assert len(texts) == 1 + len(wires) + len(fuses) + len(terminals)
    assert words_in(case) == ["Inverter", *sorted({number for number, _ in circuits.values()}, key=lambda name: int(name.split()[1]))]

    # No text touches another, a line or a fuse, and no two inputs' lines touch.
    extents = [extent_of(text) for text in [key, *texts]]
    drawn = [*chain(*joined.values()), *((fuse.x, fuse.y, fuse.x + fuse.width, fuse.y + fuse.height) for fuse in fuses)]
    assert all(left >= 0 for left, *_ in extents)
    assert not any(overlap(a, b) for a, b in chain(combinations(extents, 2), product(extents, drawn)))
    assert not any(overlap(a, b) for one, other in combinations(joined.values(), 2) for a, b in product(one, other))


def audit_table(shapes, printed):
    """It has the printed table's words, with each cell under its column's heading."""
    lines = lines_of(shapes)
    assert words_of(lines) == [re.split(r"  +", line.strip()) for line in printed.splitlines()[1:]]
    columns = {tuple((cell.x, cell.get("text-anchor")) for cell in line) for line in lines if len(line) > 1}
    assert len(columns) == 1


def audit_diagram(path, job, strings, circuits, tables):
    """`strings` has each string's panel ids by its name, and `tables` is what was printed."""
    sections = read_sections(path)
    faces = [face for face in job["faces"] if face["panels"]]
    assert [heading for heading, _ in sections] == [
        f"String diagram: {job['title']}",
        *(f"Face: {face['name']}" for face in faces),
        *(["Inverter inputs"] if circuits else []),
        *(table.splitlines()[0] for table in tables),
    ]

    top, *below = (shapes for _, shapes in sections)
    assert words_of(lines_of(top)) == [[line] for line in KEY]

    labels = {panel_id: f"{name}-{place}" for name, ids in strings.items() for place, panel_id in enumerate(ids, 1)}
    for face, shapes in zip(faces, below):
        centers = audit_panels(face, shapes, labels)
        audit_wires(shapes, [[centers[panel_id] for panel_id in ids] for ids in strings.values() if ids[0] in centers])
        audit_clearance(shapes)
        audit_lettering(shapes)

    if circuits:
        audit_inverter(below.pop(len(faces)), circuits)

    for table, shapes in zip(tables, below[len(faces):], strict=True):
        audit_table(shapes, table)
