"""The Python side of old_module.stet. It only translates, and rowwire does the work."""

import rowwire
from stet import Lengths, PanelString, UnwirableFace


def allowed_lengths(figures):
    shortest, longest = rowwire.allowed_lengths(
        voc=figures.panel.voc,
        vmp=figures.panel.vmp,
        voc_coefficient=figures.panel.voc_coefficient,
        vmp_coefficient=figures.panel.vmp_coefficient,
        coldest=figures.cell_temperatures.coldest,
        hottest=figures.cell_temperatures.hottest,
        min_volts=figures.inverter.min_volts,
        max_volts=figures.inverter.max_volts,
    )
    return Lengths(shortest, longest)


def wire(layout, lengths, strings_per_input):
    panels = [
        rowwire.Panel(index, panel.face, panel.center.x, panel.center.y, layout.faces[panel.face].panel_height)
        for index, panel in enumerate(layout.panels)
    ]
    try:
        strings = rowwire.wire(panels, lengths.shortest, lengths.longest, strings_per_input)
    except rowwire.UnwirableFace as error:
        raise UnwirableFace(error.face) from error
    return [PanelString(string.input, string.panels) for string in strings]
