// Why no plan keeps the faces apart with fewer inputs than `fewest_inputs` gives. Such a plan's
// inputs are loads that take each face's panels, and no input is counted for two faces.
part of apart

spec fn is_on(wiring: Plan, string: PanelString, face: Int) -> Bool {
  plan.face_wired(wiring, string) is some(own) and own == face
}

spec fn serves(wiring: Plan, input: Int, face: Int) -> Bool {
  wiring.strings.any(string => string.input == input and is_on(wiring, string, face))
}

// A face's loads on the inputs below `end`.
spec fn loads_below(wiring: Plan, face: Int, end: Int) -> [Load] {
  claim result.size <= max(end, 0)

  if end <= 0 { return [] }
  earlier = loads_below(wiring, face, end - 1)
  if serves(wiring, end - 1, face) { earlier + [load_on(wiring, end - 1)] } else { earlier }
}

spec fn load_on(wiring: Plan, input: Int) -> Load {
  Load {
    strings: wiring.strings.count(string => string.input == input),
    length: wiring.strings.first_where(string => string.input == input)?.panels.size else 0,
  }
}

// A face's panels on the inputs from `start` to below `end`.
spec fn panels_between(wiring: Plan, face: Int, start: Int, end: Int) -> Int {
  wiring.strings.sum(string => size_if_between(wiring, string, face, start, end))
}

spec fn size_if_between(wiring: Plan, string: PanelString, face: Int, start: Int, end: Int) -> Int {
  if start <= string.input < end and is_on(wiring, string, face) { string.panels.size } else { 0 }
}

proof fn equal_strings_add_up(
  wiring: Plan,
  strings: [PanelString],
  face: Int,
  input: Int,
  length: Int,
) {
  require every string in strings {
    if string.input == input { is_on(wiring, string, face) and string.panels.size == length }
  }

  claim strings.sum(string => size_if_between(wiring, string, face, input, input + 1))
    == strings.count(string => string.input == input) * length

  if strings.size > 0 {
    equal_strings_add_up(wiring, strings[..strings.size - 1], face, input, length)
  }
}

proof fn an_input_is_a_load(wiring: Plan, face: Int, input: Int) {
  require plan.fits_apart(wiring)

  spec load = load_on(wiring, input)
  claim if serves(wiring, input, face) {
    is_allowed(load, wiring.limits)
      and panels_between(wiring, face, input, input + 1) == load.strings * load.length
  } else {
    panels_between(wiring, face, input, input + 1) == 0
  }

  if serves(wiring, input, face) {
    equal_strings_add_up(wiring, wiring.strings, face, input, load.length)
  }
}

proof fn loads_take_their_panels(wiring: Plan, face: Int, end: Int) {
  require plan.fits_apart(wiring)
  claim can_take(
    loads_below(wiring, face, end),
    panels_between(wiring, face, 0, end),
    wiring.limits,
  )

  if end > 0 {
    loads_take_their_panels(wiring, face, end - 1)
    an_input_is_a_load(wiring, face, end - 1)
    prove panels_between(wiring, face, 0, end)
      == panels_between(wiring, face, 0, end - 1) + panels_between(wiring, face, end - 1, end)
  }
}

// The loads of the faces below `face_count`, on the inputs below `end`.
spec fn load_count(wiring: Plan, face_count: Int, end: Int) -> Int {
  if face_count <= 0 { return 0 }
  load_count(wiring, face_count - 1, end) + loads_below(wiring, face_count - 1, end).size
}

proof fn an_input_counts_once(wiring: Plan, face_count: Int, input: Int) {
  require plan.fits_apart(wiring), input >= 0
  claim load_count(wiring, face_count, input + 1)
    == load_count(wiring, face_count, input)
      + if any face in 0..face_count { serves(wiring, input, face) } { 1 } else { 0 }

  if face_count > 0 { an_input_counts_once(wiring, face_count - 1, input) }
}

proof fn loads_fit_the_inputs(wiring: Plan, face_count: Int, end: Int) {
  require plan.fits_apart(wiring), end >= 0
  claim load_count(wiring, face_count, end) <= end

  if end > 0 {
    loads_fit_the_inputs(wiring, face_count, end - 1)
    an_input_counts_once(wiring, face_count, end - 1)
  }
}

// The times that a face's panels below `end` are wired.
spec fn wired_below(wiring: Plan, face: Int, end: Int) -> Int {
  wiring.strings.sum(string => in_string_below(wiring, string, face, end))
}

spec fn in_string_below(wiring: Plan, string: PanelString, face: Int, end: Int) -> Int {
  string.panels.count(
    panel => panel < end and wiring.roof.panels.get(panel) is some(found) and found.face == face
  )
}

proof fn one_more_panel(wiring: Plan, string: PanelString, face: Int, panel: Int) {
  require 0 <= panel < wiring.roof.panels.size
  claim in_string_below(wiring, string, face, panel + 1)
    == in_string_below(wiring, string, face, panel)
      + if wiring.roof.panels[panel].face == face {
        string.panels.count(wired => wired == panel)
      } else {
        0
      }
}

proof fn one_more_panel_in_all(wiring: Plan, strings: [PanelString], face: Int, panel: Int) {
  require 0 <= panel < wiring.roof.panels.size
  claim strings.sum(string => in_string_below(wiring, string, face, panel + 1))
    == strings.sum(string => in_string_below(wiring, string, face, panel))
      + if wiring.roof.panels[panel].face == face { plan.times_wired(strings, panel) } else { 0 }

  if strings.last() is some(last) {
    one_more_panel_in_all(wiring, strings[..strings.size - 1], face, panel)
    one_more_panel(wiring, last, face, panel)
  }
}

proof fn panels_count_once(wiring: Plan, face: Int, end: Int) {
  require 0 <= end <= wiring.roof.panels.size
  claim wired_below(wiring, face, end)
    == wiring.roof.panels[..end].count(panel => panel.face == face)

  if end > 0 {
    panels_count_once(wiring, face, end - 1)
    one_more_panel_in_all(wiring, wiring.strings, face, end - 1)
  }
}

proof fn loads_take_the_face(wiring: Plan, face: Int) {
  spec inputs = wiring.limits.equipment.inverter.inputs

  require plan.fits_apart(wiring)

  claim can_take(
    loads_below(wiring, face, inputs),
    wiring.roof.panels.count(panel => panel.face == face),
    wiring.limits,
  )

  loads_take_their_panels(wiring, face, inputs)
  panels_count_once(wiring, face, wiring.roof.panels.size)
  prove every string in wiring.strings {
    in_string_below(wiring, string, face, wiring.roof.panels.size)
      == if is_on(wiring, string, face) { string.panels.size } else { 0 }
  }

  prove wired_below(wiring, face, wiring.roof.panels.size)
    == panels_between(wiring, face, 0, inputs)
}
