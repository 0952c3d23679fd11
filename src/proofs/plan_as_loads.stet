// A plan that keeps the faces apart, seen as loads. Its inputs are loads that take each face's
// panels, and no input is counted for two faces.
part of apart

spec fn is_on(wiring: Plan, string: PanelString, face: Int) -> Bool {
  plan.face_wired(wiring, string) is some(own) and own == face
}

spec fn serves(wiring: Plan, input: Int, face: Int) -> Bool {
  wiring.strings.any(string => string.input == input and is_on(wiring, string, face))
}

// A face's loads on the inputs from `start` to below `end`.
spec fn loads_between(wiring: Plan, face: Int, start: Int, end: Int) -> [Load] {
  decreases max(end - start, 0)

  if end <= start { return [] }
  earlier = loads_between(wiring, face, start, end - 1)
  if serves(wiring, end - 1, face) { earlier + [load_on(wiring, end - 1)] } else { earlier }
}

spec fn load_on(wiring: Plan, input: Int) -> Load {
  Load {
    strings: wiring.strings.count(string => string.input == input),
    length: wiring.strings.first_where(string => string.input == input)?.panels.size else 0,
  }
}

// A face's panels on the inputs from `start` to below `end`.
spec fn panels_between(wiring: Plan, face: Int, start: Int, end: Int) -> Int {
  wiring.strings.sum(string => size_if_between(wiring, string, face, start, end))
}

spec fn size_if_between(wiring: Plan, string: PanelString, face: Int, start: Int, end: Int) -> Int {
  if start <= string.input < end and is_on(wiring, string, face) { string.panels.size } else { 0 }
}

proof fn equal_strings_add_up(
  wiring: Plan,
  strings: [PanelString],
  face: Int,
  input: Int,
  length: Int,
) {
  require every string in strings {
    if string.input == input { is_on(wiring, string, face) and string.panels.size == length }
  }

  claim strings.sum(string => size_if_between(wiring, string, face, input, input + 1))
    == strings.count(string => string.input == input) * length

  if strings.size > 0 {
    equal_strings_add_up(wiring, strings[..strings.size - 1], face, input, length)
  }
}

proof fn an_input_is_a_load(wiring: Plan, face: Int, input: Int) {
  require plan.fits_apart(wiring)

  spec load = load_on(wiring, input)
  claim if serves(wiring, input, face) {
    is_allowed_within(
      load,
      wiring.limits.rooms.unequal.get(input) else wiring.limits.rooms.roomiest,
      wiring.limits,
    ) and panels_between(wiring, face, input, input + 1) == load.strings * load.length
  } else {
    panels_between(wiring, face, input, input + 1) == 0
  }

  if serves(wiring, input, face) {
    equal_strings_add_up(wiring, wiring.strings, face, input, load.length)
  }
}

proof fn one_more_input(wiring: Plan, face: Int, start: Int, input: Int) {
  require start <= input
  claim panels_between(wiring, face, start, input + 1)
    == panels_between(wiring, face, start, input) + panels_between(wiring, face, input, input + 1)
}

// Beyond the unequal inputs, all are like the roomiest.
proof fn loads_take_their_panels(wiring: Plan, face: Int, start: Int, end: Int) {
  require plan.fits_apart(wiring), start == wiring.limits.rooms.unequal.size
  claim can_take(
    loads_between(wiring, face, start, end),
    panels_between(wiring, face, start, end),
    wiring.limits,
  )

  if end > start {
    loads_take_their_panels(wiring, face, start, end - 1)
    an_input_is_a_load(wiring, face, end - 1)
    one_more_input(wiring, face, start, end - 1)
  }
}

// The loads of the faces below `face_count`, on the inputs from `start` to below `end`.
spec fn load_count(wiring: Plan, face_count: Int, start: Int, end: Int) -> Int {
  if face_count <= 0 { return 0 }
  load_count(wiring, face_count - 1, start, end)
    + loads_between(wiring, face_count - 1, start, end).size
}

proof fn an_input_counts_once(wiring: Plan, face_count: Int, start: Int, input: Int) {
  require plan.fits_apart(wiring), input >= start
  claim load_count(wiring, face_count, start, input + 1)
    == load_count(wiring, face_count, start, input)
      + if any face in 0..face_count { serves(wiring, input, face) } { 1 } else { 0 }

  if face_count > 0 { an_input_counts_once(wiring, face_count - 1, start, input) }
}

proof fn loads_fit_the_inputs(wiring: Plan, face_count: Int, start: Int, end: Int) {
  require plan.fits_apart(wiring), end >= start
  decreases end - start
  claim load_count(wiring, face_count, start, end) <= end - start

  if end > start {
    loads_fit_the_inputs(wiring, face_count, start, end - 1)
    an_input_counts_once(wiring, face_count, start, end - 1)
  }
}

// The times that a face's panels below `end` are wired.
spec fn wired_below(wiring: Plan, face: Int, end: Int) -> Int {
  wiring.strings.sum(string => in_string_below(wiring, string, face, end))
}

spec fn in_string_below(wiring: Plan, string: PanelString, face: Int, end: Int) -> Int {
  string.panels.count(
    panel => panel < end and wiring.roof.panels.get(panel) is some(found) and found.face == face
  )
}

proof fn one_more_panel_in_all(wiring: Plan, strings: [PanelString], face: Int, panel: Int) {
  require 0 <= panel < wiring.roof.panels.size
  claim strings.sum(string => in_string_below(wiring, string, face, panel + 1))
    == strings.sum(string => in_string_below(wiring, string, face, panel))
      + if wiring.roof.panels[panel].face == face { plan.times_wired(strings, panel) } else { 0 }

  if strings.last() is some(last) {
    one_more_panel_in_all(wiring, strings[..strings.size - 1], face, panel)
  }
}

proof fn panels_count_once(wiring: Plan, face: Int, end: Int) {
  require 0 <= end <= wiring.roof.panels.size
  claim wired_below(wiring, face, end)
    == wiring.roof.panels[..end].count(panel => panel.face == face)

  if end > 0 {
    panels_count_once(wiring, face, end - 1)
    one_more_panel_in_all(wiring, wiring.strings, face, end - 1)
  }
}

proof fn inputs_take_the_face(wiring: Plan, face: Int) {
  spec rooms = wiring.limits.rooms

  require plan.fits_apart(wiring)

  claim wiring.roof.panels.count(panel => panel.face == face)
    == panels_between(wiring, face, 0, rooms.unequal.size)
      + panels_between(wiring, face, rooms.unequal.size, rooms.count)

  panels_count_once(wiring, face, wiring.roof.panels.size)
  prove every string in wiring.strings {
    in_string_below(wiring, string, face, wiring.roof.panels.size)
      == if is_on(wiring, string, face) { string.panels.size } else { 0 }
  }

  prove every string in wiring.strings { string.input < rooms.count }
}
