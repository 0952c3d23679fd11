// Why no way to wire a face takes fewer inputs than `fewest_loads` finds.
part of apart

// One more load on top of a known entry gives `best`, and none gives fewer inputs.
spec fn is_best(best: Best?, known: [Best?], limits: Limits) -> Bool {
  is_reached(best, known, limits) and every load: Load {
    if is_allowed(load, limits) { not beats(load, best, known) }
  }
}

spec fn is_reached(best: Best?, known: [Best?], limits: Limits) -> Bool {
  found = best else return true
  is_allowed(found.last, limits) and inputs_with(found.last, known) == found.inputs
}

spec fn beats(load: Load, best: Best?, known: [Best?]) -> Bool {
  inputs = inputs_with(load, known) else return false
  rival = best else return true
  inputs < rival.inputs
}

spec fn inputs_with(load: Load, known: [Best?]) -> Int? {
  rest = known.size - load.strings * load.length
  if 0 <= rest < known.size and known[rest] is some(best) { best.inputs + 1 } else { none }
}

spec fn is_table(known: [Best?], limits: Limits) -> Bool {
  known.size > 0
    and known[0]?.inputs == 0
    and every count in 1..known.size { is_best(known[count], known[..count], limits) }
}

proof fn no_loads_are_fewer(loads: [Load], panel_count: Int, known: [Best?], limits: Limits) {
  require is_table(known, limits)
  claim if can_take(loads, panel_count, limits) and panel_count < known.size {
    panel_count >= 0 and known[panel_count] is some(best) and best.inputs <= loads.size
  }

  if loads.last() is some(last) {
    no_loads_are_fewer(
      loads[..loads.size - 1],
      panel_count - last.strings * last.length,
      known,
      limits,
    )
  }
}
