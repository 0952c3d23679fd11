import random
import ./best_plan { Best }
import ./equipment { Amps, MaxAmps }
import ./job { Job }
import ./old_plan
import ./plan { Limits }
import ./roof { Shade }
import ./samples { old_plan_for, shed, unshaded }

test "the shed's shaded column gets its own string" {
  after = make(old_plan.make(shed()), 0.25)
  expect after.strings.map(string => string.panels.sorted()) == [[0, 2, 4], [1, 3, 5], [6, 7]]
}

test "a plan is found where the old one needs too many inputs" {
  faces = unshaded([8, 20, 12])
  before = old_plan_for(faces, samples.limits(8, 12, inputs: 2))
  expect not before.fits_inverter()
  expect make(before, 0.25).strings.map(string => string.panels.size).sorted() == [8, 8, 12, 12]
}

test "a roof that can't fit the inverter is refused" {
  var work = shed()
  work.equipment.inverter.inputs = 1
  expect make(old_plan.make(work), 0.25) fails Refusal.too_few_inputs(1, 2)
}

test "a search that gives up doesn't say that there's no plan" {
  faces = unshaded([8, 20, 12])
  before = old_plan_for(faces, samples.limits(8, 12, inputs: 2))
  expect chains_that_share(before, budget: 1) fails Refusal.gave_up
  expect "{Refusal.gave_up}".contains("A plan may exist")
}

test "faces are kept apart, even if that's worse than an old plan that has to mix them" {
  faces = unshaded([9, 4])
  before = old_plan_for(faces, samples.limits(3, 5, inputs: 2, strings_per_input: 3))
  after = make(before, 0.25)
  expect after.strings.map(string => Int(string.input)) == [0, 0, 0, 1]
  expect apart.only_old_must_mix(before, after) and cost(after, 0.25) > cost(before, 0.25)
}

test "an old plan that mixes faces needlessly is no exception" {
  before = old_plan_for([[0, 0], [0, 0]], samples.limits(2, 2, inputs: 2))
  after = make(before, 0.25)
  expect not before.keeps_faces_apart() and after.keeps_faces_apart()
  expect not apart.only_old_must_mix(before, after)
}

test "a roof with no panels has no strings" {
  expect make(old_plan_for([[]], samples.limits(1, 1)), 0).strings.is_empty()
}

type Few = Int where 1 <= it <= 4
type SmallFace = List<Shade> where it.size <= 14

// `make` panics if its plan breaks a rule, doesn't fit, mixes faces needlessly, or is worse than
// the old one outside the one exception.
test "any roof gets a plan or a reason" (
  faces: [SmallFace; 3],
  shortest: Few,
  choices: Few,
  input_count: Few,
  per_input: Few,
  weight: ShadeWeight,
) {
  longest = shortest + choices - 1
  before = old_plan_for(faces, samples.limits(shortest, longest, input_count, per_input)) catch e {
    :unwirable_face(_, size, _, _) = e else fail e
    for count in 0..=size { expect not (count * shortest <= size <= count * longest) }
    return
  }

  after = make(before, weight, steps_per_panel: 20) catch e {
    expect e == :too_few_inputs(input_count, per_input) and not before.fits_inverter()
    return
  }

  wired = after.strings.flat_map(string => string.panels).sorted()
  expect wired == List.filled_by(faces.sum(face => face.size), panel => Size(panel))

  // The - end comes first in the job file.
  expect after.strings.all(string => string.panels[0] <= string.panels[string.panels.size - 1])

  // Strings share an input only when there are more strings than inputs.
  used = Set.of(after.strings.map(string => string.input))
  expect used.size == min(after.strings.size, input_count)
}

fn random_shades(edit rng: random.Rng, size: Int) -> List<Shade> {
  List.filled_by(size, _ => Shade(rng.below(60)))
}

// Going from strings of 4 and 6 to strings of 3 and 5 changes all three faces at once.
test "faces with no input to spare get the best lengths, and not the first that fit" {
  var rng = random.new(each(0..20))
  faces = [10, 6, 8].map(size => random_shades(edit rng, size))
  before = old_plan_for(faces, samples.limits(3, 6, inputs: 2, strings_per_input: 3))
  expect not before.fits_inverter()
  expect best_plan.find(before.roof, before.limits, 250)?.cost
    == cost(make(before, 0.25), 0.25).units
}

test "small roofs get the best plan, and are refused only if there's none" {
  set_time_limit(120s)
  weights: List<ShadeWeight> = [0.25, 0.02, 0]
  var refused = 0, recut = 0, kept = 0
  for seed in 0..400 {
    var rng = random.new(seed)
    faces = List.filled_by(rng.between(1, 4), _ => random_shades(edit rng, rng.between(4, 10)))
    shortest = rng.between(2, 3)
    limits =
      samples.limits(shortest, shortest + rng.between(1, 4), rng.between(1, 3), rng.between(2, 4))
    weight = weights[seed % weights.size]
    best = best_plan.find(samples.grid_roof(faces), limits, weight.units)

    (before, after) = {
      row_by_row = old_plan_for(faces, limits)
      (row_by_row, make(row_by_row, weight))
    } catch reason {
      expect reason is :unwirable_face(_, _, _, _) | :too_few_inputs(_, _)
      expect (seed, best) == (seed, none)
      refused += 1
      continue
    }

    found = Best { cost: cost(after, weight).units, is_apart: after.keeps_faces_apart() }
    expect (seed, best) == (seed, some(found))
    if before.fits_inverter() { kept += 1 } else { recut += 1 }
  }

  expect refused > 100 and kept > 100 and recut > 10
}

// A roof whose inverter has `spare` more inputs than it takes to keep the faces apart.
fn separable_roof(edit rng: random.Rng, face_count: Int, largest: Int, spare: Int) -> Plan {
  faces = List.filled_by(face_count, _ => random_shades(edit rng, rng.between(3, largest)))
  shortest = rng.between(2, 3)
  (longest, per_input) = (2 * shortest + rng.between(-1, 1), rng.between(1, 4))
  fewest =
    apart.sufficient_inputs(old_plan_for(faces, samples.limits(shortest, longest, 1, per_input)))
  old_plan_for(faces, samples.limits(shortest, longest, fewest + spare, per_input))
}

test "small roofs with few inputs to spare get the best plan that keeps the faces apart" {
  set_time_limit(120s)
  var recut = 0
  for seed in 0..150 {
    var rng = random.new(seed)
    before = separable_roof(edit rng, 2 + seed % 3, largest: 10, spare: seed % 2)
    after = make(before, 0.25)
    found = Best { cost: cost(after, 0.25).units, is_apart: true }
    expect (seed, best_plan.find(before.roof, before.limits, 250)) == (seed, some(found))
    if not apart.can_separate(before) { recut += 1 }
  }

  expect recut > 3
}

test "dozens of faces with no input to spare are kept apart, and the search doesn't give up" {
  var rng = random.new(each(0..5))
  before = separable_roof(edit rng, 60, largest: 20, spare: 0)
  expect make(before, 0.25, steps_per_panel: 20).keeps_faces_apart()
}

// Panels of 6 to 14 A, on inputs that take from none to about four strings of them.
fn random_currents(edit rng: random.Rng, shortest: Int, longest: Int) -> Limits {
  isc = Amps.units(rng.between(600, 1400))
  each_limit =
    List.filled_by(rng.between(2, 4), _ => Amps.units(isc.units * rng.between(100, 550) / 100))
  max_amps: MaxAmps = if rng.chance(0.2) { :for_all(each_limit[0]) } else { :for_each(each_limit) }
  unrated = samples.limits(shortest, longest, each_limit.size, rng.between(2, 4)).equipment
  figures = samples.rated(unrated, isc, Amps.units(rng.between(3, 6) * 500), max_amps)
  Limits.checked(figures, shortest, longest) else panic("the voltages were made to fit")
}

test "small roofs with currents get the best plan, and are refused only if there's none" {
  set_time_limit(120s)
  var refused = 0, recut = 0, sharing = 0, misses = List<(Int, Int)>()
  for seed in 0..400 {
    var rng = random.new(seed)
    faces = List.filled_by(rng.between(1, 3), _ => random_shades(edit rng, rng.between(4, 10)))
    limits = random_currents(edit rng, 2, rng.between(3, 5))
    before = old_plan_for(faces, limits)
    best = best_plan.find(before.roof, limits, 250)
    rooms = best_plan.rooms_of(limits.equipment)

    // The old plan is on the fewest inputs, if its strings fit at all.
    old_pool_sizes = samples.pool_sizes_of(before.strings.map(string => Int(string.panels.size)))
    old_inputs: Int = Set.of(before.strings.map(string => string.input)).size
    expect samples.fewest_to_hold(old_pool_sizes, rooms)
      == if before.fits_inverter() { some(old_inputs) } else { none }

    after = make(before, 0.25) catch reason {
      expect reason is :too_little_room(_)
      expect (seed, best) == (seed, none)
      refused += 1
      continue
    }

    found = Best { cost: cost(after, 0.25).units, is_apart: after.keeps_faces_apart() }
    expect (seed, best?.is_apart) == (seed, some(found.is_apart))
    if best is some(least) and found != least { misses.push((seed, found.cost - least.cost)) }
    for input, room in rooms { expect after.strings_on(input).size <= room }
    if not before.fits_inverter() { recut += 1 }
    if not found.is_apart { sharing += 1 }
  }

  // The search isn't exact. On this one roof, whose rooms hold nothing back, it lays 0.5 m too
  // much, just as it does without currents.
  expect misses == [(51, 500)]
  expect refused > 50 and recut > 3 and sharing > 10
}

test "a refusal has a room for each figure in max_amps" {
  var work = shed()
  (max_amps, listed) =
    each((MaxAmps.for_each([20, 15]), "1, 0"), (:for_all(20), "1"), (:for_all(1), "0"))
  work.equipment = samples.rated(work.equipment, 13.9, 25, max_amps)
  reason = {
    _ = make(old_plan.make(work), 0.25)
    "accepted"
  } catch e {
    "{e}"
  }

  expect reason == "no allowed strings fit the inverter (room for strings: {listed})"
}

// With the junction box so far away, one more string costs more than any order of the panels.
test "a plain face whose old strings don't fit gets the fewest that do, if its box is far away" {
  set_time_limit(120s)
  var recut = 0, large = 0
  for seed in 0..1000 {
    var rng = random.new(seed)
    size = rng.between(60, if seed % 10 == 0 { 1200 } else { 300 })
    (shortest, longest) = (rng.between(3, 8), rng.between(14, 22))
    rooms = samples.tight_rooms(edit rng, size.ceil_div(longest), rng.between(2, 4))
    figures = samples.with_rooms(shortest, longest, rooms).equipment

    var layout = samples.grid_roof(unshaded([size]), columns: 20)
    layout.faces[0].junction_box.y = -10_000
    before = old_plan.make(Job { title: "Test", equipment: figures, roof: layout })
    if before.fits_inverter() { continue }

    fewest = samples.fewest_strings(size, shortest, longest, rooms) else continue
    expect (seed, Int(make(before, 0.25, steps_per_panel: 1).strings.size)) == (seed, fewest)
    recut += 1
    if fewest > 50 { large += 1 }
  }

  expect recut > 50 and large > 0
}
