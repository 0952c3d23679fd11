import ./job { Job }
import ./old_plan
import ./plan { Limits }
import ./roof { Shade }
import ./samples { shed }

fn old_plan_for(faces: [List<Shade>], limits: Limits) -> Plan {
  old_plan.make(Job { title: "Test", equipment: limits.equipment, roof: samples.grid_roof(faces) })
}

test "the shed's shaded column gets its own string" {
  after = make(old_plan.make(shed()), 0.25)
  expect after.strings.map(string => string.panels.sorted()) == [[0, 2, 4], [1, 3, 5], [6, 7]]
}

test "a plan is found where the old one needs too many inputs" {
  faces = [8, 20, 12].map(size => List.filled(size, Shade(0)))
  before = old_plan_for(faces, samples.limits(8, 12, inputs: 2))
  expect not before.fits_inverter()
  expect make(before, 0.25).strings.map(string => string.panels.size).sorted() == [8, 8, 12, 12]
}

test "a roof that can't fit the inverter is refused" {
  var work = shed()
  work.equipment.inverter.inputs = 1
  expect make(old_plan.make(work), 0.25) fails Refusal.too_few_inputs(1, 2)
}

test "a roof with no panels has no strings" {
  expect make(old_plan_for([[]], samples.limits(1, 1)), 0).strings.is_empty()
}

type Few = Int where 1 <= it <= 4
type SmallFace = List<Shade> where it.size <= 14

// `make` panics if its plan breaks a rule, doesn't fit or is worse than the old one.
test "any roof gets a plan or a reason" (
  faces: [SmallFace; 3],
  shortest: Few,
  choices: Few,
  input_count: Few,
  per_input: Few,
  weight: ShadeWeight,
) {
  longest = shortest + choices - 1
  before = old_plan_for(faces, samples.limits(shortest, longest, input_count, per_input)) catch e {
    :unwirable_face(_, size, _, _) = e else fail e
    for count in 0..=size { expect not (count * shortest <= size <= count * longest) }
    return
  }

  after = make(before, weight, steps_per_panel: 20) catch e {
    expect e == :too_few_inputs(input_count, per_input) and not before.fits_inverter()
    return
  }

  wired = after.strings.flat_map(string => string.panels).sorted()
  expect wired == List.filled_by(faces.sum(face => face.size), panel => Size(panel))
}
