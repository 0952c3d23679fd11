import ./samples

fn rated(isc: Amps, max_fuse: Amps, limits: [Amps], per_input: Count = 99) -> Equipment {
  figures = samples.limits(1, 1, limits.size, per_input).equipment
  samples.rated(figures, isc, max_fuse, :for_each(limits))
}

fn rooms_of(figures: Equipment) -> List<Int> {
  List.filled_by(figures.inverter.inputs, input => Int(room(figures, input)))
}

fn fuse_for(isc: Amps, max_fuse: Amps, strings: Int) -> Int? {
  Ratings { isc, max_fuse, max_amps: :for_all(1000) }.fuse(strings)
}

test "each input has its own room, and one that the inverter doesn't have has none" {
  expect rooms_of(rated(13.9, 25, [40, 20, 60, 15])) == [2, 1, 3, 0]
  expect rooms_of(rated(13.9, 25, [40, 20, 60, 15], per_input: 2)) == [2, 1, 2, 0]
  expect room(rated(13.9, 25, [40]), 1) == 0
}

test "without currents, only strings_per_input counts" {
  expect rooms_of(samples.limits(1, 1, inputs: 2, strings_per_input: 7).equipment) == [7, 7]
}

test "a current may equal its limit, and exact figures are compared" {
  expect rooms_of(rated(10, 25, [37.5, 37.49])) == [3, 2]
  expect rooms_of(rated(11.41, 20, [14.26, 14.27])) == [0, 1]
}

test "a fuse is needed only once the other strings give more than the panel's largest" {
  expect fuse_for(10, 25, 3) is none and fuse_for(10, 24.99, 3) == 20 and fuse_for(10, 25, 4) == 20
}

test "a fuse is the smallest that carries 125 percent of a string's current" {
  currents: List<Amps> = [0.5, 6.4, 6.41, 7.69, 9.6, 9.61, 12.81, 16.01, 19.21, 25.6]
  expect currents.filter_map(isc => fuse_for(isc, 40, 99))
    == [10, 10, 12, 15, 15, 20, 25, 30, 35, 40]
}

test "an input takes only unfused strings if no fuse suits the panel" {
  expect rooms_of(rated(13.9, 24.99, [100])) == [2]
  expect rooms_of(rated(25.61, 100, [1000])) == [4]
  expect rooms_of(rated(13.9, 15, [100])) == [1]
}
