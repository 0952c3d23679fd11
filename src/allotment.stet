// Divides the unequal inputs among the faces, so that they need the fewest extra inputs like the
// roomiest. A set of unequal inputs is a bit mask, and there are at most 12 of them. If the inputs
// are all equal, the only set is the empty one, and every input is an extra.
part of apart

// Two sets that have no input in common.
data Split { earlier: Size, own: Size }

type Allotment {
  limits: Limits,
  sizes: List<Size>,        // each face's panels
  splits: List<Split>,      // every one
  extras: List<List<Int>>,  // extras[set][panels] is the fewest that one face needs beside a set
  totals: List<List<Int>>,  // totals[faces][set] is the fewest that the first faces need beside one
}
  claim are_extras(@extras, @limits.rooms.unequal.size, @limits)
  claim @totals.size == @sizes.size + 1 and @totals[0] == List.filled(@extras.size, 0)
  claim every face, size in @sizes {
    adds_face(@totals[face + 1], @totals[face], @extras, size, @limits.rooms.unequal.size)
  }

fn Allotment.of(wiring: Plan) -> Allotment {
  claim result.limits == wiring.limits and has_sizes(wiring, result.sizes)

  limits = wiring.limits
  sizes = List.filled_by(wiring.roof.faces.size, face => Size(wiring.roof.panels_on(face).size))
  splits = all_splits(limits.rooms.unequal.size)
  extras = extras_by_set(sizes.max() else 0, limits)

  var totals: List<List<Int>> = [List.filled(extras.size, 0)]
  for face, size in sizes {
    invariant totals.size == face + 1 and totals[0] == List.filled(extras.size, 0)
    invariant every done in 0..face {
      adds_face(totals[done + 1], totals[done], extras, sizes[done], limits.rooms.unequal.size)
    }

    totals.push(with_face(totals[face], extras.map(by_size => by_size[size]), splits))
  }

  Allotment { limits, sizes, splits, extras, totals }
}

fn Allotment.fewest_extras(self) -> Int {
  @totals[@sizes.size].min() else panic("there's always the empty set")
}

fn all_splits(input_count: Size) -> List<Split> {
  claim has_every_split(result, input_count)

  var splits: List<Split> = [Split { earlier: 0, own: 0 }], bit = 1
  for input in 0..input_count {
    invariant bit == pow2(input) and has_every_split(splits, input)

    splits += splits.map(split => Split { ..split, earlier: split.earlier + bit })
      + splits.map(split => Split { ..split, own: split.own + bit })
    bit *= 2
  }

  splits
}

fn extras_by_set(largest: Size, limits: Limits) -> List<List<Int>> {
  claim are_extras(result, limits.rooms.unequal.size, limits)

  known = best_by_size(largest, limits)

  // No face takes more inputs than it has panels, so this stands for a size that can't be wired.
  too_many = largest + 1
  var extras: List<List<Int>> = [known.map(best => best?.inputs else too_many)]
  prove every loads: List<Load> {
    every size in 0..=largest {
      if can_take(loads, size, limits) { extras[0][size] <= loads.size }
    }
  } by {
    no_loads_are_fewer(loads, size, known, limits)
  }

  for input, room in limits.rooms.unequal {
    // The rows so far are the sets of the inputs below this one.
    invariant are_extras(extras, input, limits)
    invariant every by_size in extras { by_size.size == largest + 1 }

    loads = loads_within(room, largest, limits)
    added = extras.map(by_size => with_input(by_size, loads))
    proof one_more_row_each(extras, added, input, limits)
    extras += added
  }

  extras
}

// Every load for an input with this room that takes at most `largest` panels, shortest strings
// first.
fn loads_within(room: Size, largest: Size, limits: Limits) -> List<Load> {
  claim every load: Load {
    if is_allowed_within(load, room, limits) and load.strings * load.length <= largest {
      result.has(load)
    }
  }

  var loads = List<Load>()
  for length in limits.shortest..=min(limits.longest, largest) {
    for strings in 1..=min(room, largest / length) {
      invariant every load: Load {
        if is_allowed_within(load, room, limits)
            and load.strings * load.length <= largest
            and (load.length < length or load.length == length and load.strings < strings) {
          loads.has(load)
        }
      }

      loads.push(Load { strings, length })
    }
  }

  loads
}

// The extras for each number of panels, with one more input that may take one of these loads.
fn with_input(by_size: [Int], loads: [Load]) -> List<Int> {
  claim has_tried(result, by_size, 0)
  claim every load in loads { has_tried(result, by_size, load.strings * load.length) }

  var fewest = copy by_size
  for load in loads {
    taken = load.strings * load.length
    for size in taken..by_size.size { fewest[size] = min(fewest[size], by_size[size - taken]) }
  }

  fewest
}

// The totals for each set, given those of the earlier faces and one more face's own extras.
fn with_face(earlier: [Int], own: [Int], splits: [Split]) -> List<Int> {
  claim every split in splits { has_tried_split(result, earlier, own, split) }

  var fewest = earlier.map(total => total + own[0])
  for split in splits {
    set = split.earlier + split.own
    fewest[set] = min(fewest[set], earlier[split.earlier] + own[split.own])
  }

  fewest
}

// Each face's loads, in a way to wire the roof with the fewest extras.
fn Allotment.loads_by_face(self) -> List<List<Load>> {
  // An input may stay empty, so no set does better than the whole.
  var loads = List<List<Load>>(), left = @extras.size - 1
  for face, size in reverse @sizes {
    split = @splits.first_where(
      split => split.earlier + split.own == left
        and @totals[face][split.earlier] + @extras[split.own][size] == @totals[face + 1][left]
    ) else panic("some split gave this total")

    loads.push(@loads_on(split.own, size))
    left = split.earlier
  }

  loads.reversed()
}

// One face's loads, on a set of inputs and the fewest extras. Longer strings win, to save cable.
fn Allotment.loads_on(self, set: Size, size: Size) -> List<Load> {
  var loads = List<Load>(), others = Int(set), left = Int(size)
  for input, room in reverse @limits.rooms.unequal {
    if others < 1 << input { continue }
    others -= 1 << input
    load = loads_within(room, left, @limits).last_where(
      load => @extras[others][left - load.strings * load.length] == @extras[set][size]
    ) else continue
    loads.push(load)
    left -= load.strings * load.length
  }

  loads + (fewest_loads(left, @limits) else panic("the plan shows that the face can be wired"))
}
