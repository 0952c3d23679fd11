// The ways to cut a face into strings, and the cheapest of them that fit the inverter together.
// Faces only affect each other through their strings' lengths, which decide the inputs they need.
import ./demand { Demand, Footprint, Sharing }
import ./plan { Limits }
import ./roof { Meters }

// Both jobs can take exponential time. These limits are ample for a house, and keep a large roof
// fast.
const max_partial_cuts = 5000
const max_cuts = 32
const max_combinations = 200

// The lengths of one face's strings.
pub type Cut = List<Int>

// Returns the cuts that fit the inverter by themselves, starting with those that take the fewest
// inputs, and then the fewest strings. If there are too many to list, those are the ones to try:
// they leave inputs for other lengths and faces, and each string costs two runs to the junction
// box.
pub fn of_face(size: Size, limits: Limits) -> List<Cut> {
  per_input = limits.rooms.roomiest
  (fewest, most) = (size.ceil_div(limits.longest), size / limits.shortest)
  var listing = Listing { limits }
  for input_count in limits.rooms.inputs_for(fewest)..=min(most, limits.rooms.usable()) {
    for strings in max(fewest, input_count)..=min(most, input_count * per_input) {
      if listing.is_full() { return listing.found }
      listing.finish([], Demand(limits.rooms), Rest { panels: size, strings, inputs: input_count })
    }
  }

  listing.found
}

type Listing { limits: Limits, found: List<Cut> = [], partial_cuts: Int = 0 }

// What the rest of a cut has to add up to.
data Rest { panels: Int, strings: Int, inputs: Int }

fn Listing.is_full(self) -> Bool { @found.size == max_cuts or @partial_cuts == max_partial_cuts }

// Lists the ways to finish a cut with shorter strings, adding all those of one length at a time.
fn Listing.finish(edit self, cut: [Int], demand: Demand, rest: Rest) {
  @partial_cuts += 1
  if not demand.fits() { return }
  if rest.strings == 0 {
    @found.push(cut)
    return
  }

  (shortest, per_input) = (@limits.shortest, @limits.rooms.roomiest)
  longest = cut.last().map(length => length - 1) else @limits.longest
  for length in reverse rest.panels.ceil_div(rest.strings)..=min(longest, rest.panels) {
    for count in reverse 1..=min(rest.strings, rest.panels / length) {
      if @is_full() { return }
      next = Rest {
        panels: rest.panels - count * length,
        strings: rest.strings - count,
        inputs: rest.inputs - @limits.rooms.inputs_for(count),
      }

      if next.panels > next.strings * (length - 1) { break }
      if next.panels < next.strings * shortest { continue }
      if not (next.inputs <= next.strings <= next.inputs * per_input) { continue }

      var with_these = copy demand
      with_these.change(length, count)
      @finish(cut + List.filled(count, length), with_these, next)
    }
  }
}

pub data Offer { cut: Cut, cost: Meters }

// One offer for each of the faces so far.
data Combination { choices: List<Int>, cost: Meters, demand: Demand }

// Returns the index of an offer for each face, or none if no choice was found to fit the inverter.
pub fn cheapest(faces: [List<Offer>], limits: Limits, sharing: Sharing) -> List<Int>? {
  var combinations: List<Combination> = [
    Combination { choices: [], cost: 0, demand: Demand(limits.rooms) },
  ]
  for offers in faces {
    // Of those that leave the same room for later faces, only the cheapest matters.
    var by_room = Map<Footprint, Combination>()
    for earlier in combinations {
      for index, offer in offers {
        var demand = copy earlier.demand
        for length in offer.cut { demand.add(length) }
        if sharing is :within_faces { demand.close_inputs() }

        room = demand.footprint()
        cost = earlier.cost + offer.cost
        if by_room.get(room) is some(rival) and rival.cost <= cost { continue }
        by_room[room] = Combination { choices: earlier.choices + [index], cost, demand }
      }
    }

    // Among unequal inputs it's slow to find out whether one fits, so that's asked last.
    combinations.clear()
    for combination in take by_room.values().sorted_by(combination => combination.cost) {
      if combinations.size == max_combinations { break }
      if combination.demand.fits() { combinations.push(combination) }
    }
  }

  combinations.first()?.choices
}
