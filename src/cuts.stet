// The ways to cut a face into strings, and the cheapest of them that fit the inverter together.
// Faces only affect each other through their strings' lengths, which decide the inputs they need.
import ./inputs { Demand, Footprint, Sharing }
import ./plan { Limits }
import ./roof { Meters }

// Both jobs can take exponential time. These limits are ample for a house, and keep a large roof
// fast.
const max_strings = 50
const max_partial_cuts = 5000
const max_cuts = 32
const max_combinations = 200

// The lengths of one face's strings.
pub type Cut = List<Int>

// Returns the cuts that fit the inverter by themselves, or if there are many, those that take the
// fewest inputs. A face that has too many to list gets none.
pub fn of_face(size: Size, limits: Limits) -> List<Cut> {
  if size > max_strings * limits.longest { return [] }

  var found = List<(Int, Cut)>(), pending: List<Cut> = [[]]
  for _ in 0..max_partial_cuts {
    cut = pending.pop()
      else return found.sorted().first_items(max_cuts).map(((_, lengths)) => lengths)
    var demand = Demand(limits.rooms)
    for length in cut { demand.add(length) }
    if not demand.fits() { continue }

    left = size - cut.sum()
    if left == 0 { found.push((demand.inputs, cut)) }
    for length in limits.shortest..=min(cut.last() else limits.longest, left) {
      // Lengths never rise, so the rest has to divide into strings of at most this one's.
      if left - length >= (left - length).ceil_div(length) * limits.shortest {
        pending.push(cut + [length])
      }
    }
  }

  []
}

pub data Offer { cut: Cut, cost: Meters }

// One offer for each of the faces so far.
data Combination { choices: List<Int>, cost: Meters, demand: Demand }

// Returns the index of an offer for each face, or none if no choice was found to fit the inverter.
pub fn cheapest(faces: [List<Offer>], limits: Limits, sharing: Sharing) -> List<Int>? {
  var combinations: List<Combination> = [
    Combination { choices: [], cost: 0, demand: Demand(limits.rooms) },
  ]
  for offers in faces {
    // Of those that leave the same room for later faces, only the cheapest matters.
    var by_room = Map<Footprint, Combination>()
    for earlier in combinations {
      for index, offer in offers {
        var demand = copy earlier.demand
        for length in offer.cut { demand.add(length) }
        if sharing is :within_faces { demand.close_inputs() }

        room = demand.footprint()
        cost = earlier.cost + offer.cost
        if by_room.get(room) is some(rival) and rival.cost <= cost { continue }
        by_room[room] = Combination { choices: earlier.choices + [index], cost, demand }
      }
    }

    // Among unequal inputs it's slow to find out whether one fits, so that's asked last.
    combinations.clear()
    for combination in take by_room.values().sorted_by(combination => combination.cost) {
      if combinations.size == max_combinations { break }
      if combination.demand.fits() { combinations.push(combination) }
    }
  }

  combinations.first()?.choices
}
