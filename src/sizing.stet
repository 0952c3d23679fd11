// Searches for any string lengths that fit the inverter, for the search to start from. It only runs
// where the faces have to share inputs, and the old module's strings don't fit. Where they can be
// kept apart, `apart.fitting_lengths` does this job.
import ./plan { Limits }

pub type NoFit = impossible | gave_up

// The problem is a kind of bin packing, so a search can take exponential time. This many positions
// take a few seconds.
pub const default_budget = 2_000_000

// An input that has room for more strings of one length.
data Opening { length: Int, room: Int }

// All that matters about the strings chosen so far. Faces are taken in turn, and each one's strings
// from the longest down.
data Position {
  turn: Int,
  unwired: Int,              // on this turn's face
  longest: Int,              // that its next string may be
  free_inputs: Int,          // that are like the roomiest
  free_smaller: List<Size>,  // the rooms of the other free inputs, sorted
  openings: List<Opening>,   // sorted by length
}

// A face, and the least that's needed by all those whose turns come after it.
data Turn { face: Int, size: Int, later_panels: Int, later_strings: Int }

data Choice { face: Int, length: Int }

type Search { limits: Limits, turns: List<Turn> }

// Returns the lengths of each face's strings, given the number of panels on each.
pub fn find(face_sizes: [Size], limits: Limits, budget: Int = default_budget) -> List<List<Int>> {
  search = Search { limits, turns: turns_for(face_sizes, limits) }
  var lengths = List.filled(face_sizes.size, List<Int>())
  for choice in search.run(budget) { lengths[choice.face].push(choice.length) }
  lengths
}

// Small faces go first. They have few choices, and larger ones can then fill their inputs.
fn turns_for(face_sizes: [Size], limits: Limits) -> List<Turn> {
  faces = List.filled_by(face_sizes.size, face => face).sorted_by(face => face_sizes[face])
  var turns = List<Turn>(), later_panels = 0, later_strings = 0
  for face in reverse faces {
    size = face_sizes[face]
    if size > 0 { turns.push(Turn { face, size, later_panels, later_strings }) }
    later_panels += size
    later_strings += size.ceil_div(limits.longest)
  }

  turns.reversed()
}

// A depth-first search that never visits a position twice.
fn Search.run(self, budget: Int) -> List<Choice> {
  first = @turns.first() else return []
  rooms = @limits.rooms
  smaller = rooms.smaller()
  var position = Position {
    turn: 0,
    unwired: first.size,
    longest: @limits.longest,
    free_inputs: rooms.usable() - smaller.size,
    free_smaller: smaller,
    openings: [],
  }

  var path = List<Choice>(), pending = List<(Size, Choice, Position)>(), seen = Set<Position>()
  while position.unwired > 0 {
    if seen.size >= budget { fail NoFit.gave_up }
    for length in @limits.shortest..=min(position.longest, position.unwired) {
      for input in 0..=position.free_smaller.size {
        next = @after(position, length, input) else continue
        if @is_hopeless(next) or seen.has(next) { continue }
        seen.add(next)
        pending.push((path.size, Choice { face: @turns[position.turn].face, length }, next))
      }
    }

    (depth, choice, next) = pending.pop() else fail NoFit.impossible
    path.truncate(depth)
    path.push(choice)
    position = next
  }

  path
}

// Returns the position after one more string. It joins an opening for its length if there is one,
// and otherwise takes the smaller input at index `input`, or beyond those, one like the roomiest.
// Joining an opening leaves no choice of input, so it returns none for all but the first.
fn Search.after(self, position: Position, length: Int, input: Int) -> Position? {
  var next = Position { ..position, unwired: position.unwired - length, longest: length }
  if edit next.openings.first_where(opening => opening.length == length) is some(opening) {
    if input > 0 { return none }
    opening.room -= 1
  } else {
    room = if input < next.free_smaller.size {
      next.free_smaller.remove(input)
    } else {
      next.free_inputs -= 1
      @limits.rooms.roomiest
    }

    next.openings.push(Opening { length, room: room - 1 })
    next.openings.sort_by(opening => opening.length)
  }

  // Forgetting room that can't be used makes more positions equal.
  panels_left = next.unwired + @turns[next.turn].later_panels
  for edit opening in next.openings {
    opening.room = min(opening.room, panels_left / opening.length)
  }

  next.openings.retain(opening => opening.room > 0)

  if next.unwired == 0 and @turns.get(next.turn + 1) is some(turn) {
    return Position { ..next, turn: next.turn + 1, unwired: turn.size, longest: @limits.longest }
  }

  next
}

fn Search.is_hopeless(self, position: Position) -> Bool {
  turn = @turns[position.turn]
  fewest_strings = position.unwired.ceil_div(position.longest)
  free_room =
    position.free_inputs * @limits.rooms.roomiest + position.free_smaller.sum(room => Int(room))
  room_for_strings = free_room + position.openings.sum(opening => opening.room)
  room_for_panels = i128(free_room) * @limits.longest
    + position.openings.sum(opening => opening.room * opening.length)

  position.free_inputs < 0
    or position.unwired / @limits.shortest < fewest_strings
    or room_for_strings < fewest_strings + turn.later_strings
    or room_for_panels < position.unwired + turn.later_panels
}
