// The room on each of the inverter's inputs, and which strings that lets them hold.
//
// Equal inputs only have to be counted, and there may be a million. With unequal ones, it also
// matters which strings get which. The methods here answer for both, so that callers needn't ask.
// A pool is some strings that may share inputs with each other, and with no others.
import ./currents
import ./equipment { Count, Equipment }
import ./unequal_rooms

// Only the first `count` inputs matter. Those beyond `unequal` are all like the roomiest.
pub type Rooms {
  pub readonly unequal: List<Size>,  // every input's room, or none of them if they're all equal
  pub readonly count: Size,
  pub readonly roomiest: Count,
}
  claim @unequal.size <= @count

pub spec fn has_room(rooms: Rooms, input: Int, strings: Int) -> Bool {
  input < rooms.count and strings <= (rooms.unequal.get(input) else rooms.roomiest)
}

// The rooms allow just what the job's figures do.
pub spec fn are_for(rooms: Rooms, figures: Equipment) -> Bool {
  every input: Size {
    every strings: Size {
      if strings > 0 {
        has_room(rooms, input, strings) == currents.may_take(figures, input, strings)
      }
    }
  }
}

pub fn Rooms.of(figures: Equipment) -> Rooms {
  claim are_for(result, figures)

  each_room = for_each_figure(figures)
  roomiest = each_room.max() else panic("an inverter has an input")

  // An inverter with no room at all counts as one with no inputs, so that nothing divides by zero.
  if roomiest == 0 { return Rooms { unequal: [], count: 0, roomiest: 1 } }

  are_equal = each_room.all(room => room == roomiest)
  Rooms {
    unequal: if are_equal { [] } else { each_room },
    count: figures.inverter.inputs,
    roomiest,
  }
}

// A room for each figure in `max_amps`, which is just one if that's for every input, or isn't
// given.
pub fn for_each_figure(figures: Equipment) -> List<Size> {
  count = if figures.inverter.max_amps is some(:for_each(limits)) { limits.size } else { 1 }
  List.filled_by(count, input => currents.room(figures, input))
}

pub fn Rooms.are_equal(self) -> Bool { @unequal.is_empty() }

pub fn Rooms.room(self, input: Size) -> Size {
  if input >= @count { 0 } else { @unequal.get(input) else @roomiest }
}

// The number of inputs that have room for a string.
pub fn Rooms.usable(self) -> Int { @count - @unequal.count(room => room == 0) }

// The rooms of at most this many usable inputs, from the roomiest down.
pub fn Rooms.ranked(self, most: Size) -> List<Size> {
  if @are_equal() { return List.filled(min(most, @count), Size(@roomiest)) }
  unequal_rooms.by_room(@unequal).first_items(most).map(input => @unequal[input])
}

// The rooms of the usable inputs that aren't like the roomiest, from the smallest up.
pub fn Rooms.smaller(self) -> List<Size> {
  @ranked(@unequal.size).filter(room => room < @roomiest).reversed()
}

// The inputs that this many equal strings take, if each is like the roomiest.
pub fn Rooms.inputs_for(self, strings: Int) -> Int { strings.ceil_div(@roomiest) }

// Whether the inputs hold pools of these sizes, which are never 0, with no two on one input.
pub fn Rooms.can_hold(self, pool_sizes: [Int]) -> Bool {
  pool_sizes.sum(strings => @inputs_for(strings)) <= @usable()
    and (@are_equal() or unequal_rooms.share_out(@unequal, pool_sizes) is not none)
}

// The same, for a caller that has counted `inputs` for the pools. That may settle it, so their
// sizes are only asked for if they're needed.
pub fn Rooms.can_hold_counted(self, inputs: Int, pool_sizes: fn() -> List<Int>) -> Bool {
  inputs <= @usable() and (@are_equal() or @can_hold(pool_sizes()))
}

// Returns the inputs for each pool, with as few as possible in all, or none if they can't be held.
pub fn Rooms.share_out(self, pool_sizes: [Int]) -> List<List<Size>>? {
  if not @are_equal() { return unequal_rooms.share_out(@unequal, pool_sizes) }
  if not @can_hold(pool_sizes) { return none }

  var shares = List<List<Size>>(), used = 0
  for strings in pool_sizes {
    needed = @inputs_for(strings)
    shares.push(List.filled_by(needed, offset => Size(used + offset)))
    used += needed
  }

  shares
}

// Gives groups of these sizes, in turn, the lowest input that leaves room for those after them.
pub fn Rooms.lowest_inputs(self, sizes: [Int]) -> List<Size> {
  if @are_equal() { return List.filled_by(sizes.size, input => Size(input)) }
  unequal_rooms.lowest_inputs(@unequal, sizes)
}

// What has to be remembered of finished pools' sizes, besides the count of their inputs, to tell
// what else fits.
pub fn Rooms.sizes_that_matter(self, pool_sizes: fn() -> List<Int>) -> List<Int> {
  if @are_equal() { [] } else { pool_sizes().sorted() }
}

// The same for a pool that may still grow. Among equal inputs, strings on a full one don't matter.
pub fn Rooms.strings_that_matter(self, strings: Int) -> Int {
  if @are_equal() { strings % @roomiest } else { strings }
}

// Whether new strings may fit where others don't, if they count as this many inputs fewer. Among
// unequal inputs, it can also help to move to smaller ones.
pub fn Rooms.may_fit_better(self, inputs_saved: Int) -> Bool {
  inputs_saved > 0 or not @are_equal()
}
