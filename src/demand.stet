// Keeps count of the inputs that strings need, while the search changes their lengths.
import ./rooms { Rooms }

// Which equal strings may share an input.
pub type Sharing = within_faces | across_faces

// Counts the inputs that some strings need, given that only equal strings may share one.
pub type Demand {
  rooms: Rooms,
  by_length: Map<Int, Int> = Map(),
  closed: List<Int> = [],        // the sizes of earlier pools, as far as they matter
  pub readonly inputs: Int = 0,  // if they were all like the roomiest
}

pub fn Demand.new(rooms: Rooms) -> Demand { Demand { rooms } }
pub fn Demand.add(edit self, length: Int) { @change(length, 1) }
pub fn Demand.remove(edit self, length: Int) { @change(length, -1) }

// The number of strings of each length that later ones may still join.
pub fn Demand.pool_sizes(self) -> List<Int> { @by_length.values().filter(count => count > 0) }

pub fn Demand.fits(self) -> Bool {
  @rooms.can_hold_counted(@inputs, () => @pool_sizes() + @closed)
}

// Keeps later strings off the inputs that are counted so far.
pub fn Demand.close_inputs(edit self) {
  @closed = @rooms.sizes_that_matter(() => @pool_sizes() + @closed)
  @by_length.clear()
}

// All that matters to later strings about the earlier ones. `open` has each length that they may
// join, in order, with those of its strings that matter.
pub data Footprint { inputs: Int, closed: List<Int>, open: List<(Int, Int)> }

pub fn Demand.footprint(self) -> Footprint {
  open = @by_length
    .map((length, count) => (length, @rooms.strings_that_matter(count)))
    .filter(((_, taken)) => taken > 0)
  Footprint { inputs: @inputs, closed: @closed, open: open.sorted() }
}

pub fn Demand.change(edit self, length: Int, difference: Int) {
  edit count = @by_length.get_or_insert(length, 0)
  @inputs += @rooms.inputs_for(count + difference) - @rooms.inputs_for(count)
  count += difference
}
