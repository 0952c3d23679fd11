// The ways in which pools can divide the inputs between them, numbered for a table.
import ./rooms { Rooms }

// Stands for some of the inputs. Shares run from 0 to the whole, and taking a part out of one is a
// subtraction.
pub type Share = Size

pub trait Shares {
  // What all the pools have between them.
  whole(self) -> Share

  // No higher share is of use to a pool of this size.
  largest_for(self, pool_size: Int) -> Share

  // Of the parts of `share`, the next below `part`, which isn't 0.
  part_below(self, part: Share, share: Share) -> Share

  // The rooms that a pool of this size has with this share, from the roomiest down.
  rooms_in(self, share: Share, pool_size: Int) -> List<Size>
}

// For equal inputs. Each pool has the fewest that hold it, and its share is a count of spare ones.
pub type SpareCounts { rooms: Rooms, spare: Size }

pub fn SpareCounts.new(rooms: Rooms, pool_sizes: [Int]) -> SpareCounts {
  SpareCounts { rooms, spare: rooms.count - pool_sizes.sum(size => rooms.inputs_for(size)) }
}

pub SpareCounts is Shares {
  fn whole(self) -> Share { @spare }

  fn largest_for(self, pool_size: Int) -> Share {
    min(@spare, pool_size - @rooms.inputs_for(pool_size))
  }

  fn part_below(self, part: Share, _share: Share) -> Share { part - 1 }

  fn rooms_in(self, share: Share, pool_size: Int) -> List<Size> {
    @rooms.ranked(@rooms.inputs_for(pool_size) + share)
  }
}

// For unequal inputs. A share is a bit mask of those that have room, with the roomiest lowest.
pub type InputSets { ranked: List<Size> }

pub fn InputSets.new(rooms: Rooms) -> InputSets { InputSets { ranked: rooms.ranked(rooms.count) } }

pub InputSets is Shares {
  fn whole(self) -> Share { (1 << @ranked.size) - 1 }
  fn largest_for(self, _pool_size: Int) -> Share { @whole() }
  fn part_below(self, part: Share, share: Share) -> Share { (part - 1) & share }

  fn rooms_in(self, share: Share, _pool_size: Int) -> List<Size> {
    var rooms = List<Size>()
    for rank, room in @ranked {
      if (share >> rank) % 2 == 1 { rooms.push(room) }
    }

    rooms
  }
}
