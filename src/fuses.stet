// Works out how many strings to put on each input, so that the fewest need fuses.
import ./rooms { Rooms }

// The number of strings on each of one pool's inputs, largest first.
pub type GroupSizes = List<Int>

// Some of the inputs. If they're equal, it's a number of them, beyond the fewest that hold the
// strings. Otherwise it's a bit mask of those that have room, with the roomiest lowest. Either way,
// taking a part out of a share is a subtraction.
type Share = Size

// Fuses count first, and then the pools whose groups change.
data Cost { fuses: Int, changes: Int }

Cost is Ordered

pub type Divider {
  rooms: Rooms,
  ranked: List<Size>,  // the room for each bit of a share
  most_unfused: Size,  // the most strings that an input takes without fuses
}

pub fn Divider.new(rooms: Rooms, most_unfused: Size) -> Divider {
  Divider {
    rooms,
    ranked: rooms.unequal.filter(room => room > 0).sorted().reversed(),
    most_unfused,
  }
}

// Returns the sizes for each pool's groups that need the fewest fuses in all, and changes the
// fewest pools to do it. The given groups have to fit the inputs and use each that has room, and so
// do the new.
pub fn Divider.best_sizes(self, by_pool: [GroupSizes]) -> List<GroupSizes> {
  whole = if @rooms.are_equal() {
    @rooms.count - by_pool.sum(given => @rooms.inputs_for(given.sum()))
  } else {
    (1 << @ranked.size) - 1
  }

  // least[share] is the least cost of the pools so far, if they can use just those inputs.
  // parts[pool][share] is the part of them that the latest pool took.
  var least: List<Cost?> = List.filled(whole + 1, none), parts = List<List<Share>>()
  least[0] = Cost { fuses: 0, changes: 0 }
  for given in by_pool { parts.push(@add_pool(edit least, given)) }

  var best = List<GroupSizes>(), left = whole
  for index, given in reverse by_pool {
    own = parts[index][left]
    best.push(@sizes_on(own, given) else panic("the given groups fit the inputs"))
    left -= own
  }

  best.reversed()
}

// Brings the least costs up to date with one more pool, and returns its part of each share.
fn Divider.add_pool(self, edit least: List<Cost?>, given: GroupSizes) -> List<Share> {
  whole = least.size - 1
  largest = if @rooms.are_equal() {
    min(whole, given.sum() - @rooms.inputs_for(given.sum()))
  } else {
    whole
  }

  costs = List.filled_by(largest + 1, own => @cost_on(own, given))

  earlier = replace(edit least, List.filled(whole + 1, none))
  var parts = List.filled(whole + 1, Share(0))
  for share in 0..=whole {
    var own = min(share, largest)
    loop {
      if earlier[share - own] is some(rest) and costs[own] is some(cost) {
        total = Cost { fuses: rest.fuses + cost.fuses, changes: rest.changes + cost.changes }
        if not (least[share] is some(rival) and rival <= total) {
          least[share] = total
          parts[share] = own
        }
      }

      if own == 0 { break }
      own = if @rooms.are_equal() { own - 1 } else { (own - 1) & share }
    }
  }

  parts
}

fn Divider.cost_on(self, share: Share, given: GroupSizes) -> Cost? {
  sizes = try @sizes_on(share, given)
  Cost { fuses: @fuses(sizes), changes: if sizes == given { 0 } else { 1 } }
}

// The best sizes for a pool's groups on just these inputs. The given ones stay if they do as well.
fn Divider.sizes_on(self, share: Share, given: GroupSizes) -> GroupSizes? {
  rooms = @rooms_in(share, given)
  afresh = try divided(given.sum(), rooms, @most_unfused)
  if given.size != rooms.size or @fuses(afresh) < @fuses(given) { return afresh }
  for rank, strings in given {
    if strings > rooms[rank] { return afresh }
  }

  given
}

// The roomiest is first.
fn Divider.rooms_in(self, share: Share, given: GroupSizes) -> List<Size> {
  if @rooms.are_equal() {
    return List.filled(@rooms.inputs_for(given.sum()) + share, Size(@rooms.roomiest))
  }

  var rooms = List<Size>()
  for rank, room in @ranked {
    if (share >> rank) % 2 == 1 { rooms.push(room) }
  }

  rooms
}

pub fn Divider.fuses(self, sizes: GroupSizes) -> Int {
  sizes.sum(strings => if strings > @most_unfused { strings } else { 0 })
}

// Gives each input a string, and then as many as need no fuse. Any input that takes more needs
// fuses for those too, so the rest go on as few as possible, which are the roomiest.
fn divided(strings: Int, rooms: [Size], most_unfused: Size) -> GroupSizes? {
  var sizes = List.filled(rooms.size, 1), left = strings - rooms.size
  if left < 0 { return none }

  for most in [most_unfused, strings] {
    for rank, room in rooms {
      added = min(left, min(room, most) - sizes[rank])
      sizes[rank] += added
      left -= added
    }
  }

  if left == 0 { sizes } else { none }
}
