// Lays out the wires on one face, so that none seems to join a panel that it only passes.
import ./drawing { Pixel }

// Panels are drawn at least this large, so a bend around one's center stays clear of the others'.
pub const min_panel_side = 64

// A wire that passes other panels slants out to a lane, at one of these distances from the straight
// way.
const lane_offsets: [F64] = [16, -16, 21, -21, 26, -26]
const slant: F64 = 12

// What's drawn at a panel's center, with the room that passing wires leave around it.
pub data Mark { center: Pixel, radius: Int }

// Places near a line are given by how far along it they are, and how far aside.
data Line { start: Pixel, end: Pixel, length: F64, across: F64, down: F64 }

fn Line.new(start: Pixel, end: Pixel) -> Line {
  (across, down) = (F64(end.x - start.x), F64(end.y - start.y))
  length = across.hypot(down)
  Line { start, end, length, across: across / length, down: down / length }
}

fn Line.locate(self, at: Pixel) -> (F64, F64) {
  (x, y) = (F64(at.x - @start.x), F64(at.y - @start.y))
  (x * @across + y * @down, x * @down - y * @across)
}

fn Line.pixel(self, along: F64, aside: F64) -> Pixel {
  Pixel {
    x: @start.x + rounded(along * @across + aside * @down),
    y: @start.y + rounded(along * @down - aside * @across),
  }
}

fn rounded(pixels: F64) -> Int {
  pixels.round().to_int() else panic("a line's ends are apart")
}

// Whether the two would look like one wire for part of their way.
fn Line.merges_with(self, other: Line) -> Bool {
  (first, first_aside) = @locate(other.start)
  (last, last_aside) = @locate(other.end)
  first_aside.abs() < 4
    and last_aside.abs() < 4
    and max(first, last) > 0
    and min(first, last) < @length
}

// The line's ends, and between them the corners of a bend around each mark that's in its way.
fn Line.avoiding(self, marks: [Mark]) -> List<Pixel> {
  in_the_way = marks.filter(mark => {
    (along, aside) = @locate(mark.center)
    aside.abs() < F64(mark.radius) and 0 < along < @length and mark.center != @end
  })

  var corners: List<Pixel> = [@start]
  for mark in in_the_way.sorted_by(mark => @locate(mark.center).0) {
    (along, aside) = @locate(mark.center)
    radius = F64(mark.radius)
    clear = if aside > 0 { aside - radius } else { aside + radius }
    corners.extend([
      @pixel(along - radius, 0),
      @pixel(along - radius / 2, clear),
      @pixel(along + radius / 2, clear),
      @pixel(along + radius, 0),
    ])
  }

  corners + [@end]
}

pub type Layout { panel_size: Pixel, marks: List<Mark>, used_lanes: List<Line> = [] }

pub fn Layout.new(panel_size: Pixel, marks: [Mark]) -> Layout { Layout { panel_size, marks } }

// Returns the corners of a wire from one panel's center to another's, leaving out the first.
pub fn Layout.join(edit self, from: Pixel, to: Pixel) -> List<Pixel> {
  direct = Line(from, to)
  are_neighbors =
    2 * (to.x - from.x).abs() < 3 * @panel_size.x and 2 * (to.y - from.y).abs() < 3 * @panel_size.y
  if are_neighbors { return direct.avoiding(@marks)[1..] }

  lanes = lane_offsets.map(
    aside => Line(direct.pixel(slant, aside), direct.pixel(direct.length - slant, aside))
  )
  emptiest = lanes.min_by(lane => @used_lanes.count(used => lane.merges_with(used)))
    else panic("there are lanes")
  @used_lanes.push(emptiest)
  emptiest.avoiding(@marks) + [to]
}
