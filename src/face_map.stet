// Draws one roof face to scale, with its panels and the wires between them.
import markup
import ./drawing { Area, Block, Label, Pixel, Style }
import ./plan { Plan }
import ./report
import ./roof { Face, Meters, Panel, Point }
import ./wires { Layout, Mark, min_panel_side }

// Color is only a help. Each panel is labeled with its string, for copies in black and white.
table Color | wire: Str | fill: Str {
  blue      | "#1565c0" | "#dcebfb"
  orange    | "#d95f02" | "#fde6d2"
  green     | "#1b7f3b" | "#daf2e0"
  purple    | "#7b3fa8" | "#ebdff5"
  red       | "#c62828" | "#fadddd"
  teal      | "#00838f" | "#d3f2f4"
  olive     | "#857500" | "#f6f1c5"
  pink      | "#c2378c" | "#fadff0"
  brown     | "#6d4c41" | "#eae0dc"
}

const padding = 4
const marker_radius = 9
const marker_gap = 6

// A panel, with its place in a string, as in "S2-5".
data Stop { panel: Panel, label: Text }
data Trace { color: Color, stops: List<Stop> }

// Maps a face's coordinates to pixels.
data Scale { origin: Point, pixels_per_meter: Int, panel_size: Pixel }

// Makes the panels just large enough for each label to fit beside a wire through the center.
fn Scale.fitting(face: Face, stops: [Stop]) -> Scale {
  var origin = face.junction_box, width = min_panel_side
  for stop in stops {
    origin = Point { x: min(origin.x, stop.panel.center.x), y: min(origin.y, stop.panel.center.y) }
    label_width = max(Style.label.width_of(stop.label), Style.small.width_of(stop.panel.id))
    width = max(width, 2 * (label_width + 2 * padding))
  }

  pixels_per_meter = max(
    (width * 1000).ceil_div(face.panel_width.units),
    (min_panel_side * 1000).ceil_div(face.panel_height.units),
  )
  panel_size = Pixel {
    x: pixels(face.panel_width, pixels_per_meter),
    y: pixels(face.panel_height, pixels_per_meter),
  }

  Scale { origin, pixels_per_meter, panel_size }
}

fn pixels(length: Meters, pixels_per_meter: Int) -> Int { length.units * pixels_per_meter / 1000 }

// The top left corner of a panel whose center is at `point`.
fn Scale.corner(self, point: Point) -> Pixel {
  Pixel {
    x: pixels(point.x - @origin.x, @pixels_per_meter),
    y: pixels(point.y - @origin.y, @pixels_per_meter),
  }
}

fn Scale.place(self, point: Point) -> Pixel {
  corner = @corner(point)
  Pixel { x: corner.x + @panel_size.x / 2, y: corner.y + @panel_size.y / 2 }
}

// Returns none for a face that has no panels.
pub fn draw(wiring: Plan, face_index: Int) -> Block? {
  traces = traces_on(wiring, face_index)
  if traces.is_empty() { return none }
  face = wiring.roof.faces[face_index]
  scale = Scale.fitting(face, traces.flat_map(string => string.stops))

  var panels = List<Html>(), labels = List<Label>(), last = scale.corner(face.junction_box)
  for string in traces {
    for stop in string.stops {
      corner = scale.corner(stop.panel.center)
      panels.push(draw_panel(stop.panel, corner, scale.panel_size, string.color))
      labels.extend(labels_of(stop, corner, scale.panel_size))
      last = Pixel { x: max(last.x, corner.x), y: max(last.y, corner.y) }
    }
  }

  marks = traces.flat_map(string => marks_of(string, scale))
  var layout = Layout(scale.panel_size, marks), lines = List<Html>()
  for string in traces { lines.push(draw_wire(string, scale, edit layout)) }

  box_center = scale.place(face.junction_box)
  junction_box = draw_junction_box(box_center)
  labels.push(junction_box_label(box_center, labels, marks))
  Block {
    width: last.x + scale.panel_size.x,
    height: last.y + scale.panel_size.y,
    svg: "{panels}{junction_box}{lines}{labels.map(label => label.svg())}",
  }
}

fn traces_on(wiring: Plan, face_index: Int) -> List<Trace> {
  var traces = List<Trace>()
  for index, string in wiring.strings {
    if wiring.roof.panels[string.panels[0]].face != face_index { continue }
    stops = List.filled_by(string.panels.size, place => Stop {
      panel: wiring.roof.panels[string.panels[place]],
      label: "{report.string_name(index)}-{place + 1}",
    })

    traces.push(Trace { color: Color.all[index % Color.all.size], stops })
  }

  traces
}

// A gray band covers as much of the panel as it loses to shade.
fn draw_panel(panel: Panel, corner: Pixel, size: Pixel, color: Color) -> Html {
  band = size.y * panel.shade / 100
  """
    <rect x="{corner.x}" y="{corner.y}" width="{size.x}" height="{size.y}" fill="{color.fill}" stroke="#777"/>
    <rect x="{corner.x}" y="{corner.y + size.y - band}" width="{size.x}" height="{band}" fill="black" fill-opacity="0.15"/>

    """
}

fn labels_of(stop: Stop, corner: Pixel, size: Pixel) -> List<Label> {
  (left, right) = (corner.x + padding, corner.x + size.x - padding)
  (top, bottom) = (corner.y + padding + Style.label.size, corner.y + size.y - 2 * padding)
  [
    Label { words: stop.label, at: Pixel { x: left, y: top }, style: :label },
    Label { words: stop.panel.id, at: Pixel { x: left, y: bottom }, style: :small },
    Label {
      words: "{stop.panel.shade}%",
      at: Pixel { x: right, y: bottom },
      style: :small,
      anchor: :end,
    },
  ]
}

fn junction_box_area(center: Pixel) -> Area { Area.around(center, 13, 11) }

fn draw_junction_box(center: Pixel) -> Html {
  Area { left, top, right, bottom } = junction_box_area(center)
  """
    <rect x="{left}" y="{top}" width="{right - left}" height="{bottom - top}" fill="white" stroke="black" stroke-width="2"/>

    """
}

// A box may be under a panel. If that leaves no room inside it, its name goes as near as it can.
fn junction_box_label(center: Pixel, others: [Label], marks: [Mark]) -> Label {
  var taken = others.map(label => label.area())
    + marks.map(mark => Area.around(mark.center, mark.radius, mark.radius))
  inside = Label {
    words: "JB",
    at: Pixel { x: center.x, y: center.y + 4 },
    style: :label,
    anchor: :middle,
  }

  if is_clear(inside, taken) { return inside }

  // This tries each of eight directions, a pixel further every time. Beyond the panels, all is
  // clear.
  taken.push(junction_box_area(center))
  var reach = 0
  loop {
    reach += 1
    for (across, down) in [(0, -1), (0, 1), (1, 0), (-1, 0), (1, -1), (-1, -1), (1, 1), (-1, 1)] {
      at = Pixel { x: inside.at.x + across * reach, y: inside.at.y + down * reach }
      beside = Label { ..inside, at }
      if is_clear(beside, taken) { return beside }
    }
  }
}

fn is_clear(label: Label, taken: [Area]) -> Bool {
  wanted = label.area()
  not taken.any(area => area.overlaps(wanted))
}

fn marks_of(string: Trace, scale: Scale) -> List<Mark> {
  reach = if string.stops.size == 1 { 2 * marker_radius } else { marker_radius }
  string.stops.map(stop => Mark {
    center: scale.place(stop.panel.center),
    radius: reach + marker_gap,
  })
}

fn draw_wire(string: Trace, scale: Scale, edit layout: Layout) -> Html {
  color = string.color.wire
  points = string.stops.map(stop => scale.place(stop.panel.center))
  var negative = copy points[0], positive = copy points[points.size - 1]
  var path = "M {negative.x} {negative.y}", dots = List<Html>()
  for index, point in points {
    if index > 0 {
      for corner in layout.join(points[index - 1], point) { path.add(" L {corner.x} {corner.y}") }
    }

    dots.push("<circle cx='{point.x}' cy='{point.y}' r='5' fill='{color}'/>\n")
  }

  // A string of one panel has both of its ends there.
  if points.size == 1 {
    negative.x -= marker_radius
    positive.x += marker_radius
  }

  """
    <path d="{path}" fill="none" stroke="{color}" stroke-width="3" stroke-linejoin="round"/>
    {dots}{draw_terminal(negative, color, minus_sign)}{draw_terminal(positive, color, plus_sign)}
    """
}

// These are paths from a terminal's center.
const minus_sign = "m -5 0 h 10"
const plus_sign = "m -5 0 h 10 m -5 -5 v 10"

fn draw_terminal(at: Pixel, color: Str, sign: Str) -> Html {
  """
    <circle cx="{at.x}" cy="{at.y}" r="{marker_radius}" fill="white" stroke="{color}" stroke-width="2"/>
    <path d="M {at.x} {at.y} {sign}" fill="none" stroke="black" stroke-width="2"/>

    """
}
