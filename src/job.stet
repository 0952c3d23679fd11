// Reads a job file, and refuses one that can't describe a real roof.
import json { Json }
import ./equipment { Equipment }
import ./lettering
import ./roof { Coordinate, Face, Name, Panel, PanelSide, Point, Roof, Shade }

pub data Job { title: Name, equipment: Equipment, roof: Roof }

data JobFile is Json { title: Name, equipment: Equipment, faces: List<FaceEntry> }

data FaceEntry {
  name: Name,
  panel_width: PanelSide,
  panel_height: PanelSide,
  junction_box: Point,
  panels: List<PanelEntry>,
}

data PanelEntry { id: Name, x: Coordinate, y: Coordinate, shade: Shade }

pub type Mistake = no_panels | repeated_face(Text) | repeated_panel(Text) | overlap(Text, Text)

pub Mistake is Shown {
  fn text(self) -> LogLine {
    match self {
      :no_panels => "the roof has no panels"
      :repeated_face(name) => "two faces are named {name}"
      :repeated_panel(id) => "two panels have the id {id}"
      :overlap(first, second) => "panels {first} and {second} overlap"
    }
  }
}

pub fn Job.parse(contents: [u8]) -> Job {
  file = json.decode_strict<JobFile>(contents)
  if file.equipment.panel.isc is not none { check_amps_are_numbers(contents) }

  var faces = List<Face>(), panels = List<Panel>()
  for index, entry in file.faces {
    check_spacing(entry)
    FaceEntry { name, panel_width, panel_height, junction_box, .. } = entry
    faces.push(Face { name, panel_width, panel_height, junction_box })
    for panel in entry.panels {
      center = Point { x: panel.x, y: panel.y }
      panels.push(Panel { id: panel.id, face: index, center, shade: panel.shade })
    }
  }

  if panels.is_empty() { fail Mistake.no_panels }
  if first_repeat(faces.map(face => face.name)) is some(name) { fail Mistake.repeated_face(name) }
  if first_repeat(panels.map(panel => panel.id)) is some(id) { fail Mistake.repeated_panel(id) }
  Job { title: file.title, equipment: file.equipment, roof: Roof { faces, panels } }
}

// A Decimal would also be read from a text, such as "13.9".
fn check_amps_are_numbers(contents: [u8]) {
  document = json.parse(contents)
  panel = document.at("equipment").at("panel")
  _ = panel.at("isc").float()
  _ = panel.at("max_fuse").float()
  limits = document.at("equipment").at("inverter").at("max_amps")
  if limits.value() is :list(each_limit) {
    for limit in each_limit { _ = limit.float() }
  }
}

// A mistyped position could hide one panel under another in the diagram.
fn check_spacing(face: FaceEntry) {
  panels = face.panels.sorted_by(panel => panel.x)
  for index, panel in panels {
    for other in panels[index + 1..] {
      if other.x - panel.x >= face.panel_width { break }
      if (other.y - panel.y).abs() < face.panel_height { fail Mistake.overlap(panel.id, other.id) }
    }
  }
}

fn first_repeat(names: [Name]) -> Text? {
  var seen = Set<Text>()
  for name in names {
    as_shown = lettering.visible_part(name)
    if seen.has(as_shown) { return name }
    seen.add(as_shown)
  }

  none
}
