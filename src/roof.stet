// Where the panels are, and how shaded.
import json { Json }
import ./lettering

pub type Meters = Decimal(3)
pub type Coordinate = Meters where -10_000 <= it <= 10_000
pub type PanelSide = Meters where 0.1 <= it <= 10
pub type Name = Text where not lettering.visible_part(it).is_empty(), "can't be blank"

// The percentage of a year's sunlight that a panel loses.
pub type Shade = Int where 0 <= it <= 100

// A place on one face, with x growing to the right and y down the slope.
pub data Point is Json { x: Coordinate, y: Coordinate }

pub data Face { name: Name, panel_width: PanelSide, panel_height: PanelSide, junction_box: Point }

// `face` is an index into the roof's faces.
pub data Panel { id: Name, face: Size, center: Point, shade: Shade }

pub data Roof { faces: List<Face>, panels: List<Panel> }

// An index into a roof's panels.
pub type PanelIndex = Size

pub fn Roof.panels_on(self, face: Int) -> List<PanelIndex> {
  claim result.size == @panels.count(panel => panel.face == face)

  var found = List<PanelIndex>()
  for index, panel in @panels {
    if panel.face == face { found.push(index) }
  }

  found
}

pub fn Roof.face_of(self, panel: PanelIndex) -> read Face { @faces[@panels[panel].face] }
