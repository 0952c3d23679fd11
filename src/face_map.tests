import ./old_plan
import ./samples { shed }

test "a face shows its own strings, in wiring order" {
  [string] = traces_on(old_plan.make(shed()), 1) else panic("the back has one string")
  expect string.stops.map(stop => "{stop.label} {stop.panel.id}") == ["S3-1 B1", "S3-2 B2"]
}

test "wires join the panels' centers, to scale" {
  front = try draw(old_plan.make(shed()), 0)

  // A meter is 76 pixels, and the top is a half panel above the junction box.
  expect front.width == 152 and front.height == 570
  expect front.sheet().contains(`"M 38 190 L 114 190 L 114 342"`)
  expect front.sheet().contains(`"M 38 342 L 38 494 L 114 494"`)
}

test "the widest face can be drawn, whatever scale its ids call for" {
  var work = shed()
  work.roof.faces[1].panel_width = 0.1
  work.roof.panels[6].id = "x".repeat(2000)
  work.roof.panels[6].center.x = -10_000
  work.roof.panels[7].center.x = 10_000
  back = try draw(old_plan.make(work), 1)
  expect back.width == 5_870_029_350
}

test "a junction box under a string's end isn't named where the end would hide it" {
  var work = shed()
  work.roof.faces[1].junction_box = work.roof.panels[6].center
  sheet = (try draw(old_plan.make(work), 1)).sheet()
  expect sheet.contains(`<circle cx="38" cy="76" r="9" fill="white"`)
  expect sheet.contains(">JB<") and not sheet.contains(`<text x="38" y="80"`)
}

test "every label is painted on a patch, after the wires" {
  sheet = (try draw(old_plan.make(shed()), 0)).sheet()
  on_top = try sheet.split_text("<path").last()
  expect sheet.count("<text") == 19 and on_top.count("fill-opacity=\"0.65\"/>\n<text") == 19
}
