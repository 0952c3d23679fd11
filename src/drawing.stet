// Pieces of SVG that know their size, so that they can be stacked on a sheet. Sizes are in pixels.
import markup
import unicode
import ./lettering

const margin = 32

pub data Block { width: Int, height: Int, svg: Html }
pub data Pixel { x: Int, y: Int }
pub type Anchor = start | middle | end

pub table Style | size: Int | weight: Str {
  title         | 24        | "bold"
  heading       | 17        | "bold"
  strong        | 13        | "bold"
  body          | 13        | "normal"
  label         | 11        | "bold"
  small         | 11        | "normal"
}

// The viewer chooses the font. Two thirds of the size for each letter is generous for ordinary
// text, but wide letters take more, most of all in DejaVu Sans, the usual stand-in for Helvetica.
pub fn Style.width_of(self, words: Str) -> Int {
  ordinary = (unicode.display_width(words) * @size * 2).ceil_div(3)
  measured = (lettering.dejavu_width(words, is_bold: @weight == "bold") * @size).ceil_div(100)
  max(ordinary, measured)
}

// `at` is on the baseline.
pub fn text(words: Str, at: Pixel, style: Style, anchor: Anchor = :start) -> Html {
  """
    <text x="{at.x}" y="{at.y}" font-size="{style.size}" font-weight="{style.weight}" text-anchor="{anchor.name}">{lettering.printable(words)}</text>

    """
}

pub data Area { left: Int, top: Int, right: Int, bottom: Int }

pub fn Area.around(center: Pixel, across: Int, down: Int) -> Area {
  Area {
    left: center.x - across,
    top: center.y - down,
    right: center.x + across,
    bottom: center.y + down,
  }
}

pub fn Area.overlaps(self, other: Area) -> Bool {
  @left < other.right and other.left < @right and @top < other.bottom and other.top < @bottom
}

// Text on a picture, which other things have to make room for.
pub data Label { words: Text, at: Pixel, style: Style, anchor: Anchor = :start }

pub fn Label.area(self) -> Area {
  width = @style.width_of(@words)
  left = match @anchor {
    :start => @at.x
    :middle => @at.x - width / 2
    :end => @at.x - width
  }

  Area { left, top: @at.y + 1 - @style.size, right: left + width, bottom: @at.y + 2 }
}

// A pale patch keeps the words legible on top of a wire, and still lets the wire be followed.
pub fn Label.svg(self) -> Html {
  Area { left, top, right, bottom } = @area()
  """
    <rect x="{left}" y="{top}" width="{right - left}" height="{bottom - top}" fill="white" fill-opacity="0.65"/>
    {text(@words, @at, @style, @anchor)}
    """
}

pub fn line_of_text(words: Str, style: Style) -> Block {
  svg = text(words, Pixel { x: 0, y: style.size }, style)
  Block { width: style.width_of(words), height: style.size * 3 / 2, svg }
}

pub fn stack(blocks: [Block], gap: Int) -> Block {
  var parts = List<Html>(), width = 0, height = 0
  for index, block in blocks {
    if index > 0 { height += gap }
    parts.push("<g transform='translate(0 {height})'>\n{block.svg}</g>\n")
    width = max(width, block.width)
    height += block.height
  }

  Block { width, height, svg: "{parts}" }
}

// Returns a whole SVG file.
pub fn Block.sheet(self) -> Text {
  (width, height) = (@width + 2 * margin, @height + 2 * margin)
  document: Html = """
    <svg xmlns="http://www.w3.org/2000/svg" width="{width}" height="{height}" viewBox="0 0 {width} {height}" font-family="Helvetica, Arial, sans-serif">
    <rect width="{width}" height="{height}" fill="white"/>
    <g transform="translate({margin} {margin})">
    {@svg}</g>
    </svg>

    """
  document.text()
}

test "blocks stack with gaps between them" {
  stacked =
    stack([Block { width: 5, height: 10, svg: "" }, Block { width: 3, height: 20, svg: "" }], 4)
  expect stacked.width == 5 and stacked.height == 34 and stacked.sheet().contains("translate(0 14)")
}

expect line_of_text("<a> & \0\u{ffff}", :body)
  .sheet()
  .contains(">&lt;a&gt; &amp; \u{fffd}\u{fffd}<")
