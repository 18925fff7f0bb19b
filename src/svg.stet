// Draws a sheet as SVG, with its parts list underneath, so that the two are printed together.
import markup
import unicode
import server/http
import ./design { Shape }
import ./drawing { CalloutView, Drawing, Item, Row }
import ./layout { bubble_radius, Clash }
import ./numbers { Number }

const margin = 20
const row_height = 24

// The parts list is set in a fixed-width font, so its columns can be sized by counting characters.
const character_width = 9

const ink = "#1b2a3a"
const warning = "#c4161c"

// `title` is printed above the parts list. The callouts in `clashes` are red. A release has none,
// even if today's rules would refuse it, since its drawing never changes.
pub fn render(drawing: Drawing, title: Str, clashes: [Clash] = []) -> Text {
  var clashing = Set<Int>()
  for clash in clashes { clashing.extend([clash.first, clash.second]) }

  // Bubbles go last, to cover the ends of their pointers.
  var outlines = List<Html>(), pointers = List<Html>(), bubbles = List<Html>()
  for item in drawing.items {
    outlines.append(item.part.shapes.map(shape => outline(item, shape)))
    for callout in item.row().callouts() {
      color = if clashing.has(bubbles.size) { warning } else { ink }
      pointers.append(pointers_of(callout, color))
      bubbles.push(bubble(item.number, callout, color))
    }
  }

  sheet = drawing.sheet
  list = parts_list(drawing.parts_list(), title, sheet.width)
  (width, height) = (max(sheet.width, list.width), sheet.height + list.height)
  image: Html = """
    <svg xmlns="http://www.w3.org/2000/svg" viewBox="0 0 {width} {height}" font-family="monospace" font-size="14" fill="{ink}">
    <title>{title}</title>
    <rect width="{width}" height="{height}" fill="white"/>
    <rect width="{sheet.width}" height="{sheet.height}" fill="none" stroke="{ink}"/>
    <g fill="#dfe7ee" fill-opacity="0.7" stroke="{ink}" stroke-width="2" stroke-linejoin="round">{outlines}</g>
    <g>{pointers}</g>
    <g text-anchor="middle">{bubbles}</g>
    <g transform="translate(0 {sheet.height})">{list.texts}</g>
    </svg>
    """
  image.xml()
}

pub fn respond(take image: Text) -> http.Response {
  http.bytes(200, "image/svg+xml", image.into_bytes())
}

fn outline(item: Item, shape: Shape) -> Html {
  corners = shape.outline.map(corner => "{corner.x},{corner.y}").join(" ")
  "<polygon points=\"{corners}\"><title>{item.number}. {item.part.name}</title></polygon>\n"
}

fn pointers_of(callout: CalloutView, color: Str) -> List<Html> {
  var lines = List<Html>()
  for anchor in callout.anchors {
    lines.push("""
      <line x1="{callout.bubble.x}" y1="{callout.bubble.y}" x2="{anchor.x}" y2="{anchor.y}" stroke="{color}"/>
      <circle cx="{anchor.x}" cy="{anchor.y}" r="3" fill="{color}"/>
      """)
  }

  lines
}

// The quantity is inside the bubble, so bubbles that are apart can't have text that overlaps.
fn bubble(number: Number, callout: CalloutView, color: Str) -> Html {
  (x, y) = (callout.bubble.x, callout.bubble.y)
  var labels = List<Html>()
  if callout.quantity == 1 {
    labels.push(label("{number}", x, y + 6, max_size: 18, room: 34))
  } else {
    labels.push(label("{number}", x, y + 1, max_size: 16, room: 30))
    labels.push(label("×{callout.quantity}", x, y + 13, max_size: 11, room: 28))
  }

  """
    <g fill="{color}"><circle cx="{x}" cy="{y}" r="{bubble_radius - 1}" fill="white" stroke="{color}" stroke-width="2"/>{labels}</g>
    """
}

// Shrinks the text until it's no wider than `room`. A character is 0.6 as wide as the font's size.
fn label(text: Str, x: Int, y: Int, max_size: Int, room: Int) -> Html {
  size = min(max_size, room * 10 / (6 * text.char_count()))
  "<text x=\"{x}\" y=\"{y}\" font-size=\"{size}\" font-weight=\"bold\">{text}</text>"
}

data Table { texts: List<Html>, width: Int, height: Int }

// Sets the rows in as many blocks, side by side, as fit in `width`.
fn parts_list(rows: [Row], title: Str, width: Int) -> Table {
  var cells: List<List<Text>> = [["No.", "Qty", "Code", "Rev", "Name"]]
  for row in rows {
    cells.push(["{row.number}", "{row.quantity}", row.code, row.revision else "", row.name])
  }

  text = unicode.format_table(cells, [:right, :right])
  lines = text.lines()
  (heading, body) = (lines[0], lines[1..])

  widest = lines.map(line => text_width(line)).max() else panic("there's a heading")
  block_width = widest + 2 * margin
  depth = body.size.ceil_div(max(width / block_width, 1))
  var texts: List<Html> = [list_line(title, 0, 1, "bold")]
  for index, line in body {
    (left, row) = (index / depth * block_width, index % depth)
    if row == 0 { texts.push(list_line(heading, left, 2, "bold")) }
    texts.push(list_line(line, left, row + 3, "normal"))
  }

  Table {
    texts,
    width: max(block_width, text_width(title) + 2 * margin),
    height: (depth + 3) * row_height,
  }
}

fn text_width(text: Str) -> Int { unicode.display_width(text) * character_width }

fn list_line(text: Str, left: Int, row: Int, weight: Str) -> Html {
  "<text x=\"{left + margin}\" y=\"{row * row_height}\" font-weight=\"{weight}\" xml:space=\"preserve\">{text}</text>\n"
}
