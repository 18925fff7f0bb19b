// Reads an SVG image back, to find what someone who printed it would see. It knows nothing of how
// svg.stet builds one.
import html
import ./drawing { Listing }
import ./geometry { Coordinate, Point, Segment }

pub data Polygon { corners: List<Point>, title: Text = "" }
pub data Bubble { center: Point, labels: List<Text> = [], color: Text }

// `x` and `y` are in the whole image.
pub data TextLine { x: Int, y: Int, text: Text = "" }

pub data Printed {
  width: Int = 0,
  height: Int = 0,
  title: Text = "",
  polygons: List<Polygon> = [],
  pointers: List<Segment> = [],
  dots: List<Point> = [],
  bubbles: List<Bubble> = [],
  // The text that isn't in a bubble, which is the title and then the parts list.
  lines: List<TextLine> = [],
}

pub fn Printed.new(image: Str) -> Printed {
  var printed = Printed {}, open = List<html.Tag>()
  for token in html.tokens(image) {
    match token {
      :start(tag) => {
        printed.add_element(tag, open)
        if not tag.is_self_closing { open.push(tag) }
      }
      :end(name) => expect open.pop()?.name == name
      :text(text) => printed.add_text(text, open)
      :comment(_) => {}
    }
  }

  expect open.is_empty()
  printed
}

fn Printed.add_element(edit self, tag: html.Tag, parents: [html.Tag]) {
  match tag.name {
    "svg" => {
      [0, 0, width, height] = numbers(attribute(tag, "viewbox")) else panic("a bad viewBox")
      (@width, @height) = (width, height)
    }
    "polygon" => {
      ends = numbers(attribute(tag, "points").replace(",", " "))
      @polygons.push(Polygon { corners: ends.chunks(2).map(xy => Point { x: xy[0], y: xy[1] }) })
    }
    "line" => @pointers.push(Segment { from: point(tag, "x1", "y1"), to: point(tag, "x2", "y2") })
    "circle" if attribute(tag, "fill") == "white" => {
      @bubbles.push(Bubble { center: point(tag, "cx", "cy"), color: attribute(tag, "stroke") })
    }
    "circle" => @dots.push(point(tag, "cx", "cy"))
    "text" if is_centered(parents) => {
      edit bubble = @bubbles[@bubbles.size - 1]
      expect point(tag, "x", "y").is_within(radius_for_labels, bubble.center)
      bubble.labels.push("")
    }
    "text" => @lines.push(TextLine {
      x: number(tag, "x"),
      y: number(tag, "y") + parents.sum(parent => shift_down(parent)),
    })
    else => expect tag.name is "g" | "rect" | "title"
  }
}

// A label that started farther from its bubble's center would stick out.
const radius_for_labels: Coordinate = 15

fn Printed.add_text(edit self, text: Str, open: [html.Tag]) {
  match open.last_items(2).map(tag => tag.name) {
    ["polygon", "title"] => @polygons[@polygons.size - 1].title += text
    ["svg", "title"] => @title += text
    [_, "text"] if is_centered(open) => {
      edit labels = @bubbles[@bubbles.size - 1].labels
      labels[labels.size - 1] += text
    }
    [_, "text"] => @lines[@lines.size - 1].text += text
    else => expect text.is_blank()
  }
}

fn is_centered(parents: [html.Tag]) -> Bool {
  parents.any(parent => parent.get("text-anchor") == "middle")
}

fn shift_down(tag: html.Tag) -> Int {
  transform = tag.get("transform") else return 0
  [0, down] = numbers(transform.trim_prefix("translate(").trim_suffix(")"))
    else panic("only a shift down is understood")
  down
}

fn attribute(tag: html.Tag, name: Str) -> Text {
  tag.get(name) else panic("an attribute is missing")
}

fn numbers(text: Str) -> List<Int> {
  text.words().map(word => word.to_int() else panic("not a number"))
}

fn number(tag: html.Tag, name: Str) -> Int { numbers(attribute(tag, name))[0] }

fn point(tag: html.Tag, x: Str, y: Str) -> Point { Point { x: number(tag, x), y: number(tag, y) } }

// Reads each row by the columns of the heading that's above it.
pub fn Printed.parts_list(self) -> List<Listing> {
  var listings = List<Listing>(), heading: TextLine? = none
  for line in @lines[1..] {
    if line.text.words().list() == ["No.", "Qty", "Code", "Rev", "Name"] {
      heading = line
      continue
    }

    above = heading else panic("a row has no heading")
    expect line.x == above.x and line.y > above.y
    column =
      ["Code", "Rev", "Name"].map(word => above.text.find_bytes(word) else panic("it's there"))
    [part_number, quantity] = numbers(line.text[..column[0]]) else panic("a row is out of line")
    revision = line.text[column[1]..column[2]].trim()
    listings.push(Listing {
      number: part_number,
      code: line.text[column[0]..column[1]].trim(),
      name: line.text[column[2]..],
      revision: if revision.is_empty() { none } else { revision },
      quantity,
    })
  }

  listings
}
