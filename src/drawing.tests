// Reads a picture back as a person would: by its words, and by the labels on its axes.
import ./trace { Point }

pub data Shape { class: Text, points: List<Point>, words: Text }

// Some of a picture's shapes, in the order in which they're drawn.
pub data Drawing { shapes: List<Shape> }

// The key comes first. Each section's points are moved to where they are on the page.
pub fn sections_of(svg: Str) -> List<Drawing> {
  svg.split_text(`<g transform="translate(0 `).list()[1..].map(section => {
    top = number(section.cut(')').0)
    Drawing { shapes: section.lines().filter_map(line => read_shape(line, top)) }
  })
}

pub fn height_of(svg: Str) -> F64 { number(attribute(svg, "height") else "") }

fn read_shape(line: Str, top: F64) -> Shape? {
  class = try attribute(line, "class")
  prefix = if line.starts_with("<circle") { "c" } else { "" }
  (x, y) = (attribute(line, "{prefix}x") else "", attribute(line, "{prefix}y") else "")
  pairs = attribute(line, "points") else "{x},{y}"
  Shape {
    class,
    points: pairs.words().map(pair => read_point(pair, top)),
    words: (line.trim_suffix("</text>").cut_last('>').1 else "").replace("&#39;", "'"),
  }
}

fn attribute(line: Str, name: Str) -> Text? {
  rest = try line.cut_text(" {name}=\"").1
  Text(rest.cut('"').0)
}

fn read_point(pair: Str, top: F64) -> Point {
  (x, y) = pair.cut(',')
  Point { x: number(x), y: top + number(y else "") }
}

pub fn number(text: Str) -> F64 { text.trim_suffix("%").to_float() else panic("not a number") }

pub fn Drawing.words(self) -> List<Text> {
  @shapes.map(shape => shape.words).filter(words => not words.is_empty())
}

pub fn Drawing.of_class(self, class: Str) -> List<Shape> {
  @shapes.filter(shape => shape.class == class)
}

pub fn Drawing.points_of(self, class: Str) -> List<Point> {
  @of_class(class).flat_map(shape => shape.points)
}

pub data Tick { pixel: F64, value: F64 }
pub data Ruler { ticks: List<Tick> }

// Pixels are written to the nearest hundredth, both for a point and for the ticks that measure it.
const pixel_error = 0.0101

// The labels below a plot. `one` is how they write the value 1.
pub fn Drawing.across(self, one: F64) -> Ruler {
  Ruler {
    ticks: @of_class("quiet middle").map(label => {
      Tick { pixel: label.points[0].x, value: number(label.words) / one }
    }),
  }
}

// The labels beside a plot, in hundredths. Each one's baseline is 4 pixels below its tick.
pub fn Drawing.up(self) -> Ruler {
  Ruler {
    ticks: @of_class("quiet end").map(label => {
      Tick { pixel: label.points[0].y - 4.0, value: number(label.words) / 100.0 }
    }),
  }
}

// Whether `pixel` is between two neighboring ticks, just where their labels put `value`.
pub fn Ruler.shows(self, pixel: F64, value: F64) -> Bool {
  for i in 1..@ticks.size {
    (from, to) = (@ticks[i - 1], @ticks[i])
    along = (value - from.value) / (to.value - from.value)
    expected = from.pixel + along * (to.pixel - from.pixel)
    if -1e-9 <= along <= 1.0 + 1e-9 { return (pixel - expected).abs() <= pixel_error }
  }

  false
}

// Whether the shapes of this class have just these points, all of them within the axes.
pub fn Drawing.shows(self, class: Str, expected: [Point]) -> Bool {
  (drawn, across, up) = (@points_of(class), @across(100.0), @up())
  if drawn.size != expected.size { return false }
  for i, point in drawn {
    if not across.shows(point.x, expected[i].x) or not up.shows(point.y, expected[i].y) {
      return false
    }
  }

  true
}

// A year's Lorenz plot, and its magnified one. Each starts with its grid.
pub fn Drawing.plots(self) -> (Drawing, Drawing) {
  first = @shapes.find_where(shape => shape.class == "grid") else panic("a panel has a plot")
  last = @shapes.find_last_where(shape => shape.class == "middle") else panic("an axis has a title")
  (Drawing { shapes: @shapes[first..last + 1] }, Drawing { shapes: @shapes[last + 1..] })
}
