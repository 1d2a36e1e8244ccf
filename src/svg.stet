// The shapes that the picture is made of. Points here are in pixels, and classes are in style.html.
import markup
import unicode
import ./trace { Point }

pub fn text(class: Str, x: F64, y: F64, words: Str) -> Html {
  "<text class=\"{class}\" x=\"{pixels(x)}\" y=\"{pixels(y)}\">{words}</text>\n"
}

// The viewer chooses the font, so this is a generous guess.
const character_width = 8.0

pub fn width_of(words: Str) -> F64 { character_width * F64(unicode.display_width(words)) }

// Text that reads upward.
pub fn turned_text(class: Str, x: F64, y: F64, words: Str) -> Html {
  "<g transform=\"translate({pixels(x)} {pixels(y)}) rotate(-90)\">{text(class, 0.0, 0.0, words)}</g>"
}

pub fn line(class: Str, x1: F64, y1: F64, x2: F64, y2: F64) -> Html {
  polyline(class, [Point { x: x1, y: y1 }, Point { x: x2, y: y2 }])
}

pub fn polyline(class: Str, points: [Point]) -> Html {
  "<polyline class=\"{class}\" points=\"{coordinates(points)}\"/>\n"
}

// Fills the space between two lines that run the same way.
pub fn area(class: Str, upper: [Point], lower: [Point]) -> Html {
  "<polygon class=\"{class}\" points=\"{coordinates(upper + lower.reversed())}\"/>\n"
}

pub fn dot(class: Str, center: Point) -> Html {
  "<circle class=\"{class}\" cx=\"{pixels(center.x)}\" cy=\"{pixels(center.y)}\" r=\"3\"/>\n"
}

fn coordinates(points: [Point]) -> Text {
  points.map(point => "{pixels(point.x)},{pixels(point.y)}").join(" ")
}

pub fn pixels(length: F64) -> Text { length.to_fixed(2).without_trailing_zeros() }
