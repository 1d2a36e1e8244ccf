// The fixed parts of the picture: its size and margins, its first two lines, and how its sections
// are headed and stacked.
import markup
import ./svg { pixels }

const width = 1080.0
pub const margin = 32.0
pub const right_edge = 1040.0

pub const title = "Lorenz curves from income brackets"

// A file counts as an earlier picture, which --svg may replace, if it starts with `opening` and its
// second line is `title_line`. The opening rules out a table, since no valid CSV has a quote inside
// an unquoted cell, and the title rules out another program's drawing. So a change to either would
// stop saved pictures from being replaced.
pub const opening: Str = `<svg xmlns="http://www.w3.org/2000/svg"`
pub const title_line: Text = "<title>{title}</title>"

const style: Html = embed "style.html"

// Part of a picture, drawn from the top down, and the room that it takes.
pub data Section { height: F64, shapes: List<Html> }

// The top of a section: a rule across the page, a name on the left and a caption on the right.
pub fn heading(name: Str, caption: Str) -> List<Html> {
  [
    svg.line("rule", margin, 0.0, right_edge, 0.0),
    svg.text("heading", margin, 36.0, name),
    svg.text("quiet end", right_edge, 30.0, caption),
  ]
}

// Stacks the sections into a file.
pub fn document(sections: [Section]) -> Text {
  var groups = List<Html>(), height = 0.0
  for section in sections {
    groups.push("<g transform=\"translate(0 {pixels(height)})\">\n{section.shapes}</g>\n")
    height += section.height
  }

  // Html can't hold half a tag such as `opening`, so the outer element is plain text. Nothing from
  // the table goes into that.
  (w, h) = (pixels(width), pixels(height))
  body: Html = "{style}<rect class=\"paper\" width=\"{w}\" height=\"{h}\"/>\n{groups}"
  """
    {opening} width="{w}" height="{h}" viewBox="0 0 {w} {h}">
    {title_line}
    {body.xml()}</svg>

    """
}
