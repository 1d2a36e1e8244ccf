// When two labels name the same year, in the table or on the command line.
import unicode

// What a reader sees of a year's label. Labels that look alike are the same year, or a stray
// character would quietly take a bracket out of it.
pub fn appearance(label: Str) -> Text {
  var visible = ""
  for each in label.chars {
    if not unicode.is_default_ignorable(each) { visible.push_char(each) }
  }

  unicode.nfc(unicode.words(visible).join(" "))
}
