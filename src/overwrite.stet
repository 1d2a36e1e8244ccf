// Which files a picture may be saved over.
part of main

// Any other file could be someone's drawing, or the table in some form, as in
// `gunzip < in.gz | lorenz - --svg in.gz`.
fn is_safe_to_replace(path: Path) -> Bool {
  claim never uses files except [files.read]

  // Only an earlier picture may be lost.
  claim every contents: List<u8> {
    if succeeds and result and io.holds(path.display(), contents) and not is_picture(contents) {
      any io.stat(asked) returned found {
        asked == path and not (found is some(file) and file.kind is :file and file.size > 0)
      }
    }
  }

  stat = io.stat(path) else return true
  stat.kind is not :file or stat.size == 0 or holds_picture(path)
}

// The rule in README.md.
spec fn is_picture(contents: [u8]) -> Bool {
  first_break = contents.find('\n') else return false
  contents.starts_with(`<svg xmlns="http://www.w3.org/2000/svg"`)
    and is_line_at(contents, first_break + 1, "<title>Lorenz curves from income brackets</title>")
}

spec fn is_line_at(contents: [u8], at: Int, line: [u8]) -> Bool {
  end = at + line.size
  is_at(contents, at, line)
    and (end == contents.size or is_at(contents, end, "\n") or is_at(contents, end, "\r\n"))
}

spec fn is_at(contents: [u8], at: Int, text: [u8]) -> Bool {
  0 <= at <= contents.size and contents[at..].starts_with(text)
}

fn holds_picture(path: Path) -> Bool {
  claim never uses files except [files.read]
  claim every contents: List<u8> {
    if succeeds and io.holds(path.display(), contents) { result == is_picture(contents) }
  }

  file = io.open(path)
  if not has_at(file, 0, page.opening) { return false }
  first_break = find_line_break(file) else return false
  end = first_break + 1 + page.title_line.size
  has_at(file, first_break + 1, page.title_line)
    and (file.size() == end or has_at(file, end, "\n") or has_at(file, end, "\r\n"))
}

fn has_at(file: io.File, at: Int, text: Str) -> Bool {
  require at >= 0 and not text.is_empty()
  claim never uses files except [files.read]
  claim every contents: List<u8> {
    if succeeds and io.holds(file.name, contents) { result == is_at(contents, at, text) }
  }

  file.read_exact(at, text.size) is some(found) and found == text.bytes
}

// Another program's drawing may be one huge line, so this doesn't keep what it has read.
fn find_line_break(file: io.File) -> Int? {
  claim never uses files except [files.read]
  claim every contents: List<u8> {
    if succeeds and io.holds(file.name, contents) { result == contents.find('\n') }
  }

  var reader = file.reader()
  while reader.fill(1) > 0 {
    invariant reader.name == file.name and reader.end == system.no_limit
    invariant every contents: List<u8> {
      if io.holds(file.name, contents) {
        reader.position() <= contents.size
          and every at in 0..reader.position() { contents[at] != '\n' }
      }
    }

    if reader.buffered().find('\n') is some(at) { return reader.position() + at }
    reader.skip(reader.buffered().size)
  }

  none
}
