// Text whose lines are short enough to mail.
import printf

// Lines break at a space to stay within this many bytes, so that they're easy to read.
const usual_width = 72

// A word is only split if it's longer than this, so that a link in a note still works.
const max_width = 900

pub type Indent = Int where 0 <= it <= 8

pub type Page { pub readonly text: Text = "" }
  claim lines_fit_mail(@text.bytes)
  claim @text.is_empty() or @text[@text.size - 1] == '\n'

// Any 997 bytes in a row include a line feed, so every line is under 998 bytes.
pub spec fn lines_fit_mail(text: [u8]) -> Bool {
  every start in 0..text.size - 996 {
    any at in start..start + 997 { text[at] == '\n' }
  }
}

pub fn Page.new() -> Page { Page {} }

// Keeps the text's own line breaks, and adds more where it needs them.
pub fn Page.add(edit self, text: Str, indent: Indent = 0) {
  for paragraph in text.replace("\r\n", "\n").replace("\r", "\n").split('\n') {
    if paragraph.is_empty() { @add_line("") }
    for row in wrap(printf.replace_control_chars(paragraph.replace("\t", " "))) {
      @add_line(" ".repeat(indent) + row)
    }
  }
}

fn Page.add_line(edit self, line: Str) {
  proved require line.size < 997

  @text += line + "\n"
}

// A row keeps the space that it was broken at, so that the rows add up to the paragraph.
fn wrap(paragraph: Str) -> List<Text> {
  claim result.flat_map(row => row.bytes) == paragraph.bytes
  claim every row in result { row.size <= max_width }

  var rows = List<Text>(), rest = paragraph
  while not rest.is_empty() {
    row = rest.first_bytes(row_limit(rest))
    rows.push(row)
    rest = rest[row.size..]
  }

  rows
}

// Returns how many bytes of `rest` can go in the next row.
fn row_limit(rest: Str) -> Int {
  claim 0 < result <= max_width

  if rest.size <= usual_width { return usual_width }
  space = rest.first_bytes(usual_width).find_last(' ') else rest.first_bytes(max_width).find(' ')
  if space is some(at) { at + 1 } else { max_width }
}
