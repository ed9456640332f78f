// Text whose lines are short enough to mail.
import printf

part page_lemmas

// Lines break at a space to stay within this many bytes, so that they're easy to read.
const usual_width = 72

// A word is only split if it's longer than this, so that a link in a note still works.
const max_width = 900

// A text's later lines are indented at least this far, so that none can pass for the start of
// another text, such as a title or a figure.
const min_later_indent = 4

pub type Indent = Int where 0 <= it <= 8

pub type Page { pub readonly text: Text = "" }
  claim lines_fit_mail(@text.bytes)
  claim @text.is_empty() or @text[@text.size - 1] == '\n'

// Any 997 bytes in a row include a line feed, so every line is under 998 bytes.
pub spec fn lines_fit_mail(text: [u8]) -> Bool {
  every start in 0..text.size - 996 {
    any at in start..start + 997 { text[at] == '\n' }
  }
}

// A text's characters, without the spacing that wrapping and indenting may change.
pub spec fn visible(text: [u8]) -> List<Int> { utf8_chars(text).filter(is_visible) }

spec fn is_visible(code: Int) -> Bool {
  not (code == ' ' or code == '\t' or code == '\r' or code == '\n')
}

// What the reader should see of a text: all of it, with U+FFFD for each unsafe character.
pub spec fn shown(text: [u8]) -> List<Int> { visible(text).map(made_safe) }

spec fn made_safe(code: Int) -> Int {
  if is_unsafe(code) { 0xfffd } else { code }
}

spec fn is_unsafe(code: Int) -> Bool {
  0 <= code <= 0x10ffff and Char.of(u32(code)) is some(char) and char.is_unsafe_to_print()
}

pub fn Page.new() -> Page { Page {} }

// Keeps the text's own line breaks, and adds more where it needs them.
pub fn Page.add(edit self, text: Str, indent: Indent = 0) {
  claim visible(@text.bytes) == visible(old @text.bytes) + shown(text.bytes)

  lines = text.replace("\r\n", "\n").replace("\r", "\n")
  proof utf8_chars_replaced(text.bytes, "\r\n", "\n", is_visible)
  proof utf8_chars_replaced(text.replace("\r\n", "\n").bytes, "\r", "\n", is_visible)
  proof parts_are_shown(lines.bytes)
  later_indent: Indent = max(indent, min_later_indent)
  var first_indent = indent
  for paragraph in lines.split('\n') {
    invariant every part in _rest.remaining() { not part.has('\r') }
    invariant visible(@text.bytes) + _rest.remaining().flat_map(part => shown(part))
      == visible(old @text.bytes) + shown(text.bytes)

    @add_paragraph(printable(paragraph), first_indent, later_indent)
    first_indent = later_indent
  }
}

fn printable(paragraph: Str) -> Text {
  claim visible(result.bytes) == shown(paragraph.bytes)
  proved require not paragraph.has('\n') and not paragraph.has('\r')

  spaced = paragraph.replace("\t", " ")
  proof utf8_chars_replaced(paragraph.bytes, "\t", " ", is_visible)
  safe = printf.replace_control_chars(spaced)
  proof chars_are_code_points(spaced)
  prove utf8_chars(safe.bytes) == utf8_chars(spaced.bytes).map(made_safe)
  proof ascii_codes_are_bytes(spaced.bytes)
  proof safety_keeps_spaces(utf8_chars(spaced.bytes))
  safe
}

fn Page.add_paragraph(edit self, paragraph: Str, first_indent: Indent, later_indent: Indent) {
  claim visible(@text.bytes) == visible(old @text.bytes) + visible(paragraph.bytes)

  if paragraph.is_empty() { @add_line("") }
  rows = wrap(paragraph)
  for at, row in rows {
    invariant is_utf8(rows[..at].flat_map(each => each.bytes))
    invariant visible(@text.bytes)
      == visible(old @text.bytes) + visible(rows[..at].flat_map(each => each.bytes))

    proof visible_joins(rows[..at].flat_map(each => each.bytes), row.bytes)
    @add_row(row, if at == 0 { first_indent } else { later_indent })
  }
}

fn Page.add_row(edit self, row: Str, indent: Indent) {
  proved require row.size <= max_width
  claim visible(@text.bytes) == visible(old @text.bytes) + visible(row.bytes)

  proof visible_joins(" ".repeat(indent).bytes, row.bytes)
  proof spaces_are_invisible(" ".repeat(indent).bytes)
  @add_line(" ".repeat(indent) + row)
}

fn Page.add_line(edit self, line: Str) {
  proved require line.size < 997
  claim visible(@text.bytes) == visible(old @text.bytes) + visible(line.bytes)

  proof visible_joins(line.bytes, "\n".bytes)
  proof visible_joins(@text.bytes, line.bytes + "\n".bytes)
  @text += line + "\n"
}

// A row keeps the space that it was broken at, so that the rows add up to the paragraph.
fn wrap(paragraph: Str) -> List<Text> {
  claim result.flat_map(row => row.bytes) == paragraph.bytes
  claim every row in result { row.size <= max_width }

  var rows = List<Text>(), rest = paragraph
  while not rest.is_empty() {
    row = rest.first_bytes(row_limit(rest))
    rows.push(row)
    rest = rest[row.size..]
  }

  rows
}

// Returns how many bytes of `rest` can go in the next row.
fn row_limit(rest: Str) -> Int {
  claim 0 < result <= max_width

  if rest.size <= usual_width { return usual_width }
  space = rest.first_bytes(usual_width).find_last(' ') else rest.first_bytes(max_width).find(' ')
  if space is some(at) { at + 1 } else { max_width }
}
