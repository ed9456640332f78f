import ./pieces { PlainPiece }

fn page_of(text: Str, indent: Indent = 0) -> Text {
  var page = Page.new()
  page.add(text, indent)
  page.text
}

expect page_of("") == "\n"
expect page_of("a\r\nb\rc\n\nd", 2) == "  a\n    b\n    c\n\n    d\n"
expect page_of("a\tb\u{1b}[2J\u{0}") == "a b\u{fffd}[2J\u{fffd}\n"

test "a mark of text direction can't reorder what follows it" {
  mark = each(
    "\u{61c}",
    "\u{200e}",
    "\u{200f}",
    "\u{202a}",
    "\u{202b}",
    "\u{202c}",
    "\u{202d}",
    "\u{202e}",
    "\u{2066}",
    "\u{2067}",
    "\u{2068}",
    "\u{2069}",
  )
  expect page_of("depth {mark}21 cm") == "depth \u{fffd}21 cm\n"
}

test "right-to-left words are kept, with the joiners that spell them" {
  expect page_of("כבול, نمونه\u{200c}ها") == "כבול, نمونه\u{200c}ها\n"
}

test "a line still fits when its control characters grow into replacements" {
  expect page_of("\u{1}".repeat(400))
    == "\u{fffd}".repeat(300) + "\n    " + "\u{fffd}".repeat(100) + "\n"
}

test "lines break at spaces" {
  expect page_of("peat ".repeat(20)) == "peat ".repeat(14) + "\n    " + "peat ".repeat(6) + "\n"
}

test "a long link stays in one piece" {
  link = "https://example.org/" + "x".repeat(200)
  expect page_of("See {link} today") == "See \n    {link} \n    today\n"
}

test "a word that's too long for a line is split between characters" {
  expect wrap("x" + "🪨".repeat(300)) == ["x" + "🪨".repeat(224), "🪨".repeat(76)]
}

type Times = Int where 0 <= it <= 1200

test "a long note's lines fit, and hold all of it" (
  runs: List<(PlainPiece, Times)>,
  indent: Indent,
) {
  note = runs.map(((piece, times)) => piece.text.repeat(times)).join("") + "."
  var rejoined = ""
  for i, line in page_of(note, indent).lines() {
    margin = " ".repeat(if i == 0 { indent } else { max(indent, 4) })
    expect line.size < 998 and line.starts_with(margin)
    rejoined.add(line[margin.size..])
  }

  expect rejoined == note
}
