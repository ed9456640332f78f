fn page_of(text: Str, indent: Indent = 0) -> Text {
  var page = Page.new()
  page.add(text, indent)
  page.text
}

expect page_of("") == "\n"
expect page_of("a\r\nb\rc\n\nd", 2) == "  a\n  b\n  c\n\n  d\n"
expect page_of("a\tb\u{1b}[2J\u{0}") == "a b\u{fffd}[2J\u{fffd}\n"

test "lines break at spaces" {
  expect page_of("peat ".repeat(20)) == "peat ".repeat(14) + "\n" + "peat ".repeat(6) + "\n"
}

test "a long link stays in one piece" {
  link = "https://example.org/" + "x".repeat(200)
  expect page_of("See {link} today") == "See \n{link} \ntoday\n"
}

test "a word that's too long for a line is split between characters" {
  expect wrap("x" + "🪨".repeat(300)) == ["x" + "🪨".repeat(224), "🪨".repeat(76)]
}

table Piece | text: Str {
  letter    | "a"
  space     | " "
  word      | "clay "
  accent    | "é"
  kanji     | "泥"
  emoji     | "🪨"
}

type Times = Int where 0 <= it <= 1200

test "a long note's lines fit, and hold all of it" (runs: List<(Piece, Times)>, indent: Indent) {
  note = runs.map(((piece, times)) => piece.text.repeat(times)).join("") + "."
  text = page_of(note, indent)
  lines = text.lines()
  expect lines.all(line => line.size < 998 and line.starts_with(" ".repeat(indent)))
  expect lines.map(line => line[indent..]).join("") == note
}
