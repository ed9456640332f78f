// What the tests of wrapping build their texts from.

// A plain piece comes out of a page as it went in.
pub table Piece   | text: Str | is_plain: Bool {
  letter          | "a"       | true
  space           | " "       | true
  word            | "clay "   | true
  accent          | "é"       | true
  kanji           | "泥"      | true
  emoji           | "🪨"      | true
  tab             | "\t"      | false
  line_feed       | "\n"      | false
  carriage_return | "\r"      | false
}

pub type PlainPiece = Piece where it.is_plain
