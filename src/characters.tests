// These go through `survey.parse`, since a file is only searched once it has been refused.
import sim
import ./survey { entry, file, refusal }

// What a good label or note may hold, as it's written in the file.
const good_writing: List<Text> = [
  "a",
  "é",
  "泥",
  "😀",
  "\u{feff}",
  "\u{fffd}",
  "\u{2028}",
  "ud83d",
  "ude00",
  "dc00",
  `\\`,
  `\"`,
  `\n`,
  `\u00e9`,
  `\u005c`,
  `\ud7ff`,
  `\ue000`,
  `\ud83d\ude00`,
  `\ud800\udc00`,
  `\uDBFF\uDFFF`,
]

const good_spacing: List<Text> = [" ", "\t", "\n", "\r", "\r\n"]

// A good file, in pieces that are each one character or one escape, or a pair of escapes.
fn good_pieces(writing: [u8], spacing: [u8]) -> List<Text> {
  var pieces = List<Text>()
  for char in file([entry("50", "*", more: `, "note": "*"`), entry(`"60"`, "*")]).chars {
    match char {
      '*' => for n in writing { pieces.push(good_writing[Int(n) % good_writing.size]) }
      ' ' => for n in spacing { pieces.push(good_spacing[Int(n) % good_spacing.size]) }
      else => pieces.push("{char}")
    }
  }

  pieces
}

// Counts as a reader would, a character at a time.
fn place_after(text: Str) -> Text {
  var line = 1, column = 1
  for char in text.chars {
    column += 1
    if char == '\n' {
      line += 1
      column = 1
    }
  }

  "line {line}, column {column}"
}

// Puts `bad` before the piece `at`, and expects to be told so, even if there's another later on.
fn expect_placed(bad: [u8], complaint: Str, pieces: [Text], at: Size) {
  mark = sim.one_of(["", "\u{feff}"])
  (before, after) = (pieces[..at].join(""), pieces[at..].join(""))
  expect refusal(mark + before + after) == "accepted"

  message = "{complaint} at {place_after(before)}"
  expect refusal(concat([mark, before, bad, after])) == message
  expect refusal(concat([mark, before, bad, " ", bad, after])) == message
}

test "any half pair is placed, in any name or value" (code: u16, writing: [u8], spacing: [u8]) {
  digits = (0xd800 + Int(code) % 0x800).hex(4)
  half = `\u` + sim.one_of([digits, digits.upper_ascii()])
  pieces = good_pieces(writing, spacing)
  var in_quotes = List<Size>(), is_open = false
  for at, piece in pieces {
    if is_open { in_quotes.push(at) }
    if piece == `"` { is_open = not is_open }
  }

  expect_placed(half, "has half of a surrogate pair", pieces, sim.one_of(in_quotes))
}

test "any byte that begins no character is placed, anywhere" (
  byte: u8,
  writing: [u8],
  spacing: [u8],
) {
  // A byte alone, a character cut short, an overlong one, a surrogate, and one past the last.
  bad: List<List<u8>> = [
    [byte | 0x80],
    [0xf0, 0x9f, 0x98],
    [0xc0, 0xaf],
    [0xed, 0xa0, 0xbd],
    [0xf4, 0x90, 0x80, 0x80],
  ]
  pieces = good_pieces(writing, spacing)
  complaint = "must be JSON in UTF-8, but has an invalid byte"
  expect_placed(sim.one_of(bad), complaint, pieces, Sim.below(pieces.size + 1))
}

test "a file that's cut short inside a whole pair isn't said to have half of one" {
  (start, pair) = (`{"contours": [{"level_cm": 50, "label": "`, `\ud83d\ude00`)
  for size in 0..=pair.size {
    expect refusal(start + pair[..size]) == "must be JSON, but ends too soon"
  }
}
