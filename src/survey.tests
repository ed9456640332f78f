import sim
import tasks
import ./shapes { outline }

const triangle = "[[0, 0], [4, 0], [0, -3]]"

fn entry(level: Str = "50", label: Str = "A", vertices: Str = triangle, more: Str = "") -> Text {
  "\{\"level_cm\": {level}, \"label\": \"{label}\", \"vertices\": {vertices}{more}\}"
}

fn file(entries: [Text]) -> Text { "\{\"contours\": [{entries.join(", ")}]\}" }

fn refusal(source: [u8]) -> Text {
  _ = parse(source) catch e {
    return match e {
      json.Error(error) => "{error}"
      characters.BadCharacter(bad) => bad.message()
      RepeatedName(repeated) => repeated.message()
    }
  }

  "accepted"
}

test "a contour is read with its level, label, vertices and note" {
  survey = parse(file([entry("12.5", more: `, "note": "Soft\nwet"`)]))
  contour = Contour(outline([(0, 0), (4, 0), (0, -3)]), "Soft\nwet")
  expect survey == Map.of_pairs([(Name { level: 12.5, label: "A" }, contour)])
}

expect parse(file([])).is_empty()
expect parse(file([entry("50", "A"), entry("50", "a"), entry("0", "A")])).size == 3
expect parse("\u{feff}" + file([entry()])).size == 1
expect Name { level: 100, label: "a\n\"b\"" }.title() == `100 cm "a\n\"b\""`

test "a title gives the exact level and the whole label" (name: Name) {
  (level, some(label)) = name.title().cut_text(" cm ") else panic("a title has a unit")
  expect Centimetres.read(level) == name.level
  expect json.decode<Text>(label) == name.label
}

test "a level and a label name only one contour, however the level is written" {
  expect refusal(file([entry("50"), entry("50.0")])) == `there's more than one contour 50 cm "A"`
}

test "a vertex is the same however its numbers are written" {
  exported = entry(vertices: "[[-0.0, 0.0], [ 4.000 , 0e5], [0, -0.3E1]]")
  expect parse(file([exported])) == parse(file([entry()]))
}

test "a contour that crosses itself is read with no area, and the rest as usual" {
  survey = parse(file([entry("50", vertices: "[[0, 0], [4, 4], [4, 0], [0, 4]]"), entry("60")]))
  expect survey.map((_, contour) => contour.area()?.halves) == [none, 12]
}

test "a refusal says where the mistake is" {
  (contour, place) = each(
    (entry("-1"), "contours[0].level_cm"),
    (entry("1.0001"), "contours[0].level_cm"),
    (entry(vertices: "[[0, 0], [4, 0]]"), "contours[0].vertices"),
    (entry(vertices: "[[0, 0], [4, 0], [0, 3.5]]"), "contours[0].vertices[2]"),
    (
      entry(vertices: "[[0, 0], [4.00000000000000000001, 0], [0, 3]]"),
      "contours[0].vertices[1][0]",
    ),
    (entry(vertices: `[[0, 0], [4, "0"], [0, 3]]`), "contours[0].vertices[1][1]"),
    (entry(vertices: "[[0, 0], [4, 0], [0, 3, 1]]"), "contours[0].vertices[2]"),
    (entry(vertices: "[[0, 0], [4, 0], [0, 10000000001]]"), "contours[0].vertices[2]"),
    (entry(more: `, "notes": "x"`), "notes"),
    (entry(more: `, "label": "B"`), "label"),
  )
  expect refusal(file([contour])).contains(place)
}

test "a file that's empty or cut short isn't taken for a day with fewer contours" {
  whole = file([entry("50"), entry("60")])
  for size in 0..whole.size { expect parse(whole[..size]) fails json.Error { .. } }
  expect parse(`{}`) fails json.Error { .. }
}

test "a damaged file causes no panic or hang" (position: u16, byte: u8) {
  var source = copy file([entry(more: `, "note": "Soft"`), entry("60")]).bytes
  source[Int(position) % source.size] = byte
  _ = tasks.isolated(limits: tasks.Limits { cpu: :total(1s) }, () => parse(source).size catch _ {
    0
  })
}

// What a good label or note may hold, as it's written in the file.
const good_writing: List<Text> = [
  "a",
  "é",
  "泥",
  "😀",
  "\u{feff}",
  "\u{fffd}",
  "\u{2028}",
  "ud83d",
  "ude00",
  "dc00",
  `\\`,
  `\"`,
  `\n`,
  `\u00e9`,
  `\u005c`,
  `\ud7ff`,
  `\ue000`,
  `\ud83d\ude00`,
  `\ud800\udc00`,
  `\uDBFF\uDFFF`,
]

const good_spacing: List<Text> = [" ", "\t", "\n", "\r", "\r\n"]

// A good file, in pieces that are each one character or one escape, or a pair of escapes.
fn good_pieces(writing: [u8], spacing: [u8]) -> List<Text> {
  var pieces = List<Text>()
  for char in file([entry("50", "*", more: `, "note": "*"`), entry(`"60"`, "*")]).chars {
    match char {
      '*' => for n in writing { pieces.push(good_writing[Int(n) % good_writing.size]) }
      ' ' => for n in spacing { pieces.push(good_spacing[Int(n) % good_spacing.size]) }
      else => pieces.push("{char}")
    }
  }

  pieces
}

// Counts as a reader would, a character at a time.
fn place_after(text: Str) -> Text {
  var line = 1, column = 1
  for char in text.chars {
    column += 1
    if char == '\n' {
      line += 1
      column = 1
    }
  }

  "line {line}, column {column}"
}

// Puts `bad` before the piece `at`, and expects to be told so, even if there's another later on.
fn expect_placed(bad: [u8], complaint: Str, pieces: [Text], at: Size) {
  mark = sim.one_of(["", "\u{feff}"])
  (before, after) = (pieces[..at].join(""), pieces[at..].join(""))
  expect refusal(mark + before + after) == "accepted"

  message = "{complaint} at {place_after(before)}"
  expect refusal(concat([mark, before, bad, after])) == message
  expect refusal(concat([mark, before, bad, " ", bad, after])) == message
}

test "any half pair is placed, in any name or value" (code: u16, writing: [u8], spacing: [u8]) {
  digits = (0xd800 + Int(code) % 0x800).hex(4)
  half = `\u` + sim.one_of([digits, digits.upper_ascii()])
  pieces = good_pieces(writing, spacing)
  var in_quotes = List<Size>(), is_open = false
  for at, piece in pieces {
    if is_open { in_quotes.push(at) }
    if piece == `"` { is_open = not is_open }
  }

  expect_placed(half, "has half of a surrogate pair", pieces, sim.one_of(in_quotes))
}

test "any byte that begins no character is placed, anywhere" (
  byte: u8,
  writing: [u8],
  spacing: [u8],
) {
  // A byte alone, a character cut short, an overlong one, a surrogate, and one past the last.
  bad: List<List<u8>> = [
    [byte | 0x80],
    [0xf0, 0x9f, 0x98],
    [0xc0, 0xaf],
    [0xed, 0xa0, 0xbd],
    [0xf4, 0x90, 0x80, 0x80],
  ]
  pieces = good_pieces(writing, spacing)
  complaint = "must be JSON in UTF-8, but has an invalid byte"
  expect_placed(sim.one_of(bad), complaint, pieces, Sim.below(pieces.size + 1))
}

test "a file that's cut short inside a whole pair isn't said to have half of one" {
  (start, pair) = (`{"contours": [{"level_cm": 50, "label": "`, `\ud83d\ude00`)
  for size in 0..=pair.size {
    expect refusal(start + pair[..size]) == "must be JSON, but ends too soon"
  }
}
