import tasks
import ./shapes { outline }

const triangle = "[[0, 0], [4, 0], [0, -3]]"

pub fn entry(
  level: Str = "50",
  label: Str = "A",
  vertices: Str = triangle,
  more: Str = "",
) -> Text {
  "\{\"level_cm\": {level}, \"label\": \"{label}\", \"vertices\": {vertices}{more}\}"
}

pub fn file(entries: [Text]) -> Text { "\{\"contours\": [{entries.join(", ")}]\}" }

pub fn refusal(source: [u8]) -> Text {
  _ = parse(source) catch e {
    return match e {
      json.Error(error) => "{error}"
      characters.BadCharacter(bad) => bad.message()
      RepeatedName(repeated) => repeated.message()
    }
  }

  "accepted"
}

test "a contour is read with its level, label, vertices and note" {
  survey = parse(file([entry("12.5", more: `, "note": "Soft\nwet"`)]))
  contour = Contour(outline([(0, 0), (4, 0), (0, -3)]), "Soft\nwet")
  expect survey == Map.of_pairs([(Name { level: 12.5, label: "A" }, contour)])
}

expect parse(file([])).is_empty()
expect parse(file([entry("50", "A"), entry("50", "a"), entry("0", "A")])).size == 3
expect parse("\u{feff}" + file([entry()])).size == 1
expect Name { level: 100, label: "a\n\"b\"" }.title() == `100 cm "a\n\"b\""`

test "a title gives the exact level and the whole label" (name: Name) {
  (level, some(label)) = name.title().cut_text(" cm ") else panic("a title has a unit")
  expect Centimetres.read(level) == name.level
  expect json.decode<Text>(label) == name.label
}

test "a level and a label name only one contour, however the level is written" {
  expect refusal(file([entry("50"), entry("50.0")])) == `there's more than one contour 50 cm "A"`
}

test "a vertex is the same however its numbers are written" {
  exported = entry(vertices: "[[-0.0, 0.0], [ 4.000 , 0e5], [0, -0.3E1]]")
  expect parse(file([exported])) == parse(file([entry()]))
}

test "a contour that crosses itself is read with no area, and the rest as usual" {
  survey = parse(file([entry("50", vertices: "[[0, 0], [4, 4], [4, 0], [0, 4]]"), entry("60")]))
  expect survey.map((_, contour) => contour.area()?.halves) == [none, 12]
}

test "a refusal says where the mistake is" {
  (contour, place) = each(
    (entry("-1"), "contours[0].level_cm"),
    (entry("1.0001"), "contours[0].level_cm"),
    (entry(vertices: "[[0, 0], [4, 0]]"), "contours[0].vertices"),
    (entry(vertices: "[[0, 0], [4, 0], [0, 3.5]]"), "contours[0].vertices[2]"),
    (
      entry(vertices: "[[0, 0], [4.00000000000000000001, 0], [0, 3]]"),
      "contours[0].vertices[1][0]",
    ),
    (entry(vertices: `[[0, 0], [4, "0"], [0, 3]]`), "contours[0].vertices[1][1]"),
    (entry(vertices: "[[0, 0], [4, 0], [0, 3, 1]]"), "contours[0].vertices[2]"),
    (entry(vertices: "[[0, 0], [4, 0], [0, 10000000001]]"), "contours[0].vertices[2]"),
    (entry(more: `, "notes": "x"`), "notes"),
    (entry(more: `, "label": "B"`), "label"),
  )
  expect refusal(file([contour])).contains(place)
}

test "a file that's empty or cut short isn't taken for a day with fewer contours" {
  whole = file([entry("50"), entry("60")])
  for size in 0..whole.size { expect parse(whole[..size]) fails json.Error { .. } }
  expect parse(`{}`) fails json.Error { .. }
}

test "a damaged file causes no panic or hang" (position: u16, byte: u8) {
  var source = copy file([entry(more: `, "note": "Soft"`), entry("60")]).bytes
  source[Int(position) % source.size] = byte
  _ = tasks.isolated(limits: tasks.Limits { cpu: :total(1s) }, () => parse(source).size catch _ {
    0
  })
}
