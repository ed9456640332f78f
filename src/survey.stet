// One day's contours, and how they're read from a file.
import json { Json }
import ./characters
import ./coordinates { JsonCoordinate }
import ./crossing
import ./polygon { Area, Point }

pub type Centimetres = Decimal(3)
pub type Level = Centimetres where it >= 0, "can't be negative"

// What tells a contour from the others in its file. It only links two days' contours if they're
// matched by label.
pub data Name { level: Level, label: Text }

// The crossing check can be slow, so it's done once and its answer is kept.
pub type Contour {
  pub readonly vertices: List<Point>,
  pub readonly note: Text,
  pub readonly crosses_itself: Bool,
}
  claim @crosses_itself == crossing.crosses_itself(@vertices)

pub fn Contour.new(take vertices: List<Point>, take note: Text = "") -> Contour {
  crosses_itself = crossing.crosses_itself(vertices)
  Contour { vertices, note, crosses_itself }
}

// An outline that crosses itself has no known area.
pub fn Contour.area(self) -> Area? {
  if @crosses_itself { none } else { polygon.area(@vertices) }
}

pub type Survey = Map<Name, Contour>

pub fn Name.title(self) -> Text {
  "{@level.text().without_trailing_zeros()} cm {json.quote(@label)}"
}

pub data RepeatedName { name: Name }

pub fn RepeatedName.message(self) -> Text { "there's more than one contour {@name.title()}" }

type Vertices = List<(JsonCoordinate, JsonCoordinate)>
  where it.size >= 3, "needs at least 3 vertices"

data Entry is Json { level_cm: Level, label: Text, vertices: Vertices, note: Text = "" }
data File is Json { contours: List<Entry> }

// Unknown fields are refused, since a misspelled "note" would otherwise be lost without a word.
pub fn parse(source: [u8]) -> Survey {
  claim if succeeds {
    json.decode_strict<File>(source) returns file and holds_just(result, file.contours)
  }

  // A file that decodes is only refused for a repeated name, and never for a crossing.
  claim if fails and json.decode_strict<File>(source) returns file {
    any at in 0..file.contours.size { is_repeat(file.contours[at], file.contours[..at]) }
  }

  // If it's refused for a bad character, the place that's given is where the first one is.
  claim if fails characters.BadCharacter(bad) { characters.is_first_in(source, bad) }

  // The library's own message doesn't say where a bad character is.
  entries = json.decode_strict<File>(source).contours catch error {
    bad = characters.find_bad(source, error.cause) else fail error
    fail bad
  }

  var survey = Survey()
  for at, entry in entries {
    invariant holds_just(survey, entries[..at])

    name = Name { level: entry.level_cm, label: entry.label }
    if survey.has(name) { fail RepeatedName { name } }

    vertices = entry.vertices.map(((x, y)) => Point { x: x.cm, y: y.cm })
    survey[name] = Contour(vertices, entry.note)
  }

  survey
}

// Each entry is a contour of its own, with its level, label, vertices and note, and there's no
// other.
spec fn holds_just(survey: Survey, entries: [Entry]) -> Bool {
  survey.size == entries.size and every i in 0..entries.size {
    is_read_as(entries[i], survey.entry_list()[i].key, survey.entry_list()[i].value)
  }
}

spec fn is_read_as(entry: Entry, name: Name, contour: Contour) -> Bool {
  name.level == entry.level_cm
    and name.label == entry.label
    and contour.note == entry.note
    and contour.vertices.map(point => (point.x, point.y))
      == entry.vertices.map(((x, y)) => (x.cm, y.cm))
}

spec fn is_repeat(entry: Entry, earlier: [Entry]) -> Bool {
  any other in earlier {
    other.level_cm == entry.level_cm and other.label == entry.label
  }
}
