// Decides which contours the geologist has to hear about.
import ./polygon { Area, area }
import ./survey { Contour, Name, Survey }

// In square centimetres.
pub type Tolerance = Int where it >= 0, "can't be negative"

// An area is none if it's unknown, because the outline crosses itself.
pub type Shift =
  | appeared(Area?)
  | vanished(Area?)
  | resized(before: Area, after: Area)
  | incomparable(before: Area?, after: Area?)

pub data Change { name: Name, shift: Shift, note: Text }

// Lists the changes in order of level, and then of label.
pub fn compare(previous: Survey, current: Survey, tolerance: Tolerance) -> List<Change> {
  // A contour that vanishes or appears is always listed, with its area and note.
  claim every name, contour in previous {
    if not current.has(name) {
      result.has(Change { name, shift: :vanished(area(contour.vertices)), note: contour.note })
    }
  }

  claim every name, contour in current {
    if not previous.has(name) {
      result.has(Change { name, shift: :appeared(area(contour.vertices)), note: contour.note })
    }
  }

  // So is one whose area moved by more than the tolerance, with both areas and its new note.
  claim every name, now in current {
    if previous.get(name) is some(was) and moved_halves(was, now) > 2 * tolerance {
      result.has(Change {
        name,
        shift: :resized(area(was.vertices), area(now.vertices)),
        note: now.note,
      })
    }
  }

  // Nothing else is listed, and above all no contour whose vertices are unchanged.
  claim every change in result { previous.has(change.name) or current.has(change.name) }
  claim every change in result {
    if previous.get(change.name) is some(was) and current.get(change.name) is some(now) {
      moved_halves(was, now) > 2 * tolerance and was.vertices != now.vertices
    }
  }

  // Every entry is of the right kind, with the right areas and note.
  claim every change in result {
    describes(change, previous.get(change.name), current.get(change.name))
  }

  // No contour is listed twice, and they're in order.
  claim every j in 0..result.size {
    every i in 0..j { comes_before(result[i].name, result[j].name) }
  }

  names = previous.keys() + current.keys().filter(name => not previous.has(name))
  prove every j in 0..names.size {
    every i in 0..j { names[i] != names[j] }
  }

  found = names.filter_map(name => change_of(name, previous, current, tolerance))
  prove every j in 0..found.size {
    every i in 0..j { found[i].name != found[j].name }
  }

  found.sorted_by(change => (change.name.level, change.name.label[..]))
}

spec fn moved_halves(was: Contour, now: Contour) -> Int {
  (polygon.shoelace(now.vertices).abs() - polygon.shoelace(was.vertices).abs()).abs()
}

spec fn describes(change: Change, was: Contour?, now: Contour?) -> Bool {
  match change.shift {
    :appeared(after) => was is none and has_area(now, after) and now?.note == change.note
    :vanished(before) => now is none and has_area(was, before) and was?.note == change.note
    :resized(before, after) =>
      has_area(was, before) and has_area(now, after) and now?.note == change.note
    :incomparable(_, _) => false
  }
}

spec fn has_area(contour: Contour?, size: Area?) -> Bool {
  contour is some(drawn) and size?.halves == polygon.shoelace(drawn.vertices).abs()
}

spec fn comes_before(a: Name, b: Name) -> Bool {
  a.level < b.level or (a.level == b.level and a.label < b.label)
}

fn change_of(name: Name, previous: Survey, current: Survey, tolerance: Tolerance) -> Change? {
  claim if result is some(change) { change.name == name }

  now = current.get(name) else {
    gone = try previous.get(name)
    return Change { name, shift: :vanished(area(gone.vertices)), note: gone.note }
  }

  after = area(now.vertices)
  was = previous.get(name) else return Change { name, shift: :appeared(after), note: now.note }
  before = area(was.vertices)
  if not is_past_tolerance(before, after, tolerance) { return none }
  Change { name, shift: :resized(before, after), note: now.note }
}

fn is_past_tolerance(before: Area, after: Area, tolerance: Tolerance) -> Bool {
  (after.halves - before.halves).abs() > 2 * i128(tolerance)
}
