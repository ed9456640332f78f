// Decides which contours the geologist has to hear about.
import ./bounds { Bounds }
import ./pairing { is_left_over, is_pair }
import ./polygon { Area, area, is_unchanged }
import ./survey { Contour, Name, Survey }

part changes_by_place

// In square centimetres.
pub type Tolerance = Int where it >= 0, "can't be negative"

pub type Matching = label | place

// An area is none if it's unknown, because the outline crosses itself.
pub type Shift =
  | appeared(Area?)
  | vanished(Area?)
  | resized(before: Area, after: Area)
  | incomparable(before: Area?, after: Area?)

// Only a comparison by place gives a box, or an old label if that differs.
pub data Change {
  name: Name,
  shift: Shift,
  note: Text,
  old_label: Text? = none,
  box: Bounds? = none,
}

pub fn compare(
  previous: Survey,
  current: Survey,
  tolerance: Tolerance,
  matching: Matching,
) -> List<Change> {
  claim if matching is :label { result == compare_by_label(previous, current, tolerance) }
  claim if matching is :place { result == compare_by_place(previous, current, tolerance) }

  match matching {
    :label => compare_by_label(previous, current, tolerance)
    :place => compare_by_place(previous, current, tolerance)
  }
}

// Lists the changes in order of level, and then of label.
pub fn compare_by_label(previous: Survey, current: Survey, tolerance: Tolerance) -> List<Change> {
  // A contour that vanishes or appears is always listed, with its area and note.
  claim every name, contour in previous {
    if not current.has(name) {
      result.has(Change { name, shift: :vanished(contour.area()), note: contour.note })
    }
  }

  claim every name, contour in current {
    if not previous.has(name) {
      result.has(Change { name, shift: :appeared(contour.area()), note: contour.note })
    }
  }

  // So is one whose area moved by more than the tolerance, with both areas and its new note,
  // whatever the other contours are like.
  claim every name, now in current {
    if previous.get(name) is some(was) and has_moved(was, now, tolerance) {
      result.has(Change {
        name,
        shift: :resized(area(was.vertices), area(now.vertices)),
        note: now.note,
      })
    }
  }

  // And so is one that was redrawn, if it crosses itself on either day.
  claim every name, now in current {
    if previous.get(name) is some(was) and is_redrawn_with_crossing(was, now) {
      result.has(Change { name, shift: :incomparable(was.area(), now.area()), note: now.note })
    }
  }

  // Nothing else is listed, and above all no contour whose vertices are unchanged.
  claim every change in result { previous.has(change.name) or current.has(change.name) }
  claim every change in result {
    if previous.get(change.name) is some(was) and current.get(change.name) is some(now) {
      (has_moved(was, now, tolerance) or is_redrawn_with_crossing(was, now))
        and was.vertices != now.vertices
        and not is_unchanged(was.vertices, now.vertices)
    }
  }

  // Every entry is of the right kind, with the right areas and note. It has no figure for an
  // outline that crosses itself.
  claim every change in result {
    describes(change, previous.get(change.name), current.get(change.name))
  }

  claim every change in result { change.old_label is none and change.box is none }

  // No contour is listed twice, and they're in order.
  claim every j in 0..result.size {
    every i in 0..j { comes_before(result[i].name, result[j].name) }
  }

  names = previous.keys() + current.keys().filter(name => not previous.has(name))
  prove every j in 0..names.size {
    every i in 0..j { names[i] != names[j] }
  }

  found = names.filter_map(name => change_of(name, previous, current, tolerance))
  prove every j in 0..found.size {
    every i in 0..j { found[i].name != found[j].name }
  }

  found.sorted_by(change => (change.name.level, change.name.label[..]))
}

spec fn has_moved(was: Contour, now: Contour, tolerance: Int) -> Bool {
  not was.crosses_itself and not now.crosses_itself and moved_halves(was, now) > 2 * tolerance
}

spec fn is_redrawn_with_crossing(was: Contour, now: Contour) -> Bool {
  (was.crosses_itself or now.crosses_itself) and not is_unchanged(was.vertices, now.vertices)
}

spec fn moved_halves(was: Contour, now: Contour) -> Int {
  (polygon.shoelace(now.vertices).abs() - polygon.shoelace(was.vertices).abs()).abs()
}

spec fn describes(change: Change, was: Contour?, now: Contour?) -> Bool {
  match change.shift {
    :appeared(after) => was is none and has_area(now, after) and now?.note == change.note
    :vanished(before) => now is none and has_area(was, before) and was?.note == change.note
    :resized(before, after) =>
      has_area(was, before) and has_area(now, after) and now?.note == change.note
    :incomparable(before, after) => (before is none or after is none)
      and has_area(was, before)
      and has_area(now, after)
      and now?.note == change.note
  }
}

spec fn has_area(contour: Contour?, size: Area?) -> Bool {
  drawn = contour else return false
  known = size else return drawn.crosses_itself
  not drawn.crosses_itself and known.halves == polygon.shoelace(drawn.vertices).abs()
}

spec fn comes_before(a: Name, b: Name) -> Bool {
  a.level < b.level or (a.level == b.level and a.label < b.label)
}

fn change_of(name: Name, previous: Survey, current: Survey, tolerance: Tolerance) -> Change? {
  claim if result is some(change) { change.name == name }

  now = current.get(name) else {
    gone = try previous.get(name)
    return Change { name, shift: :vanished(gone.area()), note: gone.note }
  }

  was = previous.get(name) else return Change { name, shift: :appeared(now.area()), note: now.note }
  Change { name, shift: try shift_between(was, now, tolerance), note: now.note }
}

fn shift_between(was: Contour, now: Contour, tolerance: Tolerance) -> Shift? {
  claim if is_unchanged(was.vertices, now.vertices) { result is none }

  proof polygon.unchanged_keeps_area(was.vertices, now.vertices)
  match (was.area(), now.area()) {
    (some(before), some(after)) => if is_past_tolerance(before, after, tolerance) {
      :resized(before, after)
    } else {
      none
    }
    (before, after) => {
      if polygon.has_same_vertices(was.vertices, now.vertices) { return none }
      :incomparable(before, after)
    }
  }
}

fn is_past_tolerance(before: Area, after: Area, tolerance: Tolerance) -> Bool {
  (after.halves - before.halves).abs() > 2 * i128(tolerance)
}
