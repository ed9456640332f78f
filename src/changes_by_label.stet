// The changes between contours that have the same level and label.
part of changes

pub fn compare_by_label(previous: Survey, current: Survey, tolerance: Tolerance) -> List<Change> {
  // A contour that vanishes or appears is always listed, with its area and note.
  claim every name, contour in previous {
    if not current.has(name) {
      result.has(Change { name, shift: :vanished(contour.area()), note: contour.note })
    }
  }

  claim every name, contour in current {
    if not previous.has(name) {
      result.has(Change { name, shift: :appeared(contour.area()), note: contour.note })
    }
  }

  // So is one whose area moved by more than the tolerance, with both areas and its new note,
  // whatever the other contours are like.
  claim every name, now in current {
    if previous.get(name) is some(was) and has_moved(was, now, tolerance) {
      result.has(Change {
        name,
        shift: :resized(area(was.vertices), area(now.vertices)),
        note: now.note,
      })
    }
  }

  // And so is one that was redrawn, if it crosses itself on either day.
  claim every name, now in current {
    if previous.get(name) is some(was) and is_redrawn_with_crossing(was, now) {
      result.has(Change { name, shift: :incomparable(was.area(), now.area()), note: now.note })
    }
  }

  // Nothing else is listed, and above all no contour whose vertices are unchanged.
  claim every change in result { previous.has(change.name) or current.has(change.name) }
  claim every change in result {
    if previous.get(change.name) is some(was) and current.get(change.name) is some(now) {
      is_news(was, now, tolerance)
        and was.vertices != now.vertices
        and not is_unchanged(was.vertices, now.vertices)
    }
  }

  // Every entry is of the right kind, with the right areas and note. It has no figure for an
  // outline that crosses itself.
  claim every change in result {
    describes(change, previous.get(change.name), current.get(change.name))
  }

  claim every change in result { change.old_label is none and change.box is none }

  // No contour is listed twice, and they're in order.
  claim every j in 0..result.size {
    every i in 0..j { comes_before(result[i].name, result[j].name) }
  }

  gone =
    previous.filter_map((name, was) => if current.has(name) { none } else { vanished(name, was) })
  fresh =
    current.filter_map((name, now) => if previous.has(name) { none } else { appeared(name, now) })
  redrawn =
    current.filter_map((name, now) => compared(name, try previous.get(name), now, tolerance))
  in_order(gone, fresh, redrawn)
}
