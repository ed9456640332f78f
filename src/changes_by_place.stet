// The changes between contours that are paired by where they lie.
part of changes

pub fn compare_by_place(previous: Survey, current: Survey, tolerance: Tolerance) -> List<Change> {
  // A contour that's neither set aside nor paired is always listed.
  claim every name, _ in previous {
    if is_left_over(name, previous, current) {
      any change in result { change.name == name and change.shift is :vanished(_) }
    }
  }

  claim every name, _ in current {
    if is_left_over(name, current, previous) {
      any change in result { change.name == name and change.shift is :appeared(_) }
    }
  }

  // So is a pair that would be listed if its two contours had one label.
  claim every old_name, was in previous {
    every name, now in current {
      if is_pair(old_name, previous, name, current) and is_news(was, now, tolerance) {
        lists_pair(result, old_name, name)
      }
    }
  }

  // Nothing else is listed, and each entry has the right kind, areas, note, old label and box.
  claim every change in result { is_called_for(change, previous, current, tolerance) }

  // No contour is listed twice, and they're in order.
  claim every j in 0..result.size {
    every i in 0..j { is_listed_before(result[i], result[j]) }
  }

  matched = pairing.pair_by_place(previous, current)
  gone = vanished_by_place(matched.vanished, previous, current)
  fresh = appeared_by_place(matched.appeared, previous, current)
  redrawn = redrawn_by_place(matched.pairs, previous, current, tolerance)
  in_order(gone, fresh, redrawn)
}

fn vanished_by_place(names: [Name], previous: Survey, current: Survey) -> List<Change> {
  proved require every name in names { is_left_over(name, previous, current) }
  claim names_of(result) == names
  claim every change in result { is_due_as_vanished(change, previous, current) }

  names.map(name => vanished(name, previous[name]).with_box(previous[name]))
}

fn appeared_by_place(names: [Name], previous: Survey, current: Survey) -> List<Change> {
  proved require every name in names { is_left_over(name, current, previous) }
  claim names_of(result) == names
  claim every change in result { is_due_as_appeared(change, previous, current) }

  names.map(name => appeared(name, current[name]).with_box(current[name]))
}

fn redrawn_by_place(
  pairs: Map<Name, Name>,
  previous: Survey,
  current: Survey,
  tolerance: Tolerance,
) -> List<Change> {
  proved require every name, old_name in pairs { is_pair(old_name, previous, name, current) }
  claim are_distinct(names_of(result))
  claim every change in result { is_due_as_pair(change, previous, current, tolerance) }
  claim every name, old_name in pairs {
    if is_news(previous[old_name], current[name], tolerance) { lists_pair(result, old_name, name) }
  }

  var found = List<Change>()
  for name, old_name in pairs {
    invariant are_distinct(names_of(found))
    invariant every change in found {
      not _rest.has(change.name) and is_due_as_pair(change, previous, current, tolerance)
    }

    if change_of_pair(old_name, name, previous, current, tolerance) is some(change) {
      found.push(change)
    }
  }

  found
}

fn change_of_pair(
  old_name: Name,
  name: Name,
  previous: Survey,
  current: Survey,
  tolerance: Tolerance,
) -> Change? {
  claim if is_pair(old_name, previous, name, current) {
    (result is not none) == is_news(previous[old_name], current[name], tolerance)
  }

  claim if is_pair(old_name, previous, name, current) and result is some(change) {
    change.name == name
      and old_name_of(change) == old_name
      and is_due_as_pair(change, previous, current, tolerance)
  }

  now = current[name]
  change = try compared(name, previous[old_name], now, tolerance)
  old_label: Text? = if old_name.label == name.label { none } else { old_name.label }
  Change { ..change.with_box(now), old_label }
}

fn Change.with_box(take self, contour: Contour) -> Change {
  Change { ..self, box: bounds.around(contour.vertices) }
}
