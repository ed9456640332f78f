// What has to be listed, and what each entry has to say. Both ways of matching are proved against
// this, so keep it apart from their code.
part of changes

// A contour that's in both files, or a pair, is listed just if this holds.
spec fn is_news(was: Contour, now: Contour, tolerance: Int) -> Bool {
  has_moved(was, now, tolerance) or is_redrawn_with_crossing(was, now)
}

spec fn has_moved(was: Contour, now: Contour, tolerance: Int) -> Bool {
  not was.crosses_itself and not now.crosses_itself and moved_halves(was, now) > 2 * tolerance
}

spec fn is_redrawn_with_crossing(was: Contour, now: Contour) -> Bool {
  (was.crosses_itself or now.crosses_itself) and not is_unchanged(was.vertices, now.vertices)
}

spec fn moved_halves(was: Contour, now: Contour) -> Int {
  (polygon.shoelace(now.vertices).abs() - polygon.shoelace(was.vertices).abs()).abs()
}

spec fn describes(change: Change, was: Contour?, now: Contour?) -> Bool {
  match change.shift {
    :appeared(after) => was is none and has_area(now, after) and now?.note == change.note
    :vanished(before) => now is none and has_area(was, before) and was?.note == change.note
    :resized(before, after) =>
      has_area(was, before) and has_area(now, after) and now?.note == change.note
    :incomparable(before, after) => (before is none or after is none)
      and has_area(was, before)
      and has_area(now, after)
      and now?.note == change.note
  }
}

spec fn has_area(contour: Contour?, size: Area?) -> Bool {
  drawn = contour else return false
  known = size else return drawn.crosses_itself
  not drawn.crosses_itself and known.halves == polygon.shoelace(drawn.vertices).abs()
}

spec fn names_of(listed: [Change]) -> List<Name> { listed.map(change => change.name) }

spec fn comes_before(a: Name, b: Name) -> Bool {
  a.level < b.level or (a.level == b.level and a.label < b.label)
}

spec fn is_listed_before(a: Change, b: Change) -> Bool {
  comes_before(a.name, b.name)
    or (a.name == b.name and a.shift is :vanished(_) and b.shift is not :vanished(_))
}

// By place, the entry is of a contour that's left over or of a pair that's news, and all that it
// says is right.
spec fn is_called_for(change: Change, previous: Survey, current: Survey, tolerance: Int) -> Bool {
  is_due_as_vanished(change, previous, current)
    or is_due_as_appeared(change, previous, current)
    or is_due_as_pair(change, previous, current, tolerance)
}

spec fn is_due_as_vanished(change: Change, previous: Survey, current: Survey) -> Bool {
  was = previous.get(change.name)
  change.shift is :vanished(_)
    and is_left_over(change.name, previous, current)
    and change.old_label is none
    and describes(change, was, none)
    and has_box(change, was)
}

spec fn is_due_as_appeared(change: Change, previous: Survey, current: Survey) -> Bool {
  now = current.get(change.name)
  change.shift is :appeared(_)
    and is_left_over(change.name, current, previous)
    and change.old_label is none
    and describes(change, none, now)
    and has_box(change, now)
}

spec fn is_due_as_pair(change: Change, previous: Survey, current: Survey, tolerance: Int) -> Bool {
  (was, now) = (previous.get(old_name_of(change)), current.get(change.name))
  is_of_pair(change)
    and is_pair(old_name_of(change), previous, change.name, current)
    and was is some(before)
    and now is some(after)
    and is_news(before, after, tolerance)
    and change.old_label != change.name.label
    and describes(change, was, now)
    and has_box(change, now)
}

spec fn is_of_pair(change: Change) -> Bool { change.shift is :resized(_, _) | :incomparable(_, _) }

spec fn old_name_of(change: Change) -> Name {
  Name { level: change.name.level, label: change.old_label else change.name.label }
}

spec fn has_box(change: Change, contour: Contour?) -> Bool {
  contour is some(drawn) and change.box == bounds.around(drawn.vertices)
}

spec fn lists_pair(listed: [Change], old_name: Name, name: Name) -> Bool {
  any change in listed {
    change.name == name and is_of_pair(change) and old_name_of(change) == old_name
  }
}

// If the two files differ only in their labels and their order, nothing is listed.
pub proof fn renumbering_lists_nothing(
  previous: Survey,
  current: Survey,
  new_name: fn(Name) -> Name,
  tolerance: Tolerance,
) {
  require pairing.is_renaming(previous, current, new_name)
  claim compare_by_place(previous, current, tolerance).is_empty()

  prove every name, _ in previous { pairing.is_set_aside(name, previous, current) }
  prove every name, _ in current { pairing.is_set_aside(name, current, previous) }
}
