// Decides which contours the geologist has to hear about. Each way of matching finds those that
// are gone, fresh or redrawn, and builds and sorts their entries with the functions here.
import ./bounds { Bounds }
import ./pairing { are_distinct, is_left_over, is_pair }
import ./polygon { Area, area }
import ./survey { Contour, Name, Survey }
import ./unchanged { is_unchanged }

part changes_by_label, changes_by_place, changes_spec

// In square centimetres.
pub type Tolerance = Int where it >= 0, "can't be negative"

pub type Matching = label | place

// An area is none if it's unknown, because the outline crosses itself.
pub type Shift =
  | appeared(Area?)
  | vanished(Area?)
  | resized(before: Area, after: Area)
  | incomparable(before: Area?, after: Area?)

// Only a comparison by place gives a box, or an old label if that differs.
pub data Change {
  name: Name,
  shift: Shift,
  note: Text,
  old_label: Text? = none,
  box: Bounds? = none,
}

pub fn compare(
  previous: Survey,
  current: Survey,
  tolerance: Tolerance,
  matching: Matching,
) -> List<Change> {
  claim if matching is :label { result == compare_by_label(previous, current, tolerance) }
  claim if matching is :place { result == compare_by_place(previous, current, tolerance) }

  match matching {
    :label => compare_by_label(previous, current, tolerance)
    :place => compare_by_place(previous, current, tolerance)
  }
}

fn vanished(name: Name, was: Contour) -> Change {
  Change { name, shift: :vanished(was.area()), note: was.note }
}

fn appeared(name: Name, now: Contour) -> Change {
  Change { name, shift: :appeared(now.area()), note: now.note }
}

// Returns none if the contour isn't to be listed.
fn compared(name: Name, was: Contour, now: Contour, tolerance: Tolerance) -> Change? {
  claim (result is not none) == is_news(was, now, tolerance)

  shift = try shift_between(was, now, tolerance)
  Change { name, shift, note: now.note }
}

fn shift_between(was: Contour, now: Contour, tolerance: Tolerance) -> Shift? {
  claim if is_unchanged(was.vertices, now.vertices) { result is none }

  proof unchanged.keeps_area(was.vertices, now.vertices)
  match (was.area(), now.area()) {
    (some(before), some(after)) => if is_past_tolerance(before, after, tolerance) {
      :resized(before, after)
    } else {
      none
    }
    (before, after) => {
      if unchanged.has_same_vertices(was.vertices, now.vertices) { return none }
      :incomparable(before, after)
    }
  }
}

fn is_past_tolerance(before: Area, after: Area, tolerance: Tolerance) -> Bool {
  (after.halves - before.halves).abs() > 2 * i128(tolerance)
}

// The order is by level and then by label. Of two that share both, the one that vanished is first.
fn in_order(
  take gone: List<Change>,
  take fresh: List<Change>,
  take redrawn: List<Change>,
) -> List<Change> {
  // These rule out a tie, so the order never depends on that of the files.
  proved require are_distinct(names_of(gone)),
    are_distinct(names_of(fresh)),
    are_distinct(names_of(redrawn))
  proved require every a in fresh {
    every b in redrawn { a.name != b.name }
  }

  proved require every change in gone { change.shift is :vanished(_) }
  proved require every change in fresh { change.shift is :appeared(_) }
  proved require every change in redrawn { is_of_pair(change) }

  claim every change in gone { result.has(change) }
  claim every change in fresh { result.has(change) }
  claim every change in redrawn { result.has(change) }
  claim every change in result { gone.has(change) or fresh.has(change) or redrawn.has(change) }
  claim every j in 0..result.size {
    every i in 0..j { is_listed_before(result[i], result[j]) }
  }

  var listed = gone + fresh + redrawn
  listed.sort_by(
    change => (change.name.level, change.name.label[..], change.shift is not :vanished(_))
  )
  listed
}
