// Decides which contours the geologist has to hear about.
import ./bounds { Bounds }
import ./pairing { is_left_over, is_pair }
import ./polygon { Area, area, is_unchanged }
import ./survey { Contour, Name, Survey }

part changes_by_label, changes_by_place, changes_spec

// In square centimetres.
pub type Tolerance = Int where it >= 0, "can't be negative"

pub type Matching = label | place

// An area is none if it's unknown, because the outline crosses itself.
pub type Shift =
  | appeared(Area?)
  | vanished(Area?)
  | resized(before: Area, after: Area)
  | incomparable(before: Area?, after: Area?)

// Only a comparison by place gives a box, or an old label if that differs.
pub data Change {
  name: Name,
  shift: Shift,
  note: Text,
  old_label: Text? = none,
  box: Bounds? = none,
}

pub fn compare(
  previous: Survey,
  current: Survey,
  tolerance: Tolerance,
  matching: Matching,
) -> List<Change> {
  claim if matching is :label { result == compare_by_label(previous, current, tolerance) }
  claim if matching is :place { result == compare_by_place(previous, current, tolerance) }

  match matching {
    :label => compare_by_label(previous, current, tolerance)
    :place => compare_by_place(previous, current, tolerance)
  }
}

fn shift_between(was: Contour, now: Contour, tolerance: Tolerance) -> Shift? {
  claim if is_unchanged(was.vertices, now.vertices) { result is none }

  proof polygon.unchanged_keeps_area(was.vertices, now.vertices)
  match (was.area(), now.area()) {
    (some(before), some(after)) => if is_past_tolerance(before, after, tolerance) {
      :resized(before, after)
    } else {
      none
    }
    (before, after) => {
      if polygon.has_same_vertices(was.vertices, now.vertices) { return none }
      :incomparable(before, after)
    }
  }
}

fn is_past_tolerance(before: Area, after: Area, tolerance: Tolerance) -> Bool {
  (after.halves - before.halves).abs() > 2 * i128(tolerance)
}
