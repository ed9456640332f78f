// Words the digest that the geologist reads.
import json
import printf
import ./bounds { Bounds }
import ./changes { Change, Matching, Shift, Tolerance }
import ./page { Page, shown, visible }
import ./polygon { Area }

part digest_spec

// What was compared, so that the reader knows which site and days the digest is about.
pub data Comparison {
  previous_file: Text,
  current_file: Text,
  tolerance: Tolerance,
  matching: Matching = :label,
}

pub fn subject(comparison: Comparison, listed: [Change]) -> Text {
  file = printf.replace_control_chars(comparison.current_file)
  "Isopach alert: {listed.size.with_noun("contour", "contours")} changed in {file}"
}

pub fn body(comparison: Comparison, listed: [Change]) -> Text {
  claim page.lines_fit_mail(result.bytes)
  claim is_digest(result.bytes, comparison, listed)

  var out = Page.new()
  out.add("Previous contours: {comparison.previous_file}")
  out.add("New contours: {comparison.current_file}")
  out.add("Tolerance: {comparison.tolerance.with_commas()} cm²")
  if comparison.matching is :place { out.add("Matched by: place") }
  for at, change in listed {
    invariant is_digest(out.text.bytes, comparison, listed[..at])

    out.add("")
    add_change(edit out, change)
  }

  out.text
}

fn add_change(edit out: Page, change: Change) {
  claim visible(out.text.bytes) == visible(old out.text.bytes) + entry(change)

  out.add("{change.name.title()} {verb(change.shift)}")
  if change.old_label is some(label) { out.add("Old label: {json.quote(label)}", indent: 2) }
  add_figures(edit out, change.shift)
  if change.box is some(box) { out.add("Box:      {box_text(box)}", indent: 2) }
  if not change.note.is_blank() {
    out.add("Note:", indent: 2)
    out.add(change.note, indent: 4)
  }
}

fn add_figures(edit out: Page, shift: Shift) {
  claim visible(out.text.bytes) == visible(old out.text.bytes) + figures(shift)

  (before, after): (Text, Text) = match shift {
    :appeared(area) => ("none", area_text(area))
    :vanished(area) => (area_text(area), "none")
    :resized(old_area, new_area) => (area_text(old_area), area_text(new_area))
    :incomparable(old_area, new_area) => (area_text(old_area), area_text(new_area))
  }

  out.add("Old area: {before}", indent: 2)
  out.add("New area: {after}", indent: 2)
  out.add("Change:   {change_text(shift)}", indent: 2)
}

fn verb(shift: Shift) -> Str {
  claim result.bytes == what_happened(shift)

  match shift {
    :appeared(_) => "appeared"
    :vanished(_) => "vanished"
    :resized(before, after) => if after.halves > before.halves { "grew" } else { "shrank" }
    :incomparable(_, _) => "can't be compared"
  }
}

fn area_text(area: Area?) -> Text {
  claim result.bytes == area_figure(area)

  halves = area?.halves else return "unknown (the outline crosses itself)"
  whole = (halves / 2).text().with_commas()
  if halves % 2 == 0 { "{whole} cm²" } else { "{whole}.5 cm²" }
}

fn change_text(shift: Shift) -> Text {
  claim result.bytes == change_figure(shift)

  match shift {
    :appeared(some(area)) => difference_text(area.halves)
    :vanished(some(area)) => difference_text(-area.halves)
    :resized(before, after) => difference_text(after.halves - before.halves)
    :appeared(none) | :vanished(none) | :incomparable(_, _) => "unknown"
  }
}

fn difference_text(halves: i128) -> Text {
  claim result.bytes == signed_square_cm(halves)

  sign = if halves > 0 { "+" } else if halves < 0 { "-" } else { "" }
  sign + area_text(Area { halves: halves.abs() })
}

// There are no commas in the figures, so that they can be pasted into a map.
fn box_text(box: Bounds) -> Text {
  claim result.bytes == box_figures(box)

  "x {box.left} to {box.right}, y {box.bottom} to {box.top}"
}
