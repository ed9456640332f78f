// Words the digest that the geologist reads.
import json
import printf
import ./bounds { Bounds }
import ./changes { Change, Matching, Shift, Tolerance }
import ./page { Page, shown, visible }
import ./polygon { Area }

part digest_spec

pub type Units = cm2 | m2

const halves_per_square_metre = 20_000

// What was compared, so that the reader knows which site and days the digest is about, and the
// units to show it in.
pub data Comparison {
  previous_file: Text,
  current_file: Text,
  tolerance: Tolerance,
  matching: Matching = :label,
  units: Units = :cm2,
}

pub fn subject(comparison: Comparison, listed: [Change]) -> Text {
  file = printf.replace_control_chars(comparison.current_file)
  "Isopach alert: {listed.size.with_noun("contour", "contours")} changed in {file}"
}

pub fn body(comparison: Comparison, listed: [Change]) -> Text {
  claim page.lines_fit_mail(result.bytes)
  claim is_digest(result.bytes, comparison, listed)

  tolerance = Area { halves: 2 * i128(comparison.tolerance) }
  var out = Page.new()
  out.add("Previous contours: {comparison.previous_file}")
  out.add("New contours: {comparison.current_file}")
  out.add("Tolerance: {area_text(tolerance, comparison.units)}")
  if comparison.matching is :place { out.add("Matched by: place") }
  for at, change in listed {
    invariant is_digest(out.text.bytes, comparison, listed[..at])

    out.add("")
    add_change(edit out, change, comparison.units)
  }

  out.text
}

fn add_change(edit out: Page, change: Change, units: Units) {
  claim visible(out.text.bytes) == visible(old out.text.bytes) + entry(change, units)

  out.add("{change.name.title()} {verb(change.shift)}")
  if change.old_label is some(label) { out.add("Old label: {json.quote(label)}", indent: 2) }
  add_figures(edit out, change.shift, units)
  if change.box is some(box) { out.add("Box:      {box_text(box)}", indent: 2) }
  if not change.note.is_blank() {
    out.add("Note:", indent: 2)
    out.add(change.note, indent: 4)
  }
}

fn add_figures(edit out: Page, shift: Shift, units: Units) {
  claim visible(out.text.bytes) == visible(old out.text.bytes) + figures(shift, units)

  (before, after): (Text, Text) = match shift {
    :appeared(area) => ("none", area_text(area, units))
    :vanished(area) => (area_text(area, units), "none")
    :resized(old_area, new_area) => (area_text(old_area, units), area_text(new_area, units))
    :incomparable(old_area, new_area) => (area_text(old_area, units), area_text(new_area, units))
  }

  out.add("Old area: {before}", indent: 2)
  out.add("New area: {after}", indent: 2)
  out.add("Change:   {change_text(shift, units)}", indent: 2)
}

fn verb(shift: Shift) -> Str {
  claim result.bytes == what_happened(shift)

  match shift {
    :appeared(_) => "appeared"
    :vanished(_) => "vanished"
    :resized(before, after) => if after.halves > before.halves { "grew" } else { "shrank" }
    :incomparable(_, _) => "can't be compared"
  }
}

fn area_text(area: Area?, units: Units) -> Text {
  claim result.bytes == area_figure(area, units)

  halves = area?.halves else return "unknown (the outline crosses itself)"
  match units {
    :cm2 => square_cm_text(halves)
    :m2 => square_metres_text(halves)
  }
}

fn square_cm_text(halves: i128) -> Text {
  require halves >= 0
  claim result.bytes == square_cm(halves)

  whole = (halves / 2).text().with_commas()
  if halves % 2 == 0 { "{whole} cm²" } else { "{whole}.5 cm²" }
}

// An area is never rounded, so it gets more than two decimal places if it needs them.
fn square_metres_text(halves: i128) -> Text {
  require halves >= 0
  claim result.bytes == square_metres(halves)

  whole = (halves / halves_per_square_metre).text().with_commas()

  // Half a square centimetre is 0.00005 m².
  var decimals = 5 * Int(halves % halves_per_square_metre), places = 5
  while places > 2 and decimals % 10 == 0 {
    decimals /= 10
    places -= 1
  }

  "{whole}.{decimals.zero_pad(places)} m²"
}

fn change_text(shift: Shift, units: Units) -> Text {
  claim result.bytes == change_figure(shift, units)

  match shift {
    :appeared(some(area)) => difference_text(area.halves, units)
    :vanished(some(area)) => difference_text(-area.halves, units)
    :resized(before, after) => difference_text(after.halves - before.halves, units)
    :appeared(none) | :vanished(none) | :incomparable(_, _) => "unknown"
  }
}

fn difference_text(halves: i128, units: Units) -> Text {
  claim result.bytes == signed_figure(halves, units)

  sign = if halves > 0 { "+" } else if halves < 0 { "-" } else { "" }
  sign + area_text(Area { halves: halves.abs() }, units)
}

// There are no commas in the figures, so that they can be pasted into a map.
fn box_text(box: Bounds) -> Text {
  claim result.bytes == box_figures(box)

  "x {box.left} to {box.right}, y {box.bottom} to {box.top}"
}
