// Words the digest that the geologist reads.
import printf
import ./changes { Change, Shift, Tolerance }
import ./page { Page }
import ./polygon { Area }

// What was compared, so that the reader knows which site and days the digest is about.
pub data Comparison { previous_file: Text, current_file: Text, tolerance: Tolerance }

pub fn subject(comparison: Comparison, listed: [Change]) -> Text {
  file = printf.replace_control_chars(comparison.current_file)
  "Isopach alert: {listed.size.with_noun("contour", "contours")} changed in {file}"
}

pub fn body(comparison: Comparison, listed: [Change]) -> Text {
  claim page.lines_fit_mail(result.bytes)

  var out = Page.new()
  out.add("Previous contours: {comparison.previous_file}")
  out.add("New contours: {comparison.current_file}")
  out.add("Tolerance: {comparison.tolerance.with_commas()} cm²")
  for change in listed {
    out.add("")
    add_change(edit out, change)
  }

  out.text
}

fn add_change(edit out: Page, change: Change) {
  (before, after): (Area?, Area?) = match change.shift {
    :appeared(area) => (none, area)
    :vanished(area) => (area, none)
    :resized(old_area, new_area) => (old_area, new_area)
  }

  out.add("{change.name.title()} {verb(change.shift)}")
  out.add("Old area: {area_text(before)}", indent: 2)
  out.add("New area: {area_text(after)}", indent: 2)
  out.add(
    "Change:   {difference_text((after?.halves else 0) - (before?.halves else 0))}",
    indent: 2,
  )
  if not change.note.is_blank() {
    out.add("Note:", indent: 2)
    out.add(change.note, indent: 4)
  }
}

fn verb(shift: Shift) -> Str {
  match shift {
    :appeared(_) => "appeared"
    :vanished(_) => "vanished"
    :resized(before, after) => if after.halves > before.halves { "grew" } else { "shrank" }
  }
}

fn area_text(area: Area?) -> Text {
  halves = area?.halves else return "none"
  whole = (halves / 2).text().with_commas()
  if halves % 2 == 0 { "{whole} cm²" } else { "{whole}.5 cm²" }
}

fn difference_text(halves: i128) -> Text {
  sign = if halves > 0 { "+" } else if halves < 0 { "-" } else { "" }
  sign + area_text(Area { halves: halves.abs() })
}
