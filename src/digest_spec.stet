// What a digest has to say. The code in digest.stet is proved against this, so keep the two apart.
part of digest

// Apart from its spacing, the text is the heading and then an entry for each change, and no more.
pub spec fn is_digest(text: [u8], comparison: Comparison, listed: [Change]) -> Bool {
  visible(text) == heading(comparison) + listed.flat_map(change => entry(change))
}

spec fn heading(comparison: Comparison) -> List<Int> {
  shown("Previous contours: ".bytes + comparison.previous_file.bytes)
    + shown("New contours: ".bytes + comparison.current_file.bytes)
    + shown("Tolerance: ".bytes + decimal_with_commas(comparison.tolerance) + " cm²".bytes)
    + if comparison.matching is :place { shown("Matched by: place".bytes) } else { [] }
}

// The code calls `title` and `quote` too, so how they write a level and a label is only tested.
spec fn entry(change: Change) -> List<Int> {
  start = shown(change.name.title().bytes + " ".bytes + what_happened(change.shift))
    + old_label_line(change)
    + figures(change.shift)
    + box_line(change)
  if change.note.is_blank() { return start }
  start + shown("Note:".bytes) + shown(change.note.bytes)
}

spec fn old_label_line(change: Change) -> List<Int> {
  label = change.old_label else return []
  shown("Old label: ".bytes + json.quote(label).bytes)
}

spec fn box_line(change: Change) -> List<Int> {
  box = change.box else return []
  shown("Box:      ".bytes + box_figures(box))
}

spec fn box_figures(box: Bounds) -> List<u8> {
  "x ".bytes + span(box.left, box.right) + ", y ".bytes + span(box.bottom, box.top)
}

spec fn span(low: Int, high: Int) -> List<u8> {
  signed_decimal(low) + " to ".bytes + signed_decimal(high)
}

spec fn figures(shift: Shift) -> List<Int> {
  shown("Old area: ".bytes + old_figure(shift))
    + shown("New area: ".bytes + new_figure(shift))
    + shown("Change:   ".bytes + change_figure(shift))
}

spec fn what_happened(shift: Shift) -> List<u8> {
  if shift is :appeared(_) { return "appeared".bytes }
  if shift is :vanished(_) { return "vanished".bytes }
  halves = growth(shift) else return "can't be compared".bytes
  if halves > 0 { "grew".bytes } else { "shrank".bytes }
}

spec fn old_figure(shift: Shift) -> List<u8> {
  if shift is :resized(was, _) { return square_cm(was.halves) }
  if shift is :vanished(was) | :incomparable(was, _) { area_figure(was) } else { "none".bytes }
}

spec fn new_figure(shift: Shift) -> List<u8> {
  if shift is :resized(_, now) { return square_cm(now.halves) }
  if shift is :appeared(now) | :incomparable(_, now) { area_figure(now) } else { "none".bytes }
}

spec fn area_figure(area: Area?) -> List<u8> {
  known = area else return "unknown (the outline crosses itself)".bytes
  square_cm(known.halves)
}

spec fn change_figure(shift: Shift) -> List<u8> {
  if growth(shift) is some(halves) { signed_square_cm(halves) } else { "unknown".bytes }
}

spec fn growth(shift: Shift) -> Int? {
  match shift {
    :appeared(some(now)) => now.halves
    :vanished(some(was)) => -was.halves
    :resized(was, now) => now.halves - was.halves
    else => none
  }
}

spec fn square_cm(halves: Int) -> List<u8> {
  decimal_with_commas(halves / 2) + if halves % 2 == 1 { ".5 cm²".bytes } else { " cm²".bytes }
}

spec fn signed_square_cm(halves: Int) -> List<u8> {
  if halves == 0 { return square_cm(0) }
  if halves > 0 { "+".bytes + square_cm(halves) } else { "-".bytes + square_cm(-halves) }
}
