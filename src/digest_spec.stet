// What a digest has to say. The code in digest.stet is proved against this, so keep the two apart.
part of digest

// Apart from its spacing, the text is the heading and then an entry for each change, and no more.
pub spec fn is_digest(text: [u8], comparison: Comparison, listed: [Change]) -> Bool {
  visible(text) == heading(comparison) + listed.flat_map(change => entry(change))
}

spec fn heading(comparison: Comparison) -> List<Int> {
  shown("Previous contours: ".bytes + comparison.previous_file.bytes)
    + shown("New contours: ".bytes + comparison.current_file.bytes)
    + shown("Tolerance: ".bytes + decimal_with_commas(comparison.tolerance) + " cm²".bytes)
}

// The code calls `title` too, so how it writes a level and a label is only tested.
spec fn entry(change: Change) -> List<Int> {
  start = figures(change.name.title().bytes, change.shift)
  if change.note.is_blank() { return start }
  start + shown("Note:".bytes) + shown(change.note.bytes)
}

spec fn figures(title: [u8], shift: Shift) -> List<Int> {
  shown(title + " ".bytes + what_happened(shift))
    + shown("Old area: ".bytes + old_figure(shift))
    + shown("New area: ".bytes + new_figure(shift))
    + shown("Change:   ".bytes + signed_square_cm(growth(shift)))
}

spec fn what_happened(shift: Shift) -> List<u8> {
  if shift is :appeared(_) { return "appeared".bytes }
  if shift is :vanished(_) { return "vanished".bytes }
  if growth(shift) > 0 { "grew".bytes } else { "shrank".bytes }
}

spec fn old_figure(shift: Shift) -> List<u8> {
  if shift is :vanished(was) | :resized(was, _) { square_cm(was.halves) } else { "none".bytes }
}

spec fn new_figure(shift: Shift) -> List<u8> {
  if shift is :appeared(now) | :resized(_, now) { square_cm(now.halves) } else { "none".bytes }
}

spec fn growth(shift: Shift) -> Int {
  match shift {
    :appeared(now) => now.halves
    :vanished(was) => -was.halves
    :resized(was, now) => now.halves - was.halves
  }
}

spec fn square_cm(halves: Int) -> List<u8> {
  decimal_with_commas(halves / 2) + if halves % 2 == 1 { ".5 cm²".bytes } else { " cm²".bytes }
}

spec fn signed_square_cm(halves: Int) -> List<u8> {
  if halves == 0 { return square_cm(0) }
  if halves > 0 { "+".bytes + square_cm(halves) } else { "-".bytes + square_cm(-halves) }
}
