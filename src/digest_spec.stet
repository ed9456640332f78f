// What a digest has to say. The code in digest.stet is proved against this, so keep the two apart.
part of digest

// Apart from its spacing, the text is the heading and then an entry for each change, and no more.
pub spec fn is_digest(text: [u8], comparison: Comparison, listed: [Change]) -> Bool {
  visible(text) == heading(comparison) + listed.flat_map(change => entry(change))
}

spec fn heading(comparison: Comparison) -> List<Int> {
  shown("Previous contours: ".bytes + comparison.previous_file.bytes)
    + shown("New contours: ".bytes + comparison.current_file.bytes)
    + shown("Tolerance: ".bytes + decimal_with_commas(comparison.tolerance) + " cm²".bytes)
}

// The code calls `title` too, so how it writes a level and a label is only tested.
spec fn entry(change: Change) -> List<Int> {
  start = figures(change.name.title().bytes, change.shift)
  if change.note.is_blank() { return start }
  start + shown("Note:".bytes) + shown(change.note.bytes)
}

spec fn figures(title: [u8], shift: Shift) -> List<Int> {
  shown(title + " ".bytes + what_happened(shift))
    + shown("Old area: ".bytes + old_figure(shift))
    + shown("New area: ".bytes + new_figure(shift))
    + shown("Change:   ".bytes + change_figure(shift))
}

spec fn what_happened(shift: Shift) -> List<u8> {
  if shift is :appeared(_) { return "appeared".bytes }
  if shift is :vanished(_) { return "vanished".bytes }
  halves = growth(shift) else return "can't be compared".bytes
  if halves > 0 { "grew".bytes } else { "shrank".bytes }
}

spec fn old_figure(shift: Shift) -> List<u8> {
  if shift is :resized(was, _) { return square_cm(was.halves) }
  if shift is :vanished(was) | :incomparable(was, _) { area_figure(was) } else { "none".bytes }
}

spec fn new_figure(shift: Shift) -> List<u8> {
  if shift is :resized(_, now) { return square_cm(now.halves) }
  if shift is :appeared(now) | :incomparable(_, now) { area_figure(now) } else { "none".bytes }
}

spec fn area_figure(area: Area?) -> List<u8> {
  known = area else return "unknown (the outline crosses itself)".bytes
  square_cm(known.halves)
}

spec fn change_figure(shift: Shift) -> List<u8> {
  if growth(shift) is some(halves) { signed_square_cm(halves) } else { "unknown".bytes }
}

spec fn growth(shift: Shift) -> Int? {
  match shift {
    :appeared(some(now)) => now.halves
    :vanished(some(was)) => -was.halves
    :resized(was, now) => now.halves - was.halves
    else => none
  }
}

spec fn square_cm(halves: Int) -> List<u8> {
  decimal_with_commas(halves / 2) + if halves % 2 == 1 { ".5 cm²".bytes } else { " cm²".bytes }
}

spec fn signed_square_cm(halves: Int) -> List<u8> {
  if halves == 0 { return square_cm(0) }
  if halves > 0 { "+".bytes + square_cm(halves) } else { "-".bytes + square_cm(-halves) }
}
