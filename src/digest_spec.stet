// What a digest has to say. The code in digest.stet is proved against this, so keep the two apart.
part of digest

// Apart from its spacing, the text is the heading and then an entry for each change, and no more.
pub spec fn is_digest(text: [u8], comparison: Comparison, listed: [Change]) -> Bool {
  visible(text) == heading(comparison) + listed.flat_map(change => entry(change, comparison.units))
}

spec fn heading(comparison: Comparison) -> List<Int> {
  shown("Previous contours: ".bytes + comparison.previous_file.bytes)
    + shown("New contours: ".bytes + comparison.current_file.bytes)
    + shown("Tolerance: ".bytes + figure(2 * comparison.tolerance, comparison.units))
    + if comparison.matching is :place { shown("Matched by: place".bytes) } else { [] }
}

// The code calls `title` and `quote` too, so how they write a level and a label is only tested.
spec fn entry(change: Change, units: Units) -> List<Int> {
  start = shown(change.name.title().bytes + " ".bytes + what_happened(change.shift))
    + old_label_line(change)
    + figures(change.shift, units)
    + box_line(change)
  if change.note.is_blank() { return start }
  start + shown("Note:".bytes) + shown(change.note.bytes)
}

spec fn old_label_line(change: Change) -> List<Int> {
  label = change.old_label else return []
  shown("Old label: ".bytes + json.quote(label).bytes)
}

spec fn box_line(change: Change) -> List<Int> {
  box = change.box else return []
  shown("Box:      ".bytes + box_figures(box))
}

spec fn box_figures(box: Bounds) -> List<u8> {
  "x ".bytes + span(box.left, box.right) + ", y ".bytes + span(box.bottom, box.top)
}

spec fn span(low: Int, high: Int) -> List<u8> {
  signed_decimal(low) + " to ".bytes + signed_decimal(high)
}

spec fn figures(shift: Shift, units: Units) -> List<Int> {
  shown("Old area: ".bytes + old_figure(shift, units))
    + shown("New area: ".bytes + new_figure(shift, units))
    + shown("Change:   ".bytes + change_figure(shift, units))
}

spec fn what_happened(shift: Shift) -> List<u8> {
  if shift is :appeared(_) { return "appeared".bytes }
  if shift is :vanished(_) { return "vanished".bytes }
  halves = growth(shift) else return "can't be compared".bytes
  if halves > 0 { "grew".bytes } else { "shrank".bytes }
}

spec fn old_figure(shift: Shift, units: Units) -> List<u8> {
  if shift is :resized(was, _) { return figure(was.halves, units) }
  if shift is :vanished(was) | :incomparable(was, _) {
    area_figure(was, units)
  } else {
    "none".bytes
  }
}

spec fn new_figure(shift: Shift, units: Units) -> List<u8> {
  if shift is :resized(_, now) { return figure(now.halves, units) }
  if shift is :appeared(now) | :incomparable(_, now) {
    area_figure(now, units)
  } else {
    "none".bytes
  }
}

spec fn area_figure(area: Area?, units: Units) -> List<u8> {
  known = area else return "unknown (the outline crosses itself)".bytes
  figure(known.halves, units)
}

spec fn change_figure(shift: Shift, units: Units) -> List<u8> {
  if growth(shift) is some(halves) { signed_figure(halves, units) } else { "unknown".bytes }
}

spec fn growth(shift: Shift) -> Int? {
  match shift {
    :appeared(some(now)) => now.halves
    :vanished(some(was)) => -was.halves
    :resized(was, now) => now.halves - was.halves
    else => none
  }
}

spec fn figure(halves: Int, units: Units) -> List<u8> {
  if units is :m2 { square_metres(halves) } else { square_cm(halves) }
}

spec fn square_cm(halves: Int) -> List<u8> {
  decimal_with_commas(halves / 2) + if halves % 2 == 1 { ".5 cm²".bytes } else { " cm²".bytes }
}

// A square metre is 10,000 cm², which is 20,000 halves.
spec fn square_metres(halves: Int) -> List<u8> {
  (decimals, places) = fraction(halves % 20_000)
  decimal_with_commas(halves / 20_000) + ".".bytes + zero_padded(decimals, places) + " m²".bytes
}

// The number after the point, and its places: two, or else the fewest that leave nothing over.
spec fn fraction(halves: Int) -> (Int, Int) {
  if halves % 200 == 0 { return (halves / 200, 2) }
  if halves % 20 == 0 { return (halves / 20, 3) }
  if halves % 2 == 0 { (halves / 2, 4) } else { (halves * 5, 5) }
}

// Nothing is rounded away: what stands on each side of the point adds up to the very same area.
pub proof fn square_metres_are_exact(halves: Int) {
  require halves >= 0

  spec decimals = fraction(halves % 20_000).0
  spec scale = 10.pow(fraction(halves % 20_000).1)
  claim 0 <= decimals < scale
  claim (halves / 20_000 * scale + decimals) * 10_000 * 2 == halves * scale
}

spec fn signed_figure(halves: Int, units: Units) -> List<u8> {
  if halves == 0 { return figure(0, units) }
  if halves > 0 { "+".bytes + figure(halves, units) } else { "-".bytes + figure(-halves, units) }
}
