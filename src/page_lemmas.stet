// What the proofs in page.stet need to know about UTF-8.
part of page

proof fn visible_joins(front: [u8], back: [u8]) {
  require is_utf8(front)
  claim visible(front + back) == visible(front) + visible(back)
}

proof fn spaces_are_invisible(text: [u8]) {
  require every byte in text { byte == ' ' }
  claim visible(text) == []

  if text.size > 0 { spaces_are_invisible(text[1..]) }
}

proof fn parts_are_shown(text: [u8]) {
  require is_utf8(text), not text.has('\r')
  claim text.parts('\n').flat_map(part => shown(part)) == shown(text)
  claim every part in text.parts('\n') { not part.has('\r') }
  decreases text.size

  end = text.find_or_end('\n')
  if end < text.size {
    utf8_chars_around(text, end, is_visible)
    parts_are_shown(text[end + 1..])
  }
}

// `replace_control_chars` makes its claim about Chars, and `visible` is about code points.
proof fn chars_are_code_points(text: Str) {
  claim utf8_chars(text.bytes) == text.chars.remaining().map(char => Int(char))
  decreases text.size

  if text.size > 0 { chars_are_code_points(text[utf8_width(text[0])..]) }
}

proof fn ascii_codes_are_bytes(text: [u8]) {
  claim every code in utf8_chars(text) {
    code >= 128 or any byte in text { byte == code }
  }

  decreases text.size

  if text.size > 0 and utf8_whole(text, 0) { ascii_codes_are_bytes(text[utf8_width(text[0])..]) }
}

// A tab or a line break is unsafe too, so this only holds once the spacing is all spaces.
proof fn safety_keeps_spaces(codes: [Int]) {
  require every code in codes { code == ' ' or is_visible(code) }
  claim codes.map(made_safe).filter(is_visible) == codes.filter(is_visible).map(made_safe)

  if codes.size > 0 { safety_keeps_spaces(codes[..codes.size - 1]) }
}
