// What a bad character is, and what its place means.
part of characters

// The file has that mistake at that place, and none of its kind before it.
pub spec fn is_first_in(source: [u8], bad: BadCharacter) -> Bool {
  text = unmarked(source)
  any at in 0..text.size {
    comes_after(text[..at], bad) and match bad.mistake {
      :invalid_byte => is_utf8(text[..at]) and not utf8_whole(text, at)
      :half_pair => is_utf8(text) and is_half_pair(text, at) and has_no_half_pair(text, at)
    }
  }
}

spec fn unmarked(source: [u8]) -> [u8] {
  if source.starts_with([0xef, 0xbb, 0xbf]) { source[3..] } else { source }
}

// The place is that of whatever follows `before`.
spec fn comes_after(before: [u8], bad: BadCharacter) -> Bool {
  bad.line == 1 + before.count(byte => byte == '\n')
    and bad.column == 1 + last_line(before).char_count()
}

spec fn last_line(text: [u8]) -> [u8] {
  if text.find_last('\n') is some(line_feed) { text[line_feed + 1..] } else { text }
}

spec fn has_no_half_pair(text: [u8], end: Int) -> Bool {
  every at in 0..end { not is_half_pair(text, at) }
}

spec fn is_half_pair(text: [u8], at: Int) -> Bool {
  is_half(text, at, :high) and not is_half(text, at + 6, :low)
    or is_half(text, at, :low) and not is_half(text, at - 6, :high)
}

// An escape from \ud800 to \udbff starts here, or for a low half, one from \udc00 to \udfff.
spec fn is_half(text: [u8], at: Int, half: Half) -> Bool {
  0 <= at <= text.size - 6
    and text[at] == '\\'
    and not is_escaped(text, at)
    and text[at + 1] == 'u'
    and (text[at + 2] is 'd' | 'D')
    and match half {
      :high => text[at + 3] is '8' | '9' | 'a' | 'b' | 'A' | 'B'
      :low => text[at + 3] is 'c'..='f' | 'C'..='F'
    }
    and is_hex(text[at + 4])
    and is_hex(text[at + 5])
}

spec fn is_hex(byte: u8) -> Bool { byte is '0'..='9' | 'a'..='f' | 'A'..='F' }

// It comes after an odd number of backslashes.
spec fn is_escaped(text: [u8], at: Int) -> Bool {
  0 < at <= text.size and text[at - 1] == '\\' and not is_escaped(text, at - 1)
}

proof fn each_character_starts_once(text: [u8]) {
  claim text.count(starts_character) == text.char_count()

  if text.size > 0 { each_character_starts_once(text[..text.size - 1]) }
}
