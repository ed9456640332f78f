// Finds a bad character in a JSON file, and says where it is.
import json

part characters_spec

pub table Mistake | complaint: Str {
  invalid_byte    | "must be JSON in UTF-8, but has an invalid byte"
  half_pair       | "has half of a surrogate pair"
}

pub data BadCharacter { mistake: Mistake, line: Int, column: Int }

pub fn BadCharacter.message(self) -> Text {
  "{@mistake.complaint} at line {@line}, column {@column}"
}

// Looks in a file that the JSON library has refused, with `cause`.
pub fn find_bad(source: [u8], cause: json.Cause) -> BadCharacter? {
  claim if result is some(bad) { is_first_in(source, bad) }
  claim if result is none { is_utf8(unmarked(source)) }
  claim if result is none and cause is not :not_json {
    has_no_half_pair(unmarked(source), unmarked(source).size)
  }

  text = source.strip_prefix("\u{feff}") else source
  if text.find_invalid_utf8() is some(at) { return bad_character_after(:invalid_byte, text[..at]) }

  // A syntax error has its own message, and a file that's cut short may end inside a whole pair.
  if cause is :not_json { return none }
  bad_character_after(:half_pair, text[..try find_half_pair(text)])
}

fn bad_character_after(mistake: Mistake, before: [u8]) -> BadCharacter {
  claim result.mistake == mistake and comes_after(before, result)

  line_start = if before.find_last('\n') is some(line_feed) { line_feed + 1 } else { 0 }
  proof each_character_starts_once(before[line_start..])
  BadCharacter {
    mistake,
    line: 1 + before.count(byte => byte == '\n'),
    column: 1 + before[line_start..].count(starts_character),
  }
}

// In UTF-8, each of a character's later bytes is in this range, and its first isn't.
fn starts_character(byte: u8) -> Bool { byte is not 0x80..=0xbf }

fn find_half_pair(text: [u8]) -> Size? {
  claim if result is some(at) { at < text.size and is_half_pair(text, at) }
  claim has_no_half_pair(text, result else text.size)

  var at = 0
  while at < text.size {
    // No half pair has been passed, and the byte at `at` isn't escaped or inside a high half.
    invariant 0 <= at and has_no_half_pair(text, min(at, text.size))
    invariant at >= text.size or not is_escaped(text, at)
    invariant every i in at - 5..at { not is_half(text, i, :high) }

    match half_at(text, at) {
      some(:high) if half_at(text, at + 6) is some(:low) => at += 12
      some(_) => return at
      none => at += if text[at] == '\\' { 2 } else { 1 }
    }
  }

  none
}

type Half = high | low

// Reads an escape such as \ud83d.
fn half_at(text: [u8], at: Int) -> Half? {
  claim if not is_escaped(text, at) {
    (result is some(:high)) == is_half(text, at, :high)
      and (result is some(:low)) == is_half(text, at, :low)
  }

  digits = try (try text.slice(at, at + 6)).strip_prefix(`\u`)
  match try digits.parse_digits(16) {
    0xd800..=0xdbff => :high
    0xdc00..=0xdfff => :low
    else => none
  }
}
