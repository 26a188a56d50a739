// Finds numbers in text by a tiny pattern, such as "s# e#" for "S01E02". The first reading of a
// title is frozen, and rests on just what these match.

const gap = ascii_set(" ,.:-")
const digits = ascii_set("0123456789")

pub data Found { start: Size, end: Size, numbers: List<Int> }

// In a pattern, # is a number, a space is any spaces and punctuation or none, and the rest has to
// be there exactly. Patterns are in lower case, so `text` should be too.
pub fn match_at(text: [u8], start: Size, pattern: Str) -> Found? {
  var at = start, numbers = List<Int>()
  for wanted in pattern.bytes {
    match wanted {
      ' ' => at = text.skip(at, gap)
      '#' => {
        end = text.skip(at, digits)
        numbers.push(try text[at..end].utf8()?.to_int())
        at = end
      }
      else => if text.get(at) == wanted { at += 1 } else { return none }
    }
  }

  Found { start, end: at, numbers }
}

// The first match that follows a space, so that it can't be part of a word or the whole title.
pub fn find_after_space(text: [u8], pattern: Str) -> Found? {
  for at, byte in text {
    if byte == ' ' and match_at(text, at + 1, pattern) is some(found) { return found }
  }

  none
}

// The numbers, if the pattern matches all of the text.
pub fn match_whole(text: [u8], pattern: Str) -> List<Int>? {
  found = try match_at(text, 0, pattern)
  if found.end == text.size { found.numbers } else { none }
}

pub fn first_number(text: [u8]) -> Int? {
  match_at(text, try text.find_in(digits), "#")?.numbers.first()
}
