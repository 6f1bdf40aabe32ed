// What can stand between the groups of one number.
import unicode

// What a number is usually typed with: a point, or up to three spaces, hyphens and brackets.
internal fn is_tight_spacing(gap: Str) -> Bool {
  gap == "." or (gap.char_count() <= 3 and unicode.trim_where(gap, is_spacer).is_empty())
}

// Any amount of spaces, dashes and brackets, or of what can't be seen.
internal fn is_loose_spacing(gap: Str) -> Bool {
  gap == "." or gap.chars.list().all(char => {
    is_spacer(char)
      or char.is_space()
      or char is '\u{2014}' | '\u{2015}' | '\u{2212}' | '\u{ff0d}'  // long dashes and minus signs
      or char is '\u{ad}' | '\u{2060}' | '\u{feff}'  // a soft hyphen and word joiners
  })
}

fn is_spacer(char: Char) -> Bool { is_space(char) or is_hyphen(char) or char is '(' | ')' }

// The ranges are Unicode's hyphens, dashes and narrow spaces, which come with pasted text.
internal fn is_hyphen(char: Char) -> Bool { char is '-' | '\u{2010}'..='\u{2013}' }

internal fn is_space(char: Char) -> Bool {
  char is ' ' | '\u{a0}' | '\u{202f}' | '\u{2000}'..='\u{200f}'
}

internal type Mark = comma | point | space

internal fn thousands_mark(gap: Str) -> Mark? {
  if gap == "," { return :comma }
  if gap == "." { return :point }
  if gap.char_count() == 1 and unicode.trim_where(gap, is_space).is_empty() { :space } else { none }
}
