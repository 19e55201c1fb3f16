// How a name reads on a screen, by the facts of Unicode. names.stet says who may have one.
import unicode

// Two names read the same if they have the same key, and one with an empty key can't be seen. This
// ignores case, spacing and whatever has no shape of its own. Real names need some of those
// characters, such as the joiners in Persian and Sinhala.
pub fn key(name: Str) -> Text {
  parts = unicode.split_where(name, c => {
    c == ' ' or not unicode.is_printable(c) or unicode.is_default_ignorable(c) or is_placeholder(c)
  })

  unicode.name_key(parts.join(""))
}

// Whether a hidden character can change the order that its letters are shown in. Its key then says
// nothing of how it reads.
pub fn can_be_reordered(name: Str) -> Bool { without_outer_marks(name).chars.any(can_reorder) }

fn can_reorder(c: Char) -> Bool {
  sets_direction = is_direction_mark(c) or c is '\u{202a}'..='\u{202e}' | '\u{2066}'..='\u{2069}'
  ends_a_run = c is '\u{b}' | '\u{1c}'..='\u{1f}' | '\u{85}' | '\u{2029}'
  sets_direction or ends_a_run or is_placeholder(c)
}

// Unicode counts these as letters, symbols or accents, but they're drawn as blanks.
fn is_placeholder(c: Char) -> Bool {
  is_hangul_filler = c is '\u{115f}' | '\u{1160}' | '\u{3164}' | '\u{ffa0}'
  is_other_blank = c is '\u{2800}' | '\u{13441}' | '\u{13442}' | '\u{16fe4}' | '\u{1d159}'
  is_hangul_filler or is_other_blank or c is '\u{fffc}'
}

// A phone may put direction marks round a name. They move nothing at its end, or before a letter.
fn without_outer_marks(name: Str) -> Str {
  inner = unicode.trim_where(name, is_direction_mark)
  if inner.chars.next() is some(first) and unicode.is_letter(first) { return inner }
  unicode.split_suffix_where(name, is_direction_mark).0
}

fn is_direction_mark(c: Char) -> Bool { c is '\u{200e}' | '\u{200f}' | '\u{61c}' }
