// Names are typed and pasted from many sources, so two that look the same have to be the same.
import unicode

// A name as the file has it.
pub type Name = Text
  where it.char_list().any(c => not c.is_space() and not is_unseen(c)), "can't be blank",
    not it.char_list().any(c => c.is_unsafe_to_print()), "can't hold a control character"

// The form in which a name is compared and printed. It has one plain space between words and none
// around them, no unseen characters, and each accent joined to its letter.
pub fn tidy(name: Str) -> Text {
  var seen = ""
  for c in name.chars {
    if not is_unseen(c) { seen.push_char(c) }
  }

  unicode.nfc(unicode.words(seen).join(" "))
}

// A soft hyphen, a zero-width space, a word joiner or a byte-order mark. The joiners U+200C and
// U+200D are kept, since they change how a word looks in some scripts.
fn is_unseen(c: Char) -> Bool { c is '\u{ad}' | '\u{200b}' | '\u{2060}' | '\u{feff}' }
