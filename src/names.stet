// Names are typed and pasted from many sources, so two that look the same have to be the same.
import unicode

// A name as the file has it.
pub type Name = Text
  where it.char_list().any(c => not c.is_space() and not is_unseen(c)), "can't be blank",
    not it.char_list().any(c => c.is_unsafe_to_print()), "can't hold a control character"

// The form in which a name is compared and printed. It has one plain space between words and none
// around them, no unseen characters, and each accent joined to its letter.
pub fn tidy(name: Str) -> Text {
  var seen = ""
  for c in name.chars {
    if not is_unseen(c) { seen.push_char(c) }
  }

  unicode.nfc(unicode.words(seen).join(" "))
}

// A soft hyphen, a zero-width space, a word joiner or a byte-order mark. The joiners U+200C and
// U+200D are kept, since they change how a word looks in some scripts.
fn is_unseen(c: Char) -> Bool { c is '\u{ad}' | '\u{200b}' | '\u{2060}' | '\u{feff}' }

// Whether two tidied names are the same letter for letter, apart from some capitals.
pub fn differ_only_in_capitals(one: Str, other: Str) -> Bool {
  if one == other or outline(one) != outline(other) { return false }

  (ones, others) = (unicode.graphemes(one).list(), unicode.graphemes(other).list())
  ones.size == others.size and every i in 0..ones.size { is_same_letter(ones[i], others[i]) }
}

// In Turkish, the capital of ı is I and that of i is İ. Yet ı isn't i, nor I İ, so no one key can
// stand for a letter in every alphabet.
fn is_same_letter(one: Str, other: Str) -> Bool {
  fold(one) == fold(other) or (one, other) is ("ı", "I") | ("I", "ı") | ("i", "İ") | ("İ", "i")
}

// What's left of a name without its capitals and the dots on its i's.
fn outline(name: Str) -> Text { fold(name).replace("ı", "i").replace("i\u{307}", "i") }

// Unlike `unicode.name_key`, this keeps ß apart from ss. Accents are joined again because some,
// like that of ẖ, only join to the small letter.
fn fold(text: Str) -> Text { unicode.fold_simple(unicode.nfc(unicode.lower(text))) }

// Names of which no two differ only in capitals, in the order that they came. A new name is only
// compared with those that have its outline.
pub type Roster { pub readonly names: Set<Text>, by_outline: Map<Text, List<Text>> }
  claim every one in @names {
    every other in @names { not differ_only_in_capitals(one, other) }
  }

  claim every name in @names {
    @by_outline.get(outline(name)) is some(alike) and alike.has(name)
  }
  claim every _, alike in @by_outline {
    every name in alike { @names.has(name) }
  }

pub data Clash { later: Text, earlier: Text }

pub fn Roster.new() -> Roster { Roster { names: Set(), by_outline: Map() } }

// A name that's already there may come again.
pub fn Roster.add(edit self, name: Str) {
  claim fails == any known in old @names { differ_only_in_capitals(name, known) }
  claim if succeeds {
    every other: Text {
      @names.has(other) == ((old @names).has(other) or other == name)
    }
  }

  if @names.has(name) { return }

  edit alike = @by_outline.get_or_insert(outline(name), [])
  if alike.first_where(known => differ_only_in_capitals(name, known)) is some(earlier) {
    fail Clash { later: name, earlier }
  }

  alike.push(name)
  @names.add(name)
}
