// Tells when two brands, or two categories, are one that's been typed in two ways.
import unicode

// Labels have the same key if they differ only in case, in how an accent was typed, in invisible
// characters, in outer spaces, or in the kind or number of spaces between their words.
pub fn key(label: Str) -> Text { visible_words(unicode.name_key(label)) }

// It never tells apart two labels that differ only in case or outer spaces.
pub proof fn key_ignores_case(first: Str, second: Str) {
  claim if unicode.name_key(first) == unicode.name_key(second) { key(first) == key(second) }
}

fn visible_words(label: Str) -> Text {
  var visible = ""
  for letter in label.chars {
    if not unicode.is_default_ignorable(letter) { visible.push_char(letter) }
  }

  // An invisible character may have stood between a letter and its accent.
  unicode.nfc(unicode.words(visible).join(" "))
}

// The label with a code, such as <U+200B>, for each invisible character and unusual space.
pub fn with_codes(label: Str) -> Text {
  var shown = ""
  for letter in label.chars {
    if is_unseen(letter) {
      shown.add("<U+{Int(letter).hex(4).upper_ascii()}>")
    } else {
      shown.push_char(letter)
    }
  }

  shown
}

pub fn has_unseen(label: Str) -> Bool { label.chars.any(letter => is_unseen(letter)) }

fn is_unseen(letter: Char) -> Bool {
  unicode.is_default_ignorable(letter) or (letter.is_space() and letter != ' ')
}
