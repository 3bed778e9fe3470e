// Two spellings that look alike never pass for two brands or two categories.
import random { Rng }
import unicode
import ./samples { branded, product }
import ./shop { Name, Product, Shop }

// Unicode's Default_Ignorable_Code_Point, from first to last.
const invisible: List<(Int, Int)> = [
  (0xad, 0xad),
  (0x34f, 0x34f),
  (0x61c, 0x61c),
  (0x115f, 0x1160),
  (0x17b4, 0x17b5),
  (0x180b, 0x180f),
  (0x200b, 0x200f),
  (0x202a, 0x202e),
  (0x2060, 0x206f),
  (0x3164, 0x3164),
  (0xfe00, 0xfe0f),
  (0xfeff, 0xfeff),
  (0xffa0, 0xffa0),
  (0xfff0, 0xfff8),
  (0x1bca0, 0x1bca3),
  (0x1d173, 0x1d17a),
  (0xe0000, 0xe0fff),
]

// Unicode's White_Space, apart from the usual space.
const unusual_spaces: List<(Int, Int)> = [
  (0x9, 0xd),
  (0x85, 0x85),
  (0xa0, 0xa0),
  (0x1680, 0x1680),
  (0x2000, 0x200a),
  (0x2028, 0x2029),
  (0x202f, 0x202f),
  (0x205f, 0x205f),
  (0x3000, 0x3000),
]

// A label, and the codes of the characters in it that can't be seen for what they are.
type Typed { text: Text = "", unseen: List<Int> = [] }

fn Typed.add_one_of(edit self, ranges: [(Int, Int)], edit rng: Rng) {
  (first, last) = ranges[rng.below(ranges.size)]
  code = rng.between(first, last)
  @text.push_char(Char.of(u32(code)) else panic("it's a character"))
  @unseen.push(code)
}

fn Typed.add_spaces(edit self, count: Int, edit rng: Rng) {
  for _ in 0..count {
    if rng.chance(0.1) { @add_one_of(invisible, edit rng) }
    if rng.chance(0.5) { @text.add(" ") } else { @add_one_of(unusual_spaces, edit rng) }
  }
}

// The words in any case, with any spaces, and with invisible characters anywhere.
fn Typed.of(words: Str, edit rng: Rng) -> Typed {
  var typed = Typed {}
  typed.add_spaces(rng.below(2), edit rng)
  for letter in (if rng.chance(0.5) { unicode.nfd(words) } else { Text(words) }).chars {
    if letter == ' ' {
      typed.add_spaces(rng.between(1, 2), edit rng)
    } else {
      typed.text.push_char(if rng.chance(0.05) { unicode.upper_char(letter) } else { letter })
    }

    if rng.chance(0.1) { typed.add_one_of(invisible, edit rng) }
  }

  typed.add_spaces(rng.below(2), edit rng)
  typed
}

// The message for a shop whose two products have these categories, or these brands.
fn mistake_in(first: Name, second: Name, are_brands: Bool) -> Text? {
  products = [("Cola", first), ("Water", second)].map(((name, label)) => if are_brands {
    branded(label, product(name, 1, 1))
  } else {
    Product { ..product(name, 1, 1), category: label }
  })

  Shop { shelves: [], products }.check_names() catch e { return "{e}" }
  none
}

test "a label that's typed in two ways is refused, with a code for each unseen character" (
  seed: u64,
  are_brands: Bool,
) {
  var rng = random.new(seed)
  words = ["tea", "café au lait", "चाय पत्ती"][rng.below(3)]
  (first, second) = (Typed.of(words, edit rng), Typed.of(words, edit rng))
  message = mistake_in(first.text, second.text, are_brands)
  expect (message is none) == (first.text == second.text)
  if message is some(text) {
    for code in first.unseen + second.unseen {
      expect text.contains("U+{code.hex(4).upper_ascii()}")
    }
  }
}

test "labels with different words are two labels, however they're typed" (seed: u64) {
  var rng = random.new(seed)
  (first, second) = each(("drink", "drinks"), ("ice cream", "icecream"), ("café", "cafe"))
  expect mistake_in(Typed.of(first, edit rng).text, Typed.of(second, edit rng).text, false) is none
}
