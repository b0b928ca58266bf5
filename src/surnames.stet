// Comparing surnames as a clerk in a hurry would read them.
import text_search
import unicode
import ../share/name_marks { is_apostrophe }

// Two surnames are the same if they have the same key. It leaves out case, accents, spaces and
// punctuation, since a shipping label often does.
pub fn key(surname: Str) -> Text { words(surname).join("") }

// Whether one could be mistaken for the other: they start with the same four letters, are at most
// one letter apart, have two adjacent letters swapped, or have a word in common.
pub fn look_alike(one: Str, other: Str) -> Bool {
  (letters, other_letters) = (key(one).chars.list(), key(other).chars.list())

  // Any two single characters are one letter apart, though they have nothing in common.
  if letters.size <= 1 and other_letters.size <= 1 { return letters == other_letters }

  same_start = matching_count(letters, other_letters)
  same_end =
    matching_count(letters[same_start..].reversed(), other_letters[same_start..].reversed())
  differing = letters[same_start..letters.size - same_end]
  other_differing = other_letters[same_start..other_letters.size - same_end]
  same_start >= 4
    or max(differing.size, other_differing.size) <= 1
    or (differing.size == 2 and differing.reversed() == other_differing)
    or share_a_word(one, other)
}

// A single letter, such as the O of O'Neil, doesn't count.
fn share_a_word(one: Str, other: Str) -> Bool {
  other_words = words(other)
  words(one).any(word => word.char_count() > 1 and other_words.has(word))
}

fn matching_count(one: [Char], other: [Char]) -> Size {
  shorter = min(one.size, other.size)
  for i in 0..shorter {
    if one[i] != other[i] { return i }
  }

  shorter
}

fn words(surname: Str) -> List<Text> {
  plain = text_search.fold(unicode.fold_full(unicode.nfkc(surname)))
  unicode.split_where(plain, is_separator).map(word => Text(word))
}

fn is_separator(c: Char) -> Bool {
  not unicode.is_word_char(c) or unicode.is_default_ignorable(c) or c == '_' or is_apostrophe(c)
}
