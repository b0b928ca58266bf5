// Whom a field that finds a resident offers, and in which order.
import text_search
import unicode
import ../../share/name_marks { is_apostrophe }
import ../../share/name_tags { NameTag }
import ../../share/row_search { words_of }

const most_offered = 30

// How what's typed fits a resident, from best to worst.
type Match =
  | exact  // It's their whole name, or that and their unit as the field shows them.
  | whole  // The same, but for commas, apostrophes, hyphens or where the unit is.
  | part
  | unmarked_part  // These come last, so that they crowd out nobody who shows what's typed.

data Candidate { resident: NameTag, fit: Match, whole_word_count: Int }

// Of those who fit equally well, whole words come first, so that Enter after "chen" picks Chen and
// not Cheng.
pub fn matching(residents: [NameTag], typed: Str) -> List<NameTag> {
  words = words_of(typed)
  if words.is_empty() { return [] }

  var found = residents.filter_map(resident => {
    (name, unit) = (words_of(resident.name), words_of(resident.unit))
    fit = try match_of(resident, name.join(" "), unit.join(" "), typed, words)
    whole_word_count = (name + unit).count(word => words.has(word))
    some(Candidate { resident, fit, whole_word_count })
  })

  found.sort_by(it => (Int(it.fit), -it.whole_word_count))
  found.truncate(most_offered)
  found.map(it => it.resident)
}

// `name` and `unit` are the resident's, and `words` are what's typed, all by `words_of`.
fn match_of(resident: NameTag, name: Str, unit: Str, typed: Str, words: [Text]) -> Match? {
  missing = words.filter(word => not name.contains(word) and not unit.contains(word))
  if not missing.all(word => is_in_unmarked(name, word)) { return none }

  if is_whole(name, unit, words.join(" ")) {
    if is_as_shown(resident, typed) { :exact } else { :whole }
  } else {
    if missing.is_empty() { :part } else { :unmarked_part }
  }
}

fn is_whole(name: Str, unit: Str, typed: Str) -> Bool {
  (after_name(typed, name) is some(rest) and (rest == "" or rest == unit))
    or (typed.strip_prefix("{unit} ") is some(after_unit) and after_name(after_unit, name) == "")
}

fn is_as_shown(resident: NameTag, typed: Str) -> Bool {
  [resident.name, resident.with_unit()].any(
    text => plain_with_commas(text) == plain_with_commas(typed)
  )
}

// Like `words_of`, this ignores case, accents and spacing. But it keeps commas, since only a comma
// tells "Jo King, B", who lives in B, from someone called Jo King B.
fn plain_with_commas(text: Str) -> Text { text_search.fold(text).words().list().join(" ") }

// Whether the word is in the name once its apostrophes are left out, or its hyphens, or both.
fn is_in_unmarked(name: Str, word: Str) -> Bool {
  bare = unicode.split_where(name, is_apostrophe).join("")
  [bare, name.replace("-", ""), bare.replace("-", "")].any(it => it.contains(word))
}

// Returns the rest, if `typed` begins with the name. Each of its marks may be left out, or typed as
// a space.
fn after_name(typed: Str, name: Str) -> Text? {
  var rest = typed
  for i, piece in unicode.split_where(name, is_mark) {
    if i > 0 {
      rest = unicode.split_prefix_where(rest, c => is_mark(c) or c == ' ').1
    }

    rest = try rest.strip_prefix(piece.trim())
  }

  Text(rest.trim())
}

fn is_mark(c: Char) -> Bool { c == '-' or is_apostrophe(c) }
