// A field for finding a resident by their name or their unit.
import text_search
import unicode
import widgets/combobox { Combobox }
import ../../share/name_marks { is_apostrophe }
import ../../share/name_tags { NameTag }
import ../../share/row_search { words_of }
import ../../src/residents

const most_offered = 30

// The field shows `chosen`. Typing in it sends `on.clear`, since that's no longer who it says.
pub view ResidentPicker(
  label: Str,
  among: [NameTag],
  chosen: NameTag? = none,
  on.choose: NameTag,
  on.clear,
  ...Combobox,
) {
  var typed = ""

  <label>
    {label}
    <Combobox
      text={if chosen is some(resident) { resident.with_unit() } else { @typed }}
      options={matching(among, @typed)}
      mode={:auto_highlight}
      placeholder="Type a name or a unit"
      no_options={if chosen is none { "Nobody in the directory matches." } else { "" }}
      on.input={
        @typed = value
        on.clear()
      }
      on.pick={
        @typed = ""
        on.choose(value)
      }
      ...
    >
      view row(resident) { {resident.with_unit()} }
    </Combobox>
  </label>
}

// Shows nothing if there's nobody to mistake the chosen resident for.
pub view LookAlikeWarning(look_alikes: [NameTag]) {
  if not look_alikes.is_empty() {
    <p class="alert warning">
      "Check the label. It's easy to mix up with {look_alikes.map(it => "{it.name} in {it.unit}").join(" or ")}."
    </p>
  }
}

// How what's typed fits a resident, from best to worst.
type Match =
  | exact  // It's their whole name, or that and their unit as the field shows them.
  | whole  // The same, but for commas, apostrophes, hyphens or where the unit is.
  | part
  | unmarked_part  // These come last, so that they crowd out nobody who shows what's typed.

// Of those who fit equally well, whole words come first, so that Enter after "chen" picks Chen and
// not Cheng.
fn matching(residents: [NameTag], typed: Str) -> List<NameTag> {
  words = words_of(typed)
  if words.is_empty() { return [] }

  var found = residents.filter_map(it => {
    (name, unit) = (words_of(it.name), words_of(it.unit))
    var fit = try match_of(name.join(" "), unit.join(" "), words)
    if fit is :whole and [it.name, it.with_unit()].any(text => folded(text) == folded(typed)) {
      fit = :exact
    }

    some((Int(fit), -(name + unit).count(word => words.has(word)), it))
  })

  found.sort_by(it => (it.0, it.1))
  found.truncate(most_offered)
  found.map(it => it.2)
}

// These have all been through `words_of`.
fn match_of(name: Str, unit: Str, words: [Text]) -> Match? {
  missing = words.filter(word => not name.contains(word) and not unit.contains(word))
  if not missing.all(word => is_in_unmarked(name, word)) { return none }

  typed = words.join(" ")
  is_whole = (after_name(typed, name) is some(rest) and (rest == "" or rest == unit))
    or (typed.strip_prefix("{unit} ") is some(after_unit) and after_name(after_unit, name) == "")
  if is_whole { :whole } else if missing.is_empty() { :part } else { :unmarked_part }
}

// Whether the word is in the name once its apostrophes are left out, or its hyphens, or both.
fn is_in_unmarked(name: Str, word: Str) -> Bool {
  bare = unicode.split_where(name, is_apostrophe).join("")
  [bare, name.replace("-", ""), bare.replace("-", "")].any(it => it.contains(word))
}

// Returns the rest, if `typed` begins with the name. Each of its marks may be left out, or typed as
// a space.
fn after_name(typed: Str, name: Str) -> Text? {
  var rest = typed
  for i, piece in unicode.split_where(name, is_mark) {
    if i > 0 {
      rest = unicode.split_prefix_where(rest, c => is_mark(c) or c == ' ').1
    }

    rest = try rest.strip_prefix(piece.trim())
  }

  Text(rest.trim())
}

fn is_mark(c: Char) -> Bool { c == '-' or is_apostrophe(c) }

fn folded(text: Str) -> Text { text_search.fold(text).words().list().join(" ") }
