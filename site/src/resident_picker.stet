// A field for finding a resident by their name or their unit.
import text_search
import widgets/combobox { Combobox }
import ../../src/residents { NameTag }

const most_offered = 30

// The field shows `chosen`. Typing in it sends `on.clear`, since that's no longer who it says.
pub view ResidentPicker(
  label: Str,
  among: [NameTag],
  chosen: NameTag? = none,
  on.choose: NameTag,
  on.clear,
  ...Combobox,
) {
  var typed = ""

  <label>
    {label}
    <Combobox
      text={if chosen is some(resident) { with_unit(resident) } else { @typed }}
      options={matching(among, @typed)}
      mode={:auto_highlight}
      placeholder="Type a name or a unit"
      no_options={if chosen is none { "Nobody in the directory matches." } else { "" }}
      on.input={
        @typed = value
        on.clear()
      }
      on.pick={
        @typed = ""
        on.choose(value)
      }
      ...
    >
      view row(resident) { {with_unit(resident)} }
    </Combobox>
  </label>
}

// Shows nothing if there's nobody to mistake the chosen resident for.
pub view LookAlikeWarning(look_alikes: [NameTag]) {
  if not look_alikes.is_empty() {
    <p class="alert warning">
      "Check the label. It's easy to mix up with {look_alikes.map(it => "{it.name} in {it.unit}").join(" or ")}."
    </p>
  }
}

pub fn with_unit(resident: NameTag) -> Text { "{resident.name}, {resident.unit}" }

// Whole words come first, so that Enter after "chen" picks Chen and not Cheng.
fn matching(residents: [NameTag], typed: Str) -> List<NameTag> {
  words = words_of(typed)
  if words.is_empty() { return [] }

  var found = residents.filter(it => words.all(word => text_search.contains(with_unit(it), word)))
  found.sort_by(it => -words_of(with_unit(it)).count(word => words.has(word)))
  found.truncate(most_offered)
  found
}

fn words_of(text: Str) -> List<Text> {
  plain = text_search.fold(text).replace(",", " ")
  plain.words().map(word => Text(word))
}
