// A field for finding a resident by their name or their unit.
import widgets/combobox { Combobox }
import ../../share/name_tags { NameTag }
import ./resident_ranking

// The field shows `chosen`. Typing in it sends `on.clear`, since that's no longer who it says.
pub view ResidentPicker(
  label: Str,
  among: [NameTag],
  chosen: NameTag? = none,
  on.choose: NameTag,
  on.clear,
  ...Combobox,
) {
  var typed = ""

  <label>
    {label}
    <Combobox
      text={if chosen is some(resident) { resident.with_unit() } else { @typed }}
      options={resident_ranking.matching(among, @typed)}
      mode={:auto_highlight}
      placeholder="Type a name or a unit"
      no_options={if chosen is none { "Nobody in the directory matches." } else { "" }}
      on.input={
        @typed = value
        on.clear()
      }
      on.pick={
        @typed = ""
        on.choose(value)
      }
      ...
    >
      view row(resident) { {resident.with_unit()} }
    </Combobox>
  </label>
}
