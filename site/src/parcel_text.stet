// How a parcel is described, wherever it's listed.
import icons { Icon }
import locale
import widgets/relative_time { RelativeTime }
import ../../share/descriptions { Description }
import ../../share/parcel_kinds { Shape }
import ../../src/desk { DeskParcel }
import ../../src/history { Exit }
import ../../src/parcel_neighbor { ParcelNeighbor }

// Names a parcel in a message that the clerk has to act on.
pub fn whose(parcel: DeskParcel) -> Text {
  "{parcel.owner.name}'s {parcel.description.title()}{parcel.description.aside()}"
}

pub view ParcelText(description: Description, arrived_at: Moment) {
  <span class="parcel-text">
    <b>{description.title()}</b>
    if not description.note.is_blank() { <span>{description.note}</span> }
    <small class="muted">
      "Arrived " <RelativeTime at={arrived_at} is_past={true}/>
      if not description.tracking.is_blank() { " · {description.tracking}" }
    </small>
  </span>
}

// The same in less room, for a table that has a column for the date.
pub view ParcelCell(description: Description) {
  (title, small_print) = description.cell_lines()

  <span class="parcel-text">{title}<small class="muted">{small_print}</small></span>
}

pub view ShapeIcon(shape: Shape) {
  <span class="shape">
    match shape {
      :box => <Icon name={icons.package}/>
      :envelope => <Icon name={icons.mail}/>
      :bag => <Icon name={icons.shopping_bag}/>
      :tube => <Icon name={icons.cylinder}/>
    }
  </span>
}

// Shows nothing unless the parcel's neighbor is a standing one.
pub view StandingMark(neighbor: ParcelNeighbor?) {
  if neighbor is some(it) and it.is_standing {
    " "
    <span class="badge standing">
      {mark_of(it)} if it.last_day is some(day) { " {locale.date(day)}" }
    </span>
  }
}

// The words of that mark, without its date.
pub fn mark_of(neighbor: ParcelNeighbor) -> Str {
  if not neighbor.is_standing { return "" }
  if neighbor.last_day is none { "standing" } else { "standing through" }
}

pub view ExitStatus(exit: Exit) {
  <span
    class="status"
    class.success={exit.ending is :collected}
    class.primary={exit.ending is :collected_by(_)}
    class.warning={exit.ending is :sent_back}
  >
    {exit.words}
  </span>
}
