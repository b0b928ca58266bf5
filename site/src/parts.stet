// Small views that several screens use.
import icons { Icon }
import widgets/menus

// An input and its label. If what's typed is refused, Stet puts the reason after the label, inside
// the div.
pub view Field(label: Str, ...input) {<div><label>{label} <input .../></label></div>}

// Takes the place of a list that has nothing in it.
pub view Empty(icon: icons.Drawing, title: Str, children: view()) {
  <div class="empty">
    <Icon name={icon}/>
    <h2>{title}</h2>
    <p>children()</p>
  </div>
}

// The end of a form that's in a dialog.
pub view FormButtons(accept: Str, is_ready: Bool = true, on.cancel) {
  <footer>
    <button type="button" on.click={on.cancel()}>"Cancel"</button>
    <button class="primary" disabled={not is_ready}>{accept}</button>
  </footer>
}

// The menu at the end of a table's row.
pub view RowMenu(about: Str, children: view()) {
  <menus.Menu class="ghost icon small" aria-label="Actions for {about}">
    view label() { <Icon name={icons.ellipsis}/> }
    children()
  </menus.Menu>
}

// Where a parcel is kept. `place` is a cubby's label, or none for behind the desk.
pub view PlaceTag(place: Text?, ...span) {
  <span class="place" class.no-cubby={place is none} ...>{place_name(place)}</span>
}

pub fn place_name(place: Text?) -> Text { place else "Behind the desk" }
