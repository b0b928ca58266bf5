// A parcel's label as the page has it, and the words that name the parcel.
import fields
import ./parcel_kinds { Carrier, Shape }

pub type Tracking = Text where it.char_count() <= 60, "Keep the tracking number to 60 characters."
pub type Note = Text where it.char_count() <= 200, "Keep the note to 200 characters."

pub data Description { carrier: Carrier, shape: Shape, tracking: Tracking = "", note: Note = "" }

pub Description is fields.Fields

pub fn Description.title(self) -> Text {
  if @carrier is :other { Text(@shape.title) } else { "{@carrier.title} {@shape.name}" }
}

expect Description { carrier: :fedex, shape: :envelope }.title() == "FedEx envelope"
expect Description { carrier: :other, shape: :box }.title() == "Box"

// What tells two parcels of one kind apart. Either may be blank.
fn Description.extras(self) -> Text {
  [@tracking.trim(), @note.trim()].filter(it => not it.is_blank()).join(" · ")
}

// The same, to follow a parcel's name in a sentence.
pub fn Description.aside(self) -> Text {
  text = @extras()
  if text.is_empty() { "" } else { " ({text})" }
}

// A parcel's cell in a table is drawn from these two lines, and searched by them.
pub fn Description.cell_lines(self) -> (Text, Text) { (@title(), @extras()) }

pub fn Description.cell_text(self) -> Text {
  (title, small_print) = @cell_lines()
  "{title} {small_print}"
}
