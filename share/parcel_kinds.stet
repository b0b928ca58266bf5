// Who brought a parcel and what it looks like. Only a case's name is saved, so a title can change.
pub table Carrier | title: Str {
  amazon          | "Amazon"
  usps            | "USPS"
  ups             | "UPS"
  fedex           | "FedEx"
  dhl             | "DHL"
  other           | "Other"
}

pub table Shape | title: Str {
  box           | "Box"
  envelope      | "Envelope"
  bag           | "Bag"
  tube          | "Tube"
}

pub fn summary(carrier: Carrier, shape: Shape) -> Text {
  if carrier is :other { Text(shape.title) } else { "{carrier.title} {shape.name}" }
}

expect summary(:fedex, :envelope) == "FedEx envelope" and summary(:other, :box) == "Box"

// What tells two parcels of one kind apart. Either may be blank.
pub fn extras(tracking: Str, note: Str) -> Text {
  [tracking.trim(), note.trim()].filter(it => not it.is_blank()).join(" · ")
}

// The same, to follow a parcel's name in a sentence.
pub fn aside(tracking: Str, note: Str) -> Text {
  text = extras(tracking, note)
  if text.is_empty() { "" } else { " ({text})" }
}

// All the text of a parcel's cell in a table.
pub fn in_full(carrier: Carrier, shape: Shape, tracking: Str, note: Str) -> Text {
  "{summary(carrier, shape)} {extras(tracking, note)}"
}
