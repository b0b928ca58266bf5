// Who brought a parcel and what it looks like. Only a case's name is saved, so a title can change.
pub table Carrier | title: Str {
  amazon          | "Amazon"
  usps            | "USPS"
  ups             | "UPS"
  fedex           | "FedEx"
  dhl             | "DHL"
  other           | "Other"
}

pub table Shape | title: Str {
  box           | "Box"
  envelope      | "Envelope"
  bag           | "Bag"
  tube          | "Tube"
}
