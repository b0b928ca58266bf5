// All that's shown of a resident beside a parcel or in a picker.
import fields

pub data NameTag { key id: Text, name: Text, unit: Text }

pub NameTag is fields.Fields

pub fn NameTag.with_unit(self) -> Text { "{@name}, {@unit}" }
