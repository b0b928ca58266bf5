// The history's columns, in order. The page draws them, and the server searches them. Each one's
// name is in the page's address while it's hidden.
pub table HistoryColumn | heading: Str {
  owner                 | "For"
  parcel                | "Parcel"
  arrived               | "Arrived"
  left                  | "Left"
  ending                | "What happened"
  clerk                 | "Signed out by"
}
