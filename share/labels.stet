// Labels for a row of cubbies. The page previews them, and the server saves them.

// Returns what comes before the number at a label's end, and that number's digits.
pub fn split(label: Str) -> (Str, Str) {
  digits_start = label.bytes.find_last_where(byte => not byte.is_digit()).map(at => at + 1) else 0
  (label[..digits_start], label[digits_start..])
}

// Counts up from `first`, so three from "A8" are A8, A9 and A10. If there are several and `first`
// doesn't end in a number, they're numbered from 1.
pub fn counting_from(first: Str, count: Int) -> List<Text> {
  if count == 1 { return [Text(first)] }

  (prefix, digits) = split(first)
  start = digits.to_int() else 1
  List.filled_by(count, i => "{prefix}{(start + i).zero_pad(digits.size)}")
}

expect counting_from("A8", 3) == ["A8", "A9", "A10"]
expect counting_from("B", 2) == ["B1", "B2"]
expect counting_from("Étagé09", 2) == ["Étagé09", "Étagé10"]
expect counting_from("7", 2) == ["7", "8"]
expect counting_from("Fridge", 1) == ["Fridge"]
