test "cells are separated by tabs, or else by commas" {
  expect parse("Ann, Lee, 1A, Ann@Example.com\r\n\nBo\tLee, Jr.\t2B\t\n,Cher,3C") == [
    Details { given_name: "Ann", surname: "Lee", unit: "1A", email: Email.read("ann@example.com") },
    Details { given_name: "Bo", surname: "Lee, Jr.", unit: "2B" },
    Details { given_name: "", surname: "Cher", unit: "3C" },
  ]
}

test "a mistake is reported with its line" {
  (line, problem) = each(
    ("Ann Lee, 1A", "should have a given name"),
    ("Ann, , 1A", "needs a surname"),
    ("Ann, Lee, ", "needs a unit"),
    ("Bo, Lee, Jr., 2B", "should end in an email address"),
  )
  expect parse("Cy, Park, 3C\n\n{line}") fails e and e.message.contains("Line 3 {problem}")
}

table Piece | text: Str {
  letter    | "é"
  space     | " "
  comma     | ","
  tab       | "\t"
  quote     | `"`
}

table Padding     | text: Str {
  nothing         | ""
  spaces          | "  "
  no_break_space  | "\u{a0}"
  byte_order_mark | "\u{feff}"
}

type Pieces = List<Piece> where it.size <= 6

data Cell { pieces: Pieces, prefers_quotes: Bool, before: Padding, after: Padding }

// It ends in a letter or a quote, so that it's never blank.
fn Cell.meaning(self) -> Text {
  typed = @pieces.map(piece => piece.text).join("")
  Text(unicode.trim(if typed.ends_with(`"`) { typed } else { "{typed}x" }))
}

fn Cell.quoted(self) -> Text {
  "{@before.text}\"{@meaning().replace(`"`, `""`)}\"{@after.text}"
}

fn Cell.written(self, separator: Str) -> Text {
  text = @meaning()

  // Between tabs, a bare cell with a comma and a quote could as well be two cells between commas.
  needs_quotes = text.starts_with(`"`)
    or text.has('\t')
    or (text.has(',') and (separator == "," or text.has('"')))
  if needs_quotes or @prefers_quotes { @quoted() } else { "{@before.text}{text}{@after.text}" }
}

test "whatever is in a cell is read back, with commas or tabs" (
  given: Cell,
  surname: Cell,
  unit: Cell,
) {
  separator = each(",", "\t")
  line = [given, surname, unit].map(cell => cell.written(separator)).join(separator)
  expect parse(line)
    == [Details { given_name: given.meaning(), surname: surname.meaning(), unit: unit.meaning() }]
}

test "a quoted cell has to close on its line, with only spaces after it" (cell: Cell) {
  // With a tab that no good quotes hold, a line isn't split at commas. The next test has that.
  (separator, quoted) = each((",", cell.quoted().replace("\t", " ")), ("\t", cell.quoted()))
  unclosed = quoted.cut_last('"').0
  var cells: List<Text> = ["Hal", "Ives", "9"]
  cells[each(0..3)] = each(Text(unclosed), "{quoted}x", "{quoted} \"\"")
  expect parse("Kim,Ng,2\n{cells.join(separator)}\nJo\",Ng,3") fails e
    and e.message.contains("Line 2 ")
}

test "a quote that follows a comma is only text, if the line is split at tabs" {
  expect parse("Hal,\",\té\tx  ,9")
    == [Details { given_name: `Hal,",`, surname: "é", unit: "x  ,9" }]
}

test "a quoted cell may be empty, and loses the spaces at its ends like any other" {
  expect parse(`""," Cher ","3C"," "`) == [Details { given_name: "", surname: "Cher", unit: "3C" }]
}
