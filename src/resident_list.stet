// Reads a list of residents that's pasted from a spreadsheet, or typed with commas.
import calls
import email { Email }
import unicode
import ./residents { Details }
import ./rows { GivenName, Surname, Unit }

pub fn parse(text: Str) -> List<Details> {
  var found = List<Details>()
  for i, line in text.lines() {
    if not line.is_blank() { found.push(parse_line(line, i + 1)) }
  }

  found
}

fn parse_line(line: Str, number: Int) -> Details {
  separator = if line.has('\t') { "\t" } else { "," }
  cells = line.split_text(separator).map(cell => Text(unicode.trim(cell)))
  if cells.size is not 3..=4 {
    fail mistake(
      number,
      "should have a given name, a surname, a unit, and perhaps an email address",
    )
  }

  Details {
    given_name: GivenName.of(cells[0])
      else fail mistake(number, "has a given name that's too long"),
    surname: Surname.of(cells[1])
      else fail mistake(number, "needs a surname of up to 50 characters"),
    unit: Unit.of(cells[2]) else fail mistake(number, "needs a unit of up to 12 characters"),
    email: parse_email(cells.get(3) else "", number),
  }
}

fn parse_email(cell: Str, number: Int) -> Email? {
  if cell.is_empty() { return none }
  some(Email.read(cell) else fail mistake(number, "should end in an email address"))
}

fn mistake(number: Int, problem: Str) -> calls.CallError {
  calls.invalid("Nobody was added. Line {number} {problem}.")
}
