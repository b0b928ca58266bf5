// Reads a list of residents that's pasted from a spreadsheet, or typed with commas.
import calls
import email { Email }
import unicode
import ./residents { Details }
import ./rows { GivenName, Surname, Unit }

pub fn parse(text: Str) -> List<Details> {
  var found = List<Details>()
  for i, line in text.lines() {
    if not line.is_blank() { found.push(parse_line(line, i + 1)) }
  }

  found
}

fn parse_line(line: Str, number: Int) -> Details {
  cells = split_line(line) else fail mistake(
    number,
    "has a quoted cell that isn't closed, or has more after its closing quote",
  )
  if cells.size is not 3..=4 {
    fail mistake(
      number,
      "should have a given name, a surname, a unit, and perhaps an email address",
    )
  }

  Details {
    given_name: GivenName.of(cells[0])
      else fail mistake(number, "has a given name that's too long"),
    surname: Surname.of(cells[1])
      else fail mistake(number, "needs a surname of up to 50 characters"),
    unit: Unit.of(cells[2]) else fail mistake(number, "needs a unit of up to 12 characters"),
    email: parse_email(cells.get(3) else "", number),
  }
}

// The csv library has to be told the separator, and only allows plain spaces around a quoted cell.
fn split_line(line: Str) -> List<Text>? {
  if split_at(line, ',') is some(cells) { return cells }
  if line.has('\t') { split_at(line, '\t') } else { none }
}

// Returns none if a quote is misplaced, or a tab is neither quoted nor the separator.
fn split_at(line: Str, separator: Ascii) -> List<Text>? {
  var cells = List<Text>(), rest: Str? = line
  while rest is some(text) {
    (cell, others) = try read_cell(text, separator)
    cells.push(unicode.trim(cell))
    rest = others
  }

  cells
}

// Returns the first cell, and what follows its separator.
fn read_cell(text: Str, separator: Ascii) -> (Text, Str?)? {
  (bare, others) = text.cut(separator)
  if bare.cut('"') is (before, some(_)) and is_padding(before) {
    (quoted, rest) = try read_quoted(text[before.size + 1..])
    (after, following) = rest.cut(separator)
    return if is_padding(after) { (quoted, following) } else { none }
  }

  if bare.has('\t') { none } else { (Text(bare), others) }
}

fn is_padding(text: Str) -> Bool { unicode.trim(text).is_empty() and not text.has('\t') }

// `text` follows an opening quote. Returns what's quoted, and what follows the closing quote.
fn read_quoted(text: Str) -> (Text, Str)? {
  var quoted = "", rest = text
  loop {
    (part, some(after)) = rest.cut('"') else return none
    quoted.add(part)
    rest = after.strip_prefix(`"`) else return (quoted, after)
    quoted.push('"')
  }
}

fn parse_email(cell: Str, number: Int) -> Email? {
  if cell.is_empty() { return none }
  some(Email.read(cell) else fail mistake(number, "should end in an email address"))
}

fn mistake(number: Int, problem: Str) -> calls.CallError {
  calls.invalid("Nobody was added. Line {number} {problem}.")
}
