test "cells are separated by tabs, or else by commas" {
  expect parse("Ann, Lee, 1A, Ann@Example.com\r\n\nBo\tLee, Jr.\t2B\t\n,Cher,3C") == [
    Details { given_name: "Ann", surname: "Lee", unit: "1A", email: Email.read("ann@example.com") },
    Details { given_name: "Bo", surname: "Lee, Jr.", unit: "2B" },
    Details { given_name: "", surname: "Cher", unit: "3C" },
  ]
}

test "a mistake is reported with its line" {
  (line, problem) = each(
    ("Ann Lee, 1A", "should have a given name"),
    ("Ann, , 1A", "needs a surname"),
    ("Ann, Lee, ", "needs a unit"),
    ("Bo, Lee, Jr., 2B", "should end in an email address"),
  )
  expect parse("Cy, Park, 3C\n\n{line}") fails e and e.message.contains("Line 3 {problem}")
}
