// These few words make names that contain, reorder and respell each other. `typed` differs from
// `listed` only in case and accents, and `unmarked` has no apostrophes or hyphens.
table Word | listed: Str | typed: Str  | unmarked: [Str] {
  ann      | "Ann"       | "ÁNN"       | ["ann"]
  anna     | "Anna"      | "anna"      | ["anna"]
  kim      | "Kím"       | "kim"       | ["kim"]
  ann_kim  | "Ann-Kim"   | "ann-kim"   | ["annkim", "ann kim"]
  oneil    | "Oneil"     | "oneil"     | ["oneil"]
  o_neil   | "O’Neil"    | "o'neil"    | ["oneil", "o neil"]
  both     | "Saʿid-Kim" | "saʿid-kim" | ["saidkim", "said kim", "said-kim", "saʿidkim"]
}

type Name = List<Word> where 1 <= it.size <= 3
data Person { name: Name, is_upstairs: Bool }
type People = List<Person> where it.size <= 12
type Unit = left_out | after_comma | after_space | in_front

fn Person.unit(self) -> Text {
  if @is_upstairs { "2A" } else { "1A" }
}

fn Person.typed_with(self, name: Str, unit: Unit) -> Text {
  match unit {
    :left_out => " {name} "
    :after_comma => "{name}, {@unit()}"
    :after_space => "{name}  {@unit().lower_ascii()}"
    :in_front => "{@unit()} {name}"
  }
}

// Each one's id is their position.
fn directory(people: [Person]) -> List<NameTag> {
  List.filled_by(people.size, i => NameTag {
    id: "{i}",
    name: people[i].name.map(word => word.listed).join(" "),
    unit: people[i].unit(),
  })
}

// So that there's always someone to be mistaken for, ahead of them in the directory.
fn with_rivals(others: [Person], wanted: Person) -> List<Person> {
  rivals = [wanted.name.reversed(), wanted.name[..1] + wanted.name].map(name => Person {
    ..wanted,
    name: Name.of(name) else wanted.name,
  })

  others + rivals + [wanted]
}

test "those whose whole name is typed come first, in the directory's order" (
  others: People,
  wanted: Person,
  unit: Unit,
) {
  people = with_rivals(others, wanted)
  everyone = directory(people)
  named = everyone.filter(it => {
    person = people[it.id.to_int() else never]
    if unit is :left_out { person.name == wanted.name } else { person == wanted }
  })

  typed = wanted.typed_with(wanted.name.map(word => word.typed).join(" "), unit)
  expect matching(everyone, typed)[..named.size] == named
}

test "a whole name without its marks comes below none that has other letters" (
  others: People,
  wanted: Person,
  unit: Unit,
  way: u8,
) {
  people = with_rivals(others, wanted)
  name = wanted.name.map(word => word.unmarked[Int(way) % word.unmarked.size]).join(" ")
  offered =
    matching(directory(people), wanted.typed_with(name, unit)).map(it => it.id.to_int() else never)
  place = offered.find(people.size - 1) else panic("they aren't offered")
  expect offered[..place].all(at => letters(people[at]) == letters(wanted))
}

fn letters(person: Person) -> Text { person.name.map(word => word.unmarked[0]).join("") }

table Scrap | text: Str {
  ann       | "ann"
  kim       | "kim"
  letter    | "n"
  oneil     | "oneil"
  o         | "o'"
  hyphen    | "-"
  unit      | "2a"
}

type Scraps = List<Scrap> where 1 <= it.size <= 3

test "when no name is whole, all who show each word come first, by how many are whole words" (
  people: People,
  scraps: Scraps,
) {
  // Nobody types this surname.
  everyone = directory(people).map(it => NameTag { ..it, name: "{it.name} Zed" })
  words = scraps.map(it => Text(it.text))
  expected = everyone
    .filter(it => words.all(word => text_search.contains("{it.name} {it.unit}", word)))
    .sorted_by(it => {
      shown = text_search.fold("{it.name} {it.unit}")
      -shown.split(' ').list().count(word => words.has(word))
    })

  offered = matching(everyone, words.join(" "))
  expect offered[..expected.size] == expected
  expect offered[expected.size..].all(it => scraps.has(:oneil) and it.name.contains("O’Neil"))
}

test "a whole name is offered, however many longer ones come before it" {
  crowd = List.filled_by(40, i => NameTag { id: "{i}", name: "Mary Ann Lee", unit: "{i}" })
  mary = NameTag { id: "mary", name: "Mary Lee", unit: "2A" }
  expect matching(crowd + [mary], "mary lee") == [mary] + crowd[..29]
}

test "a name comes before another's name and unit that read the same, unless a comma parts them" {
  everyone = [
    NameTag { id: "1", name: "Jo King", unit: "B" },
    NameTag { id: "2", name: "Jo King B", unit: "7" },
  ]
  expect matching(everyone, "jo king b")[0].id == "2"
  expect matching(everyone.reversed(), "jo king, b")[0].id == "1"
}
